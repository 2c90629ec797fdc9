test "a line may have 4,096 bytes, besides its ending" {
  ending = each("\n", "\r\n")
  longest = "x".repeat(4096)
  input = "{longest}{ending}END"
  (line, rest) = cut_line(input)
  expect has_line(input) and line == longest and rest == "END" and not has_line(rest)
  expect cut_line("x{input}") fails :too_long
}

test "an unfinished line is waited for until it can only be too long" {
  longest = "{"x".repeat(4096)}\r"
  expect not has_line(longest) and has_line("{longest}\r")
  expect cut_line("{longest}\r") fails :too_long
}
