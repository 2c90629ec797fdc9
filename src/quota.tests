test "a service may prepare 5,000 lines, even blank ones" {
  var quota = Quota()
  for _ in 0..5000 { quota.spend(:line("")) }
  expect quota.spend(:line("")) fails :over_quota
}

test "a service may prepare 500,000 bytes, which don't count as keystrokes" {
  var quota = Quota()
  quota.spend(:line("é".repeat(250_000)))
  expect quota.spend(:line("a")) fails :over_quota
  quota.spend(:keys(0s, List.filled(500_000, :enter)))
  expect quota.spend(:keys(0s, [:enter])) fails :over_quota
}
