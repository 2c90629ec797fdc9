expect parse_opening("START") == :start(Start { terms: Terms { width: 32, speed: 12, wait: 1.5s } })

expect parse_opening("START wait=0 width=10 speed=100")
  == :start(Start { terms: Terms { width: 10, speed: 100, wait: 0s } })

expect parse_opening(each("", "start", "TYPE 0 a")) fails :expected_start

test "a setting that's unknown or out of range is refused" {
  setting = each("width=9", "width=201", "speed=0", "wait=10001", "wait=-1", "width", "color=1")
  expect parse_opening("START {setting}") fails :bad_setting
}

test "a name is 1 to 40 ASCII letters, digits or hyphens, and its capitals are ignored" {
  expect parse_opening("START name=St-Marks-9") == :start(Start { name: "st-marks-9" })
  expect parse_opening("START name={"a".repeat(40)}") == :start(Start { name: "a".repeat(40) })
  for name in ["", "a_b", "café", "a=b", "a".repeat(41)] {
    expect parse_opening("START name={name}") fails :bad_setting
  }
}

test "a pin is 4 to 12 ASCII digits, before or after the name" {
  for digits in ["0000", "123456789012"] {
    expected = Opening.start(Start { name: "a", pin: Pin.parse(digits) else panic("it's a pin") })
    expect parse_opening("START name=a pin={digits}") == expected
    expect parse_opening("START pin={digits} name=a") == expected
  }

  for digits in ["", "246", "1234567890123", "24a8", "+2468", "2_468", "٢٤٦٨"] {
    expect parse_opening("START name=a pin={digits}") fails :bad_setting
  }
}

expect parse_opening("START name=a pin=2468") != parse_opening("START name=a pin=02468")
expect parse_opening(each("START pin=2468", "WATCH a pin=2468")) fails :bad_setting

expect parse_opening("WATCH Grace") == :watch(Watch { name: "grace" })

expect parse_opening("WATCH a speed=1 width=200")
  == :watch(Watch { name: "a", width: 200, speed: 1 })

expect parse_opening("WATCH a after=0") == :watch(Watch { name: "a", after: 0 })
expect parse_opening(each("WATCH a after=-1", "WATCH a after=", "START after=0")) fails :bad_setting

test "a home has to give a name, and only its own settings" {
  rest = each("", "a_b", "width=14", "a width=201", "a speed=0", "a wait=0", "a name=a", "a b")
  expect parse_opening("WATCH {rest}") fails :bad_setting
}

expect parse_command("TYPE 5  é") == :keys(5ms, [:character(' '), :character('é')])
expect parse_command("BACK 5") == :keys(5ms, [:backspace])
expect parse_command("BACK 5 2") == :keys(5ms, [:backspace, :backspace])
expect parse_command("ENTER 1799366400000") == :keys(1_799_366_400s, [:enter])
expect parse_command(each("HYMN", "READING Psalm 23")) == :piece
expect parse_command("LINE O come") == :line("O come")
expect parse_command("END") == :end

test "a line that isn't a command is refused" {
  line = each(
    "",
    "START",
    "TYPE 5",
    "TYPE -1 a",
    "TYPE 10000000000001 a",
    "BACK 5 4097",
    "ENTER 5 a",
    "END 5",
  )
  expect parse_command(line) is none
}
