expect parse_start("START") == Terms { width: 32, speed: 12, wait: 1.5s }
expect parse_start("START wait=0 width=10 speed=100") == Terms { width: 10, speed: 100, wait: 0s }
expect parse_start(each("", "start", "TYPE 0 a")) fails :expected_start

test "a setting that's unknown or out of range is refused" {
  setting = each("width=9", "width=201", "speed=0", "wait=10001", "wait=-1", "width", "color=1")
  expect parse_start("START {setting}") fails :bad_setting
}
