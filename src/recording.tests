test "a line holds milliseconds" {
  expect parse_line("4.25") == 4_250_000
  expect parse_line(" 17\t# a remesh") == 17_000_000
  expect parse_line("16.666666666666668") == 16_666_667
  expect parse_line("5e-2") == 50_000
  expect parse_line("0") == 0
  expect parse_line("3600000") == max_recorded_time
}

test "blank lines and comments hold no frame" {
  expect parse_line(each("", " \t", "# 4.25", "  #")) is none
}

test "anything else is refused" {
  expect parse_line(each("fast", "4,25", "4 5", "4ms", ".", "0x10")) fails BadLine.not_a_number
  expect parse_line([u8(0xff), '4']) fails BadLine.not_a_number
  expect parse_line(each("-1", "-0.0000001", "3600000.000001", "1e300")) fails BadLine.out_of_range
  expect parse_line(each("nan", "inf", "1e999")) fails _
}

test "a comment can't hide the lines after it" {
  expect parse_line(each("4 # a\r5\r6", "# a\r4", "#\r4")) fails BadLine.lone_return
  expect parse_line("4 # nothing follows\r") == 4_000_000
}

test "every time reads back exactly" (time: RecordedTime) {
  expect parse_line("{time / 1_000_000}.{(time % 1_000_000).zero_pad(6)}") == time
}

test "no line causes a panic" (line: List<u8>) {
  _ = parse_line(line) catch _ { none }
}
