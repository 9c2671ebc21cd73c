const stamp = "2027-01-07T09:00:04.250Z"

test "a line gives its time, edition and piece" {
  expect parse("{stamp} tools/gcc-13.tar.xz 9f3c2a 17/240") == Arrival {
    time: Moment.from_ms(1_799_312_404_250),
    edition: Edition { file: "tools/gcc-13.tar.xz", tag: "9f3c2a", total: 240 },
    piece: 17,
  }
}

test "tabs, padding, a CR and a time zone make no difference" {
  expect parse(" 2027-01-07T10:00:04.25+01:00\tlóg  v1 007/10\r") == parse("{stamp} lóg v1 7/10")
}

test "a byte-order mark doesn't cost the log its first piece" {
  expect parse("\u{feff}{stamp} a v1 1/2")?.piece == 1
}

test "blank lines and comments aren't pieces" {
  expect parse(each("", " \r", "# started", "#{stamp} a v1 1/1")) is none
}

test "a piece's number is from 1 to the total" {
  expect parse("{stamp} a v1 1/1")?.piece == 1
  expect parse("{stamp} a v1 9223372036854775807/9223372036854775807")?.piece == Int.max_value()

  numbers =
    each("0/5", "6/5", "0/0", "-1/5", "+1/5", "1", "1/", "/5", "1/5/5", "1/9223372036854775808")
  expect parse("{stamp} a v1 {numbers}") fails :bad_piece
}

test "other damage is named" {
  expect parse("yesterday a v1 1/5") fails :bad_time
  expect parse("{stamp} a 1/5") fails :wrong_fields
  expect parse("{stamp} a\x1b[2J v1 1/5") fails :not_text
  expect parse(concat(["{stamp} a", [u8(0xff)], " v1 1/5"])) fails :not_text
}

test "a torn line that runs into the next isn't a piece" {
  line = "{stamp} gcc v1 17/240"
  expect parse(line[..each(1..=line.size)] + line) fails _
}
