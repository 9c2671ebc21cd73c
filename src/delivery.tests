fn listed(list: [u8]) -> List<Text> {
  parse(list).editions.map(edition => "{edition.file} {edition.tag} {edition.total}")
}

test "an edition that's listed twice counts once, in its first place" {
  expect listed("a v1 3\nb v1 4\na v2 5\na v1 003\n") == ["a v1 3", "b v1 4", "a v2 5"]
}

test "comments, blank lines, CRLF, a byte-order mark and a missing last newline are fine" {
  mark = each("", "\u{feff}")
  top = each("", "# c v1 2\r\n", "\r\n")
  expect listed("{mark}{top}a v1 3\r\n \t\r\n\n#\n b\tv1  4") == ["a v1 3", "b v1 4"]
}

test "lists that each begin with a byte-order mark can be joined" {
  expect listed("\u{feff}a v1 3\n\u{feff}b v1 4\n") == ["a v1 3", "b v1 4"]
}

test "a comment has # as its very first character, and may hold anything" {
  expect listed("#notes# v1 1\n #notes# v1 2") == ["#notes# v1 2"]
  expect listed(concat(["# caf", [u8(0xe9)], "\na v1 3"])) == ["a v1 3"]
}

test "the first line at fault is named, with its reason" {
  (line, fault) = each(
    ("b v1 0", Fault.bad_total),
    ("b v1 +4", :bad_total),
    ("b v1 1-2/4", :bad_total),
    ("b v1 9223372036854775808", :bad_total),
    ("b v1", :wrong_fields),
    ("b v1 4 # four", :wrong_fields),
    (" # indented", :wrong_fields),
    ("b\x1b[2J v1 4", :not_text),
    ("a v1 4", :second_total),
  )
  expect parse("# list\n\na v1 3\n{line}\njunk\n") fails BadList.bad_line(4, fault)
}

test "a name has to be UTF-8" {
  expect parse(concat(["caf", [u8(0xe9)], " v1 3"])) fails BadList.bad_line(1, :not_text)
}

test "a list has to name something" {
  expect parse(each("", "\u{feff}", "\n \n", "# a v1 3\n")) fails BadList.lists_nothing
}
