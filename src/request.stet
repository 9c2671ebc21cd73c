// The resend request, which has a line of ranges for each unfinished edition:
//
//     gcc-13.tar.xz 9f3c2a 3,17-25,200/240
import ./arrival { Edition }
import ./delivery { Delivery }
import ./holes { Hole }
import ./watch { Watch }

// Every request begins with this, which is how a save knows an earlier one.
pub const heading = "# resend request"

pub data Item { edition: Edition, holes: List<Hole> }

pub spec fn asks_for(items: [Item], edition: Edition, piece: Int) -> Bool {
  any item in items {
    item.edition == edition and any hole in item.holes { hole.first <= piece <= hole.last }
  }
}

pub fn items(watch: Watch) -> List<Item> {
  // It asks for every piece that's missing from an edition that's believed, and for nothing else.
  claim every edition: Edition {
    every piece: Int {
      asks_for(result, edition, piece) == watch.is_missing(edition, piece)
    }
  }

  watch.transfers.filter_map((edition, transfer) => {
    if transfer.holes.is_complete() or watch.is_cut_short(edition, transfer) { return none }
    Item { edition, holes: transfer.holes.list() }
  })
}

pub fn listed_items(watch: Watch, list: Delivery) -> List<Item> {
  // It asks for every piece that's missing from a listed edition, heard or not, and for no other.
  claim every edition: Edition {
    every piece: Int {
      asks_for(result, edition, piece) == list.is_missing(watch, edition, piece)
    }
  }

  list.editions.filter_map(edition => {
    if watch.transfers.get(edition) is some(transfer)
        and not watch.is_cut_short(edition, transfer) {
      if transfer.holes.is_complete() { return none }
      Item { edition, holes: transfer.holes.list() }
    } else {
      Item { edition, holes: [Hole { first: 1, last: edition.total }] }
    }
  })
}

// Says how much is asked for, as in "12 pieces of 2 files".
pub fn summary(items: [Item]) -> Text {
  claim not result.bytes.has('\n')

  // The totals come from the log, so their sum may not fit in an Int.
  var pieces = i128(0)
  for item in items {
    for hole in item.holes { pieces += hole.size() }
  }

  "{pieces} {if pieces == 1 { "piece" } else { "pieces" }} of {items.size.with_noun("file", "files")}"
}

// Whether a sender that reads this request will send this piece.
pub spec fn text_asks_for(request: [u8], edition: Edition, piece: Int) -> Bool {
  any line in request.parts('\n') { line_asks_for(line, edition, piece) }
}

spec fn line_asks_for(line: [u8], edition: Edition, piece: Int) -> Bool {
  not line.starts_with("#")
    and line.word_list() is [file, tag, numbers]
    and file == edition.file
    and tag == edition.tag
    and numbers.cut('/') is (ranges, some(total))
    and total.parse_digits(10) == edition.total
    and ranges_cover(ranges, piece)
}

spec fn ranges_cover(ranges: [u8], piece: Int) -> Bool {
  any range in ranges.parts(',') { range_covers(range, piece) }
}

spec fn range_covers(range: [u8], piece: Int) -> Bool {
  (from, to) = range.cut('-')
  from.parse_digits(10) is some(first)
    and (to else from).parse_digits(10) is some(last)
    and first <= piece <= last
}

// The last line shows whoever receives the request that none of it was cut off.
pub fn text(items: [Item], now: Moment) -> Text {
  claim every edition: Edition {
    every piece: Int {
      text_asks_for(result, edition, piece) == asks_for(items, edition, piece)
    }
  }

  var lines = "{heading}, {now}"
  proof parts_one(lines, '\n')
  for done, item in items {
    invariant every edition: Edition {
      every piece: Int {
        text_asks_for(lines, edition, piece) == asks_for(items[..done], edition, piece)
      }
    }

    add_line(edit lines, item_line(item))
  }

  add_line(edit lines, "# end, {summary(items)}")
  add_line(edit lines, "")
  lines
}

fn add_line(edit lines: Text, line: Str) {
  proved require not line.bytes.has('\n')
  claim every edition: Edition {
    every piece: Int {
      text_asks_for(lines, edition, piece)
        == (text_asks_for(old lines, edition, piece) or line_asks_for(line, edition, piece))
    }
  }

  lines.push('\n')
  lines.add(line)
}

fn item_line(item: Item) -> Text {
  claim not result.bytes.has('\n')
  claim every edition: Edition {
    every piece: Int {
      line_asks_for(result, edition, piece)
        == (item.edition == edition and any hole in item.holes { hole.first <= piece <= hole.last })
    }
  }

  Edition { file, tag, total } = item.edition

  // A name such as #notes# is indented, or its line would be a comment.
  indent = if file.starts_with("#") { " " } else { "" }
  ranges = ranges_text(item.holes)
  numbers = "{ranges}/{total}"
  proof cut_join(ranges, '/', decimal(total))
  proof three_words(indent, file, tag, numbers)
  "{indent}{file} {tag} {numbers}"
}

fn ranges_text(holes: [Hole]) -> Text {
  claim every byte in result.bytes { byte is '0'..='9' | '-' | ',' }
  claim every piece: Int {
    ranges_cover(result, piece) == any hole in holes { hole.first <= piece <= hole.last }
  }

  var ranges = ""
  for hole in holes {
    range = range_text(hole)
    proof parts_join(ranges, ',', range)
    if not ranges.is_empty() { ranges.push(',') }
    ranges.add(range)
  }

  ranges
}

fn range_text(hole: Hole) -> Text {
  claim every byte in result.bytes { byte is '0'..='9' | '-' }
  claim every piece: Int {
    range_covers(result, piece) == (hole.first <= piece <= hole.last)
  }

  "{hole}"
}

spec fn is_word(word: [u8]) -> Bool {
  word.size > 0 and every byte in word { not byte.is_space() }
}

proof fn three_words(indent: [u8], a: [u8], b: [u8], c: [u8]) {
  require indent == "" or indent == " ", is_word(a), is_word(b), is_word(c)
  claim (indent + a + " " + b + " " + c).word_list() == [a, b, c]
}
