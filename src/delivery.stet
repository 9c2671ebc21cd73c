// The editions that should arrive. Their list has a line for each:
//
//     gcc-13.tar.xz 9f3c2a 240
import ./arrival { Edition, Name, Piece, byte_order_mark, parse_name, parse_piece }
import ./watch { Watch }

// The editions are in the list's order.
pub type Delivery { pub readonly editions: Set<Edition> }
  claim not @editions.is_empty()

// A line that may have been cut short doesn't show that its piece has arrived.
pub spec fn Delivery.is_missing(self, watch: Watch, edition: Edition, piece: Int) -> Bool {
  @editions.has(edition)
    and 1 <= piece <= edition.total
    and not (watch.believes(edition) and watch.has_piece(edition, piece))
}

pub table Fault | message: Str {
  not_text      | "it isn't printable UTF-8"
  wrong_fields  | "expected FILE EDITION TOTAL"
  bad_total     | "expected a total of 1 or more, in digits"
  second_total  | "an earlier line gives this file and edition another total"
}

pub type BadList = lists_nothing | bad_line(number: Size, fault: Fault)

pub BadList is Shown {
  fn text(self) -> Text {
    match self {
      :lists_nothing => "it lists nothing"
      :bad_line(number, fault) => "line {number}: {fault.message}"
    }
  }
}

// Whether `line` isn't a comment, and has just the three fields of this edition.
spec fn names(line: [u8], edition: Edition) -> Bool {
  mark = byte_order_mark.bytes
  text = if line.starts_with(mark) { line[mark.size..] } else { line }
  is_utf8(text)
    and not text.starts_with("#")
    and text.word_list() is [file, tag, total]
    and file == edition.file
    and tag == edition.tag
    and total.parse_digits(10) == edition.total
}

pub fn parse(list: [u8]) -> Delivery {
  // No listed edition is left out, and none is made up.
  claim if succeeds {
    every edition: Edition {
      result.editions.has(edition) == any line in list.parts('\n') { names(line, edition) }
    }
  }

  var editions = Set<Edition>(), totals = Map<(Name, Name), Piece>()
  for index, line in list.split('\n').list() {
    parsed = parse_line(line) catch fault { fail BadList.bad_line(index + 1, fault) }
    edition = parsed else continue
    if totals.get_or_insert((edition.file, edition.tag), edition.total) != edition.total {
      fail BadList.bad_line(index + 1, :second_total)
    }

    editions.add(edition)
  }

  if editions.is_empty() { fail BadList.lists_nothing }
  Delivery { editions }
}

// Returns none for a blank line or a comment. Unlike the log's, a comment can't be indented, since
// that's how a name such as #notes# is written.
fn parse_line(line: [u8]) -> Edition? {
  claim every edition: Edition { (succeeds and result == edition) == names(line, edition) }

  unmarked = line.strip_prefix(byte_order_mark) else line
  if unmarked.starts_with("#") { return none }

  text = unmarked.utf8() else fail Fault.not_text
  words = text.words().list()
  if words.is_empty() { return none }

  [file_word, tag_word, digits] = words else fail Fault.wrong_fields
  file = parse_name(file_word) else fail Fault.not_text
  tag = parse_name(tag_word) else fail Fault.not_text
  total = parse_piece(digits) else fail Fault.bad_total
  Edition { file, tag, total }
}
