// The receiver's log, which has a line for each piece that arrived:
//
//     2027-01-07T09:00:04.250Z gcc-13.tar.xz 9f3c2a 17/240
import time

// Some programs begin each text file with this.
pub const byte_order_mark = "\u{feff}"

// A piece's number, or how many pieces an edition has. Pieces are numbered from 1.
pub type Piece = Int where it >= 1

// A file's name, or an edition's tag.
pub type Name = Text where is_word(it), is_printable(it)

// One version of one file. The total is part of its identity, so that a line with a wrong total
// can't make the real edition look complete.
pub data Edition { file: Name, tag: Name, total: Piece }

// Whether a line of `whole` would name this edition if it lost its last digits.
pub spec fn Edition.is_cut_from(self, whole: Edition) -> Bool {
  @file == whole.file and @tag == whole.tag and is_start_of(@total, whole.total)
}

spec fn is_start_of(short: Int, long: Int) -> Bool {
  long >= 10 and (short == long / 10 or is_start_of(short, long / 10))
}

pub fn Edition.cut_forms(self) -> List<Edition> {
  claim every other: Edition { result.has(other) == other.is_cut_from(self) }

  var forms = List<Edition>(), total = @total
  while total >= 10 {
    invariant every other: Edition {
      other.is_cut_from(self) == (forms.has(other) or other.is_cut_from(Edition { ..self, total }))
    }

    total /= 10
    forms.push(Edition { ..self, total })
  }

  forms
}

pub data Arrival { time: Moment, edition: Edition, piece: Piece } where piece <= edition.total

pub table Damage | message: Str {
  not_text       | "it isn't printable UTF-8"
  wrong_fields   | "expected TIME FILE EDITION PIECE/TOTAL"
  bad_time       | "the time isn't in RFC 3339 form"
  bad_piece      | "expected PIECE/TOTAL, with a piece from 1 to the total"
}

// Whether `line` has just the four fields of a sound line, and they say what `arrival` does.
pub spec fn spells(line: [u8], arrival: Arrival) -> Bool {
  mark = byte_order_mark.bytes
  text = (if line.starts_with(mark) { line[mark.size..] } else { line }).trim()
  is_utf8(line)
    and not text.starts_with("#")
    and text.word_list() is [stamp, file, tag, numbers]
    and time.parse(stamp) == arrival.time
    and file == arrival.edition.file
    and tag == arrival.edition.tag
    and numbers.cut('/') is (piece, some(total))
    and piece.parse_digits(10) == arrival.piece
    and total.parse_digits(10) == arrival.edition.total
}

// Returns none for a blank line or a comment.
//
// A name can't hold a space, so a torn line that runs into the next one has too many fields, and
// isn't taken for a piece of some oddly named file.
pub fn parse(line: [u8]) -> Arrival? {
  // Every sound line gives its piece, and no other line gives any.
  claim every arrival: Arrival { (succeeds and result == arrival) == spells(line, arrival) }

  decoded = line.utf8() else fail Damage.not_text
  text = decoded.trim_prefix(byte_order_mark).trim()
  if text.is_empty() or text.starts_with("#") { return none }

  [stamp, file_word, tag_word, numbers] = text.words().list() else fail Damage.wrong_fields
  file = parse_name(file_word) else fail Damage.not_text
  tag = parse_name(tag_word) else fail Damage.not_text
  moment = time.parse(stamp) else fail Damage.bad_time

  (piece_digits, some(total_digits)) = numbers.cut('/') else fail Damage.bad_piece
  piece = parse_piece(piece_digits) else fail Damage.bad_piece
  total = parse_piece(total_digits) else fail Damage.bad_piece
  if piece > total { fail Damage.bad_piece }

  Arrival { time: moment, edition: Edition { file, tag, total }, piece }
}

pub fn parse_piece(digits: Str) -> Piece? { Piece.of(try digits.parse_digits(10)) }

pub fn parse_name(word: Str) -> Name? {
  claim every name: Name { (result == name) == (word == name) }

  Name.of(word)
}

fn is_word(text: Str) -> Bool {
  not text.is_empty() and text.bytes.all(byte => not byte.is_space())
}

fn is_printable(word: Str) -> Bool { word.chars.all(char => not char.is_unsafe_to_print()) }
