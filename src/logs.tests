// Helpers that build logs and read requests, for the other tests.
import io
import ./arrival
import ./watch { Watch }

// Every test log starts here, at 2027-01-07T09:00:00Z.
pub const start = Moment.from_seconds(1_799_312_400)

// Records log lines that are written without their times, one each second.
pub fn watch_of(pieces: [Str]) -> Watch {
  var watch = Watch.new()
  for second, piece in pieces { hear(edit watch, 1s * second, piece) }
  watch.update_timing()
  watch
}

pub fn hear(edit watch: Watch, time: Duration, piece: Str) {
  watch.record(arrival.parse("{start + time} {piece}") else panic("a test's line is blank"))
}

// Returns the text of a log that has one of these pieces each second, from `first_second` on.
pub fn log_of(pieces: [Str], first_second: Int = 0) -> Text {
  List.filled_by(pieces.size, i => "{start + 1s * (first_second + i)} {pieces[i]}\n").join("")
}

// Each line is a piece of an edition of four, and how many seconds ago it came.
pub fn aged_log(lines: [(Str, Int)]) -> Text {
  lines.map(((piece, age)) => log_of(["{piece}/4"], -age)).join("")
}

// Adds just these bytes to a file, even if they don't end a line.
pub fn append(path: Path, bytes: [u8]) { io.open_to_write(path).add(bytes) }

// Reads a request as the sender would, and returns each piece that it would send.
pub fn pieces_asked(request: Str) -> List<Text> {
  var asked = List<Text>()
  for line in request.lines().filter(line => not line.starts_with("#")) {
    [file, tag, numbers] = line.words().list() else panic("expected three fields")
    (ranges, some(total)) = numbers.cut('/') else panic("expected a total")
    for range in ranges.split(',') {
      ends = range.split('-').map(end => end.to_int() else panic("expected a number"))
      for piece in ends[0]..=ends[ends.size - 1] { asked.push("{file} {tag} {piece}/{total}") }
    }
  }

  asked
}
