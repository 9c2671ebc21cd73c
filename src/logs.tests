// Helpers that build logs for the other tests.
import ./arrival
import ./watch { Watch }

// Every test log starts here, at 2027-01-07T09:00:00Z.
pub const start = Moment.from_seconds(1_799_312_400)

// Records log lines that are written without their times, one each second.
pub fn watch_of(pieces: [Str]) -> Watch {
  var watch = Watch.new()
  for second, piece in pieces { hear(edit watch, 1s * second, piece) }
  watch
}

pub fn hear(edit watch: Watch, time: Duration, piece: Str) {
  watch.record(arrival.parse("{start + time} {piece}") else panic("a test's line is blank"))
}

// Returns the text of a log that has one of these pieces each second, from `first_second` on.
pub fn log_of(pieces: [Str], first_second: Int = 0) -> Text {
  List.filled_by(pieces.size, i => "{start + 1s * (first_second + i)} {pieces[i]}\n").join("")
}
