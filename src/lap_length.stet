// The loop's length as the operator gives it: 80, 1:20 or 1:05:00.
import ./look
import ./rhythm { Lap }

const max_seconds = 7 * 24 * 60 * 60

pub data LapLength { lap: Lap }

pub LapLength is Shown {
  fn text(self) -> Text { look.clock(@lap) }
}

pub LapLength is FromText {
  misfit = "must be like 80, 1:20 or 1:05:00, and from one second to seven days"

  fn read(text: Str) -> LapLength? { LapLength { lap: try parse(text) } }
}

fn parse(text: Str) -> Lap? {
  claim if result is some(lap) { 1s <= lap <= 24h * 7 }

  var seconds = 0
  for place, part in text.split(':').list() {
    number = try part.parse_digits(10)
    if place > 2 or (place > 0 and (part.size != 2 or number > 59)) { return none }
    seconds = seconds * 60 + number

    // Checking each time round keeps a huge first part from overflowing.
    if seconds > max_seconds { return none }
  }

  Lap.of(1s * seconds)
}
