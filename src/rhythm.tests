import ./logs { start }

// An edition of 10 pieces, which go by 2 s apart.
type Listener {
  rhythm: Rhythm? = none,
  arrived: Set<Int> = Set(),
  has_repeats: Bool = false,
  turns: Size = 0,
  given_lap: Lap? = none,
}

fn Listener.hear(edit self, time: Duration, piece: Piece) {
  @turns += 1
  seen = Sighting { piece, time: start + time, turn: @turns }
  if not @arrived.add(piece) { @has_repeats = true }
  if edit @rhythm is some(rhythm) {
    rhythm.hear(seen, @has_repeats)
  } else {
    @rhythm = Rhythm.new(10, seen, @given_lap)
  }
}

// Hears these pieces of a pass that begins at `time`, and returns the lap that's then believed.
fn Listener.pass(edit self, time: Duration, pieces: [Piece] = all) -> ignorable Duration? {
  for piece in pieces { @hear(time + 2s * (piece - 1), piece) }
  @rhythm?.learned_lap()
}

fn Listener.time_per_piece(self) -> Duration? { (try @rhythm?.pace()).time_for(1) }

const all: [Piece] = [1, 2, 3, 4, 5, 6, 7, 8, 9, 10]

test "the first pass gives the pace, and the first repeat gives the lap" {
  var listener = Listener {}
  expect listener.pass(0s, [2, 3, 7]) is none and listener.time_per_piece() == 2s
  expect listener.pass(60s, [1]) is none
  expect listener.pass(60s, [2]) == 60s
}

test "a piece that was lost for a lap doesn't double the lap" {
  var listener = Listener {}
  listener.pass(0s)
  listener.pass(60s, [3, 4, 8])
  for piece in all { expect listener.pass(120s, [piece]) == 60s }
}

test "an outage changes neither the lap nor the pace" {
  var listener = Listener {}
  listener.pass(0s)
  listener.pass(60s, [1, 2, 3])
  resumed = 60s * each(2, 3, 500)
  expect listener.pass(resumed, [5, 6, 7, 8, 9, 10]) == 60s and listener.time_per_piece() == 2s
  for piece in all { expect listener.pass(resumed + 60s, [piece]) == 60s }
}

test "a shorter or slightly longer lap is learned at once" {
  var listener = Listener {}
  listener.pass(0s)
  listener.pass(60s)
  lap = each(25s, 80s)
  expect listener.pass(60s + lap, [1]) == lap
}

test "a much longer lap is learned when it has happened twice" {
  var listener = Listener {}
  listener.pass(0s)
  listener.pass(60s)
  expect listener.pass(180s) == 60s
  expect listener.pass(300s, [1]) == 120s
}

test "a sender that says each piece twice isn't going round" {
  var listener = Listener {}
  delay = each(0s, 10ms, 1500ms)
  for piece in all {
    listener.pass(0s, [piece])
    expect listener.pass(delay, [piece]) is none
  }

  expect listener.pass(60s, [2]) == 60s and listener.time_per_piece() == 2s
}

test "a piece that comes late doesn't begin a pass" {
  var listener = Listener {}
  listener.pass(0s, [1, 2, 4, 5])
  listener.hear(10s, each(3, 4))
  expect listener.rhythm?.latest.piece == 5 and listener.rhythm?.learned_lap() is none
}

test "a piece that's dated up to 10 s back is set aside, and one from further back starts afresh" {
  var listener = Listener {}
  listener.pass(0s)
  listener.pass(60s, [1, 2])
  (back, latest) = each((1ms, 2), (10s, 2), (10s + 1ms, 5))
  listener.hear(62s - back, 5)
  expect listener.rhythm?.latest.piece == latest and listener.rhythm?.learned_lap() == 60s
}

test "one line with a wild time, or a clock that's put back, doesn't spoil the lap" {
  var listener = Listener {}
  listener.pass(0s)
  listener.pass(60s, [1, 2, 3])
  listener.hear(each(-9000h, 9000h), each(2, 4))
  shift = each(0s, -1h)
  expect listener.pass(60s + shift, [5, 6, 7, 8, 9, 10]) == 60s
  for lap in 2..5 { expect listener.pass(60s * lap + shift) == 60s }
  expect listener.time_per_piece() == 2s
}

test "a long edition is timed in little memory" {
  var rhythm = Rhythm.new(5000, Sighting { piece: 1, time: start, turn: 0 }, none)
  for slot in 1..5010 {
    seen = Sighting { piece: slot % 5000 + 1, time: start + 1s * slot, turn: slot }
    rhythm.hear(seen, slot >= 5000)
  }

  expect rhythm.learned_lap() == 5000s and rhythm.stopwatch.marks.size <= 1024
}

test "a long outage in the very first pass doesn't hide the passes after it" {
  var listener = Listener {}
  listener.pass(0s, [1, 2])
  listener.pass(12h, all[2..])
  listener.pass(12h + 60s)
  expect listener.pass(12h + 120s) == 60s and listener.time_per_piece() == 2s
}

test "a given lap tells two passes apart before any repeat" {
  var listener = Listener { given_lap: 60s }
  heard = each(1..=9)
  listener.pass(0s, all[..heard])
  expect listener.pass(60s, all[heard..]) is none and listener.time_per_piece() == 2s
}

test "a given lap tells two passes apart when an outage has made the log's lap too long" {
  var listener = Listener { given_lap: 60s }
  listener.pass(0s)
  expect listener.pass(180s, [1]) == 180s
  listener.pass(240s, [9])
  expect listener.time_per_piece() == 2s
}

test "a repeat is noticed however short or long the given lap is" {
  var listener = Listener { given_lap: each(1s, 20s, 60s, 168h) }
  expect listener.pass(0s, if each(true, false) { all } else { [1, 10] }) is none
  expect listener.pass(60s, [1]) == 60s and listener.time_per_piece() == 2s
}
