import ./logs { start }

// Ten pieces go by 2 s apart in each minute, and piece 3 was heard at `start`.
fn timetable_at(time: Duration, time_per_piece: Duration = 2s) -> Timetable {
  timetable_or_none(time, time_per_piece) else panic("it doesn't fit")
}

fn timetable_or_none(time: Duration, time_per_piece: Duration) -> Timetable? {
  latest = Sighting { piece: 3, time: start, turn: 0 }
  Timetable.of(10, Pace { pieces: 1, time: time_per_piece }, 60s, latest, start + time)
}

test "pieces ahead come in this lap, and those behind in the next" {
  timetable = timetable_at(each(0s, 60s * 1000 + 1s))
  expect timetable.passed() == 3 and timetable.is_on_air()
  expect timetable_at(0s).until_piece(4) == 2s and timetable_at(0s).until_piece(10) == 14s
  expect timetable_at(0s).until_piece(1) == 56s and timetable_at(0s).until_piece(3) == 60s
  expect timetable_at(30s).until_piece(4) == 32s and not timetable_at(30s).is_on_air()
}

test "a piece is due for a second, and then waits for the next lap" {
  expect timetable_at(each(2s, 2999ms)).until_piece(4) == 0s
  expect timetable_at(3s).until_piece(4) == 59s
}

test "a hole that the sender is in has a chance at once, but takes a lap to close" {
  var holes = Holes.new(10)
  for piece in [1, 3, 9, 10] { _ = holes.fill(piece) }
  timetable = timetable_at(5500ms)
  expect timetable.next_hole(holes) == Hole { first: 4, last: 8 }
  expect timetable.until_hole(Hole { first: 4, last: 8 }) == 500ms
  expect timetable.until_complete(holes) == 58500ms
}

test "an edition that takes much longer than the lap has no timetable" {
  expect timetable_at(0s, 7s).until_piece(4) == 6s
  expect timetable_or_none(0s, each(8s, 9000h * 9000)) is none
}

type SmallPiece = Int where 1 <= it <= 10
type Tenths = Int where 0 <= it <= 2000
type TenthsPerPiece = Int where 0 <= it <= 60

test "the countdowns agree with a sender that's played piece by piece" (
  arrived: List<SmallPiece>,
  now: Tenths,
  step: TenthsPerPiece,
) {
  var holes = Holes.new(10)
  for piece in arrived { _ = holes.fill(piece) }

  // The first time that each missing piece is sent, after piece 3 and less than a second ago.
  var waits = Map<Int, Duration>()
  for lap in 0..6 {
    for piece in 1..=10 {
      sent = 600 * lap + step * (piece - 3)
      if sent > 0 and sent > now - 10 and not arrived.has(piece) and not waits.has(piece) {
        waits[piece] = 100ms * max(sent - now, 0)
      }
    }
  }

  timetable = timetable_at(100ms * now, 100ms * step)
  expect timetable.until_complete(holes) == waits.values().max()
  expect timetable.next_hole(holes).map(hole => timetable.until_hole(hole)) == waits.values().min()
  for hole in holes.list() {
    inside = waits.filter((piece, _) => hole.first <= piece <= hole.last)
    expect timetable.until_hole(hole) == inside.values().min()
  }
}
