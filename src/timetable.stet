// Says how long it is until the sender next comes to each piece of an edition.
import ./arrival { Piece }
import ./holes { Hole, Holes }
import ./rhythm { Lap, Pace, Sighting, fits, pass_time }

// A piece stays due for this long, since its line takes a moment to reach the screen.
const grace = 1s

// The pieces are spread evenly over the first `span` of each lap.
//
// A piece's chance is over once it's `lag` in the past, and `phase` is how far the lap had got at
// that time.
pub type Timetable {
  pub readonly total: Piece,
  lap: Lap,
  span: Duration,
  phase: Duration,
  lag: Duration,
} where 0s <= span <= lap, 0s <= phase < lap

// How many microseconds after the first piece this one is sent.
pub spec fn exact_offset(piece: Int, total: Piece, span: Int) -> Int { span * (piece - 1) / total }

spec fn Timetable.has_passed(self, piece: Int) -> Bool {
  exact_offset(piece, @total, @span.micros()) <= @phase.micros()
}

// The countdown for one piece. `counts_down_to_next_sending` ties it to the sender's own times.
pub spec fn Timetable.wait_for(self, piece: Int) -> Duration {
  next = exact_offset(piece, @total, @span.micros())
    + if @has_passed(piece) { @lap.micros() } else { 0 }
  as_wait(next - @phase.micros() - @lag.micros())
}

pub spec fn Timetable.is_shortest_wait(self, holes: Holes, wait: Duration) -> Bool {
  (any piece: Int { holes.lacks(piece) and @wait_for(piece) == wait }) and every piece: Int {
    if holes.lacks(piece) { wait <= @wait_for(piece) }
  }
}

pub spec fn Timetable.is_longest_wait(self, holes: Holes, wait: Duration) -> Bool {
  (any piece: Int { holes.lacks(piece) and @wait_for(piece) == wait }) and every piece: Int {
    if holes.lacks(piece) { @wait_for(piece) <= wait }
  }
}

// No Duration is longer than 2^60 microseconds.
spec fn as_wait(micros: Int) -> Duration { 1us * min(max(micros, 0), 1 << 60) }

// Returns none if the edition can't fit in the lap, which means that one of the two isn't known
// yet.
pub fn Timetable.of(
  total: Piece,
  pace: Pace,
  lap: Lap,
  latest: Sighting,
  now: Moment,
) -> Timetable? {
  require latest.piece <= total
  claim (result is not none) == fits(total, pace, lap)
  claim if result is some(timetable) { timetable.total == total }

  span = try pace.span_in(lap, total)
  cutoff = max(now - grace, latest.time)
  since_start = cutoff - latest.time + offset(latest.piece, total, span)
  phase = 1us * since_start.micros().floor_mod(lap.micros())
  Timetable { total, lap, span, phase, lag: now - cutoff }
}

// How long after the first piece this one is sent.
fn offset(piece: Piece, total: Piece, span: Duration) -> Duration {
  require piece <= total, span >= 0s
  claim result.micros() == exact_offset(piece, total, span.micros())
  claim 0s <= result <= span

  1us * (span.micros().mul_div(piece - 1, total, :floor) else never)
}

// How many pieces the sender has gone past in this lap.
pub fn Timetable.passed(self) -> Int {
  claim 1 <= result <= @total
  claim every piece in 1..=@total { @has_passed(piece) == (piece <= result) }

  if @phase >= @span { return @total }
  @total.mul_div(@phase.micros() + 1, @span.micros(), :ceiling) else never
}

pub fn Timetable.is_on_air(self) -> Bool { @phase + @lag < @span }

// Returns 0s for a piece that's due.
pub fn Timetable.until_piece(self, piece: Piece) -> Duration {
  claim result == @wait_for(piece)

  ahead = offset(piece, @total, @span) - @phase
  max((if ahead > 0s { ahead } else { ahead + @lap }) - @lag, 0s)
}

// The time until the next chance at any piece of this hole.
pub fn Timetable.until_hole(self, hole: Hole) -> Duration {
  require hole.first <= hole.last <= @total
  claim every piece in hole.first..=hole.last { result <= @wait_for(piece) }
  claim any piece in hole.first..=hole.last { result == @wait_for(piece) }

  passed = @passed()
  @until_piece(if hole.first <= passed < hole.last { passed + 1 } else { hole.first })
}

// The hole that the sender comes to next, or none if there are no holes.
pub fn Timetable.next_hole(self, holes: Holes) -> Hole? {
  require holes.total == @total
  claim if result is some(hole) {
    hole.first <= hole.last <= @total
      and every piece in hole.first..=hole.last { holes.lacks(piece) }
  }

  claim every missing: Int {
    if holes.lacks(missing) {
      result is some(hole)
        and any piece in hole.first..=hole.last { @wait_for(piece) <= @wait_for(missing) }
    }
  }

  proof pieces_come_in_turn(self)
  passed = @passed()
  ahead = if passed < @total { holes.first_from(passed + 1) } else { none }
  ahead else holes.first_from(1)
}

// The time until every missing piece has had a chance, or none if there are no holes.
pub fn Timetable.until_complete(self, holes: Holes) -> Duration? {
  require holes.total == @total
  claim every piece: Int {
    if holes.lacks(piece) { result is some(wait) and @wait_for(piece) <= wait }
  }

  claim if result is some(wait) {
    any piece: Int { holes.lacks(piece) and @wait_for(piece) == wait }
  }

  proof pieces_come_in_turn(self)
  last = holes.last_missing_up_to(@passed()) else holes.last_missing_up_to(@total)
  @until_piece(try last)
}

// The pieces that are still ahead come in ascending order, and then so do those that were passed.
proof fn pieces_come_in_turn(timetable: Timetable) {
  claim every a in 1..=timetable.total {
    every b in 1..=timetable.total {
      is_sooner = if timetable.has_passed(a) == timetable.has_passed(b) {
        a <= b
      } else {
        timetable.has_passed(b)
      }

      if is_sooner { timetable.wait_for(a) <= timetable.wait_for(b) }
    }
  }
}

// A log's times are in the years 0 to 9999. Much further apart, sums of Durations are clamped.
const ten_thousand_years = 24h * 366 * 10_000

// Take a sender that sent `latest` when it was heard, and keeps to this pace and lap. Each piece's
// countdown is the time until that sender next sends it, or 0s if it did within the last second.
pub proof fn counts_down_to_next_sending(
  total: Piece,
  pace: Pace,
  lap: Lap,
  latest: Sighting,
  now: Moment,
  piece: Piece,
  laps: Int,
) {
  require latest.piece <= total, piece <= total, fits(total, pace, lap)
  require lap <= ten_thousand_years, now - latest.time <= ten_thousand_years

  spec span = min(pass_time(total, pace), lap.micros())
  spec sent =
    laps * lap.micros() + exact_offset(piece, total, span) - exact_offset(latest.piece, total, span)
  spec elapsed = (now - latest.time).micros()
  spec since = max(elapsed - 1_000_000, 0)
  claim if since < sent <= since + lap.micros() {
    Timetable.of(total, pace, lap, latest, now) is some(timetable)
      and timetable.wait_for(piece) == as_wait(sent - elapsed)
  }

  position = since + exact_offset(latest.piece, total, span)
  next_turn(position, lap.micros(), exact_offset(piece, total, span), laps)
}

// On a circle of `lap`, how far it is from `position` to the next time round at `target`.
proof fn next_turn(position: Int, lap: Int, target: Int, laps: Int) {
  require position >= 0, 0 <= target < lap

  spec ahead = laps * lap + target - position
  spec phase = position % lap
  claim if 0 < ahead <= lap {
    ahead == target - phase + if target <= phase { lap } else { 0 }
  }
}
