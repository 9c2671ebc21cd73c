// Says how long it is until the sender next comes to each piece of an edition.
import ./arrival { Piece }
import ./holes { Hole, Holes }
import ./rhythm { Lap, Pace, Sighting }

// A piece stays due for this long, since its line takes a moment to reach the screen.
const grace = 1s

// The pieces are spread evenly over the first `span` of each lap.
//
// A piece's chance is over once it's `lag` in the past, and `phase` is how far the lap had got at
// that time.
pub type Timetable { total: Piece, lap: Lap, span: Duration, phase: Duration, lag: Duration }
  where 0s <= span <= lap, 0s <= phase < lap

// Returns none if the edition can't fit in the lap, which means that one of the two isn't known
// yet.
pub fn Timetable.of(
  total: Piece,
  pace: Pace,
  lap: Lap,
  latest: Sighting,
  now: Moment,
) -> Timetable? {
  require latest.piece <= total

  // An edition that has the loop to itself fills the lap, and noise may take it a little over.
  estimate = try pace.time_for(total)
  if estimate > lap + lap / 4 { return none }
  span = min(estimate, lap)

  cutoff = max(now - grace, latest.time)
  since_start = cutoff - latest.time + offset(latest.piece, total, span)
  phase = 1us * since_start.micros().floor_mod(lap.micros())
  Timetable { total, lap, span, phase, lag: now - cutoff }
}

// How long after the first piece this one is sent.
fn offset(piece: Piece, total: Piece, span: Duration) -> Duration {
  require piece <= total, span >= 0s

  1us * (span.micros().mul_div(piece - 1, total, :floor) else never)
}

// How many pieces the sender has gone past in this lap.
pub fn Timetable.passed(self) -> Int {
  if @phase >= @span { return @total }
  @total.mul_div(@phase.micros() + 1, @span.micros(), :ceiling) else never
}

pub fn Timetable.is_on_air(self) -> Bool { @phase + @lag < @span }

// Returns 0s for a piece that's due.
pub fn Timetable.until_piece(self, piece: Piece) -> Duration {
  ahead = offset(piece, @total, @span) - @phase
  max((if ahead > 0s { ahead } else { ahead + @lap }) - @lag, 0s)
}

// The time until the next chance at any piece of this hole.
pub fn Timetable.until_hole(self, hole: Hole) -> Duration {
  passed = @passed()
  @until_piece(if hole.first <= passed < hole.last { passed + 1 } else { hole.first })
}

// The hole that the sender comes to next, or none if there are no holes.
pub fn Timetable.next_hole(self, holes: Holes) -> Hole? {
  passed = @passed()
  ahead = if passed < @total { holes.first_from(passed + 1) } else { none }
  ahead else holes.first_from(1)
}

// The time until every missing piece has had a chance, or none if there are no holes.
pub fn Timetable.until_complete(self, holes: Holes) -> Duration? {
  last = holes.last_missing_up_to(@passed()) else holes.last_missing_up_to(@total)
  @until_piece(try last)
}
