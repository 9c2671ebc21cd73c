// Learns when one edition goes by. The sender makes a *pass* through its pieces in ascending order,
// at some *pace*, and comes back to them after a *lap*. If the operator has *given* the lap's
// length, that's what tells one pass from the next.
import ./arrival { Piece }

// Pieces this close together may have changed places, or be two copies of one.
const jitter = 1s

// No piece or line is later than this, however slow the pace seems after an outage. A line that's
// dated further back shows that the log's clock was set back.
pub const max_lateness = 10s

// Laps are timed at one piece in each of this many stretches of the edition, to bound the memory.
const stretches = 1024

pub type Lap = Duration where it > 0s

// `turn` counts the arrivals of every edition.
pub data Sighting { piece: Piece, time: Moment, turn: Size }

// The sender moved on by `pieces` in `time`, and was never unheard for more than `longest_silence`.
pub data Pace { pieces: Piece, time: Duration, longest_silence: Duration = 0s } where time >= 0s

// Whether the sender may have gone round unheard. One lap can be a little shorter than another.
fn hides_lap(silence: Duration, lap: Lap?) -> Bool {
  lap is some(known) and silence > known - known / 4
}

// Until an edition's lap is known, the start of one pass and the end of a later one look like one
// slow pass.
pub fn Pace.joins_passes(self, lap: Lap?) -> Bool { hides_lap(@longest_silence, lap) }

// Returns none if that's too long to express.
pub fn Pace.time_for(self, pieces: Piece) -> Duration? {
  Duration.checked_from_micros(try @time.micros().mul_div(pieces, @pieces, :floor))
}

// How many microseconds one pass through an edition takes at this pace.
pub spec fn pass_time(total: Piece, pace: Pace) -> Int { pace.time.micros() * total / pace.pieces }

pub spec fn fits(total: Piece, pace: Pace, lap: Lap) -> Bool {
  pass_time(total, pace) <= (lap + lap / 4).micros()
}

// How much of the lap one pass takes, or none if it can't fit.
pub fn Pace.span_in(self, lap: Lap, total: Piece) -> Duration? {
  claim (result is not none) == fits(total, self, lap)
  claim if result is some(span) { span.micros() == min(pass_time(total, self), lap.micros()) }

  // An edition that has the loop to itself fills the lap, and noise may take it a little over.
  estimate = try @time_for(total)
  if estimate > lap + lap / 4 { none } else { min(estimate, lap) }
}

// A lap is the time between two sightings of one piece. Many such gaps span several laps, because
// the piece was lost in between, and a Stopwatch leaves those out.
type Stopwatch {
  lap: Lap? = none,
  // The latest sighting of the piece that's timed in each stretch.
  marks: Map<Int, Sighting> = Map(),
  // A gap that began before this isn't believed.
  trusted_from: Moment,
  is_in_doubt: Bool = false,
}

fn Stopwatch.measure(edit self, from: Moment, to: Moment, total: Piece, pace: Pace) {
  // This gap has the last believed one inside it, so it's at least two laps.
  if from < @trusted_from { return }
  gap = Lap.of(to - from) else return

  // A sender that restarts in the middle of a pass comes back to a piece without going round.
  if pace.span_in(gap, total) is none { return }

  // After an outage every gap is too long. So a much longer lap has to happen twice in a row.
  if @lap is some(lap) and gap > lap + lap / 2 and not @is_in_doubt {
    (@trusted_from, @is_in_doubt) = (to, true)
  } else {
    (@lap, @trusted_from, @is_in_doubt) = (gap, from, false)
  }
}

pub type Rhythm {
  pub readonly total: Piece,
  pub readonly given_lap: Lap?,
  // The turn at which the edition's first piece arrived.
  pub readonly first_turn: Size,
  // The ends of what has been heard of the current pass.
  earliest: Sighting,
  pub readonly latest: Sighting,
  // The longest wait for a piece between those two.
  longest_silence: Duration = 0s,
  // The last arrival, even if it was left out of the pass.
  pub readonly previous: Sighting,
  earlier_pace: Pace? = none,
  stopwatch: Stopwatch,
  // All that it has been told of, even what it then set aside.
  pub readonly heard: ProofOnly<List<Sighting>>,
}
  claim @earliest == @latest or (@earliest.piece < @latest.piece and @earliest.time <= @latest.time)

  // Until there's a lap, no gap is disbelieved.
  claim if @stopwatch.lap is none {
    @stopwatch.trusted_from <= @latest.time
      and every _, mark in @stopwatch.marks { @stopwatch.trusted_from <= mark.time }
  }

// When this piece went by, if it's one of those that laps are timed at.
pub spec fn Rhythm.timed_at(self, piece: Piece) -> Moment? {
  mark = try @stopwatch.marks.get(stretch_of(piece, @total))
  if mark.piece == piece { mark.time } else { none }
}

// Whether `seen` is plainly the sender moving on, and neither a copy nor a late piece.
pub spec fn Rhythm.is_next(self, seen: Sighting) -> Bool {
  wait = if seen.piece > @latest.piece { 0s } else { 10s }
  seen.piece != @previous.piece and seen.time - @latest.time >= wait
}

pub fn Rhythm.new(total: Piece, first: Sighting, given_lap: Lap?) -> Rhythm {
  claim result.total == total and result.given_lap == given_lap and not result.has_gone_round()
  claim result.latest == first and result.previous == first and result.heard == [first]
  claim every piece: Piece {
    result.timed_at(piece) == if piece == first.piece { some(first.time) } else { none }
  }

  stopwatch = Stopwatch {
    marks: Map.of_pairs([(stretch_of(first.piece, total), first)]),
    trusted_from: first.time,
  }

  Rhythm {
    total,
    given_lap,
    first_turn: first.turn,
    earliest: first,
    latest: first,
    previous: first,
    stopwatch,
    heard: proof_only([first]),
  }
}

fn stretch_of(piece: Piece, total: Piece) -> Int { (piece - 1) / total.ceil_div(stretches) }

// The lap that the log shows, or none until the edition has been seen to go round.
pub fn Rhythm.learned_lap(self) -> Lap? { @stopwatch.lap }

pub fn Rhythm.has_gone_round(self) -> Bool { @learned_lap() is not none }

// The lap that the edition goes by. A given one holds from the first piece, so having a lap doesn't
// show that there has been a repeat.
pub fn Rhythm.lap(self) -> Lap? { @given_lap else @learned_lap() }

pub fn Rhythm.pace(self) -> Pace? { @pace_if_lap_is(@lap()) }

// The current pass sets the pace once it has covered half as many pieces as the earlier one did, or
// at once if that was really two.
fn Rhythm.pace_if_lap_is(self, lap: Lap?) -> Pace? {
  pieces = Piece.of(@latest.piece - @earliest.piece) else return @earlier_pace
  if @earlier_pace is some(earlier)
      and pieces < earlier.pieces / 2
      and not earlier.joins_passes(lap) {
    return earlier
  }

  Pace { pieces, time: @latest.time - @earliest.time, longest_silence: @longest_silence }
}

// Pieces come here in the order that they arrived, since late lines have been put in their places.
// `has_repeats` says whether any of the edition's pieces has arrived twice.
pub fn Rhythm.hear(edit self, seen: Sighting, has_repeats: Bool) {
  claim @total == old @total and @given_lap == old @given_lap
  claim @heard == old @heard + [seen]
  claim if not has_repeats { @learned_lap() == (old self).learned_lap() }
  claim @previous == seen
    and (@latest == seen or (@latest == old @latest and not (old self).is_next(seen)))

  // A line that's up to 10 s late neither moves the countdowns nor loses what has been timed.
  claim if 0s < old @latest.time - seen.time <= 10s {
    identical(self, Rhythm { ..old self, previous: seen, heard: @heard })
  }

  // A lap is never made up. It's the time between two real sightings of one piece.
  spec last_time = (old self).timed_at(seen.piece)
  claim @learned_lap() == (old self).learned_lap()
    or (last_time is some(time) and @learned_lap() is some(lap) and lap == seen.time - time)
  claim every piece: Piece {
    if @timed_at(piece) is some(time) {
      (old self).timed_at(piece) == time or (piece == seen.piece and time == seen.time)
    }
  }

  // The sender can't have gone round in less time than this one edition takes.
  claim if @learned_lap() != (old self).learned_lap() {
    @learned_lap() is some(lap)
      and @pace_if_lap_is((old self).lap()) is some(pace)
      and fits(@total, pace, lap)
  }

  // A second piece gives the first pace, and then a timed piece's return gives the first lap.
  claim if (old self).is_next(seen) and not (old self).has_gone_round() {
    if (old self).pace() is none {
      if seen.piece > old @latest.piece {
        @pace() is some(pace)
          and pace.pieces == seen.piece - old @latest.piece
          and pace.time == seen.time - old @latest.time
      }
    } else if has_repeats and last_time is some(time) and Lap.of(seen.time - time) is some(gap) {
      @pace_if_lap_is(@given_lap) is some(pace) and @has_gone_round() == fits(@total, pace, gap)
    }
  }

  // Some senders say each piece twice.
  is_echo = seen.piece == @previous.piece and seen.turn == @previous.turn + 1
  @previous = seen
  @heard = proof_only(@heard + [seen])

  if seen.time < @latest.time { return @hear_backdated(seen) }
  if is_echo or @is_straggler(seen) { return }

  silence = seen.time - @latest.time
  if seen.piece > @latest.piece and not hides_lap(silence, @lap()) {
    @longest_silence = max(@longest_silence, silence)
  } else {
    pace = @pace() else @first_guess(seen)
    (@earlier_pace, @earliest, @longest_silence) = (pace, seen, 0s)
  }

  @latest = seen

  stretch = stretch_of(seen.piece, @total)
  earlier = @stopwatch.marks.get(stretch) else seen
  if earlier.piece != seen.piece { return }

  // A lone piece may be a heartbeat, which is sent far more often than the loop goes round.
  if has_repeats and @pace() is some(pace) {
    @stopwatch.measure(earlier.time, seen.time, @total, pace)
  }

  @stopwatch.marks[stretch] = seen
}

// A short given lap can part every piece from the next, but no repeat is believed without a pace.
// So until there's a better one, the step to `seen` serves, though it may join two passes.
fn Rhythm.first_guess(self, seen: Sighting) -> Pace? {
  if @has_gone_round() { return none }
  pieces = try Piece.of(seen.piece - @latest.piece)
  silence = seen.time - @latest.time
  Pace { pieces, time: silence, longest_silence: silence }
}

// Only two kinds of line are still dated before the latest piece when they get here: one that
// follows a setting back of the log's clock, and a late one that so many others overtook that they
// were settled without it.
fn Rhythm.hear_backdated(edit self, seen: Sighting) {
  // A late line is set aside, and so is any from a clock that has all but caught up again.
  if seen.time >= @latest.time - max_lateness { return }

  // No earlier time can be compared with a later one, but the lap is still good.
  (@earliest, @latest, @longest_silence) = (seen, seen, 0s)
  @stopwatch = Stopwatch { lap: @stopwatch.lap, trusted_from: seen.time }
}

// Whether this is a copy, or a piece that the link delivered out of turn, since the sender can't
// have come round to it so soon. Unlike a late line, it's dated after the pieces that overtook it.
fn Rhythm.is_straggler(self, seen: Sighting) -> Bool {
  if seen.piece > @latest.piece { return false }
  elapsed = seen.time - @latest.time
  if elapsed <= jitter { return true }

  // Only a given lap rules the pace out here, and not a learned one.
  pace = @pace() else return false
  if pace.joins_passes(@given_lap) { return false }

  // The margin is wide because the pace may be a poor guess.
  way_round = pace.time_for(@total - (@latest.piece - seen.piece)) else return false
  elapsed < min(way_round / 4, max_lateness)
}
