// Puts the editions' rhythms together, to say when each will next go by.
import ./arrival { Edition }
import ./rhythm { Lap, Pace, Rhythm, fits }
import ./timetable { Timetable }
import ./timing { Timing }
import ./watch { Watch }

// An edition that has been silent for this many laps has probably left the loop.
const laps_to_wait = 3

// How far the log's times may be ahead of this computer's clock.
const max_clock_lead = 2s

// Why there's no countdown.
pub type Doubt =
  | no_repeat  // the loop hasn't been seen to go round
  | too_long   // the edition doesn't fit in the lap
  | no_pace
  | replaced
  | off_air
  | future_dated
  | cut_short
  | not_heard
  | other_total  // it hasn't been heard, but its file and tag have

pub type Outlook = expected(Timetable) | unknown(Doubt)

// `lap` and `pace` are the whole loop's. They stand in for those that an edition hasn't shown yet.
pub type Forecast {
  pub readonly watch: read Watch,
  pub readonly now: Moment,
  pub readonly lap: Lap? = none,
  pub readonly pace: Pace? = none,
  // The lap was learned or given, but nothing at all has been heard for several laps.
  pub readonly is_link_silent: Bool = false,
}
  claim @watch.timing.is_up_to_date
  claim if @lap is not none { @watch.has_seen_repeat() }
  claim if @lap is some(lap) and @watch.timing.given_lap is some(given) { lap == given }

// Whether an edition is still being sent, going by this lap.
pub spec fn is_live(watch: Watch, edition: Edition, rhythm: Rhythm, lap: Lap, now: Moment) -> Bool {
  not watch.is_replaced(edition, rhythm) and -2s <= now - rhythm.latest.time <= lap * 3
}

// Whether the edition at `index` has been seen to go round, and is still being sent.
pub spec fn is_looping(watch: Watch, index: Int, now: Moment) -> Bool {
  watch.timing.is_up_to_date
    and watch.transfers.entry_list().get(index) is some(entry)
    and watch.timing.rhythm(index).learned_lap() is some(lap)
    and is_live(watch, entry.key, watch.timing.rhythm(index), watch.timing.given_lap else lap, now)
}

pub fn Forecast.new(watch: Watch, now: Moment) -> Forecast {
  require watch.timing.is_up_to_date
  claim identical(result.watch, watch)
  claim result.now == now

  // The loop is known as soon as any edition is looping, and has such an edition's lap and pace.
  claim every index in 0..watch.transfers.size {
    if is_looping(watch, index, now) { result.lap is not none }
  }

  claim if result.pace is not none or (result.lap is not none and watch.timing.given_lap is none) {
    any index in 0..watch.transfers.size {
      rhythm = watch.timing.rhythm(index)
      is_looping(watch, index, now)
        and result.lap == (watch.timing.given_lap else rhythm.learned_lap())
        and result.pace == rhythm.pace()
    }
  }

  claim if watch.timing.given_lap is some(given) {
    result.is_link_silent == (watch.timing.last_heard() is some(time) and now - time > given * 3)
  }

  is_link_silent = is_silent(watch.timing, now)
  if loop_setter(watch, now) is some(index) {
    rhythm = watch.timing.rhythm(index)
    return Forecast { watch, now, lap: rhythm.lap(), pace: rhythm.pace(), is_link_silent }
  }

  // A learned lap is given up with the editions that showed it, but a given one outlasts them.
  is_going_on = not is_link_silent and has_any_gone_round(watch.timing)
  Forecast {
    watch,
    now,
    lap: if is_going_on { watch.timing.given_lap } else { none },
    is_link_silent,
  }
}

// The loop is timed by its largest looping edition, which is the least likely to be lost whole, or
// to be sent more than once in a lap. If those tie, it's the one that arrived first.
fn loop_setter(watch: Watch, now: Moment) -> Size? {
  require watch.timing.is_up_to_date
  claim if result is some(index) {
    is_looping(watch, index, now)
  } else {
    every index in 0..watch.transfers.size { not is_looping(watch, index, now) }
  }

  var best: Size? = none, best_rank = (0, 0)
  for index in 0..watch.transfers.size {
    invariant if best is some(chosen) {
      is_looping(watch, chosen, now)
    } else {
      best_rank == (0, 0) and every earlier in 0..index { not is_looping(watch, earlier, now) }
    }

    rhythm = watch.timing.rhythm(index)
    rank = (rhythm.total, -rhythm.first_turn)
    if rank <= best_rank or not rhythm.has_gone_round() { continue }
    if doubt_about(watch, watch.transfers.key_at(index), rhythm, rhythm.lap(), now) is none {
      (best, best_rank) = (index, rank)
    }
  }

  best
}

fn is_silent(timing: Timing, now: Moment) -> Bool {
  require timing.is_up_to_date

  timing.last_heard() is some(time)
    and last_lap(timing) is some(lap)
    and now - time > lap * laps_to_wait
}

// The lap of the edition that was heard last, of those that have one. The loop may once have been
// longer, so no other will do for judging a silence.
fn last_lap(timing: Timing) -> Lap? {
  require timing.is_up_to_date
  claim if timing.given_lap is some(given) {
    result == if timing.size() > 0 { some(given) } else { none }
  }

  var last: Lap? = none, its_turn = -1
  for index in 0..timing.size() {
    invariant if timing.given_lap is some(given) {
      if index > 0 { last == given } else { last is none and its_turn < 0 }
    }

    rhythm = timing.rhythm(index)
    if rhythm.previous.turn > its_turn and rhythm.lap() is some(lap) {
      (last, its_turn) = (lap, rhythm.previous.turn)
    }
  }

  last
}

fn has_any_gone_round(timing: Timing) -> Bool {
  require timing.is_up_to_date

  for index in 0..timing.size() {
    if timing.rhythm(index).has_gone_round() { return true }
  }

  false
}

fn doubt_about(watch: Watch, edition: Edition, rhythm: Rhythm, lap: Lap?, now: Moment) -> Doubt? {
  silence = now - rhythm.latest.time
  if watch.is_replaced(edition, rhythm) { return :replaced }
  if silence < -max_clock_lead { return :future_dated }
  if lap is some(known) and silence > known * laps_to_wait { return :off_air }
  none
}

pub spec fn Forecast.is_waiting_for_repeat(self) -> Bool { @lap is none and not @is_link_silent }

// The pace and the lap that an edition's countdowns go by, or none if it shouldn't have any.
pub spec fn Forecast.timing(self, index: Int) -> (Pace, Lap)? {
  entry = try @watch.transfers.entry_list().get(index)
  rhythm = @watch.timing.rhythm(index)
  own_lap = try (rhythm.learned_lap() else @lap)
  lap = @watch.timing.given_lap else min(own_lap, @lap else own_lap)
  pace = if rhythm.pace() is some(own) and not own.joins_passes(lap) { own } else { try @pace }

  is_due = is_live(@watch, entry.key, rhythm, lap, @now) and fits(entry.key.total, pace, lap)
  if is_due and @watch.believes(entry.key) { (pace, lap) } else { none }
}

// `index` is a position in the watch's transfers.
pub fn Forecast.outlook(self, index: Size) -> Outlook {
  require index < @watch.transfers.size
  claim if result is :expected(_) { @watch.has_seen_repeat() }

  // The operator is told to wait for a repeat only while the loop's line says so too.
  claim if result is :unknown(:no_repeat) { @is_waiting_for_repeat() }

  // However long the log's laps seem, no piece is said to be more than one given lap away.
  claim if result is :expected(timetable) and @watch.timing.given_lap is some(given) {
    lead = max(@watch.timing.rhythm(index).latest.time - @now, 0s)
    every piece in 1..=timetable.total { timetable.wait_for(piece) <= given + lead }
  }

  // Every live edition that fits the lap has a countdown, which runs from its own latest piece.
  claim (result is :expected(_)) == (@timing(index) is not none)
  claim if result is :expected(timetable) and @timing(index) is some((pace, lap)) {
    total = @watch.transfers.key_at(index).total
    timetable == Timetable.of(total, pace, lap, @watch.timing.rhythm(index).latest, @now)
  }

  edition = @watch.transfers.key_at(index)
  transfer = @watch.transfers.value_at(index)
  if @watch.is_cut_short(edition, transfer) { return :unknown(:cut_short) }

  rhythm = @watch.timing.rhythm(index)
  known_lap = shorter(rhythm.lap(), @lap)
  if doubt_about(@watch, edition, rhythm, known_lap, @now) is some(doubt) { return :unknown(doubt) }

  // Even a given lap has to wait for a repeat, of this edition or another.
  has_repeated = rhythm.has_gone_round() or @lap is not none
  if not has_repeated {
    return :unknown(if @is_link_silent { :off_air } else { :no_repeat })
  }

  lap = known_lap else never
  heard_pace = rhythm.pace()
  own_pace = if heard_pace?.joins_passes(lap) == true { none } else { heard_pace }
  pace = own_pace else @pace else return :unknown(:no_pace)
  timetable = Timetable.of(edition.total, pace, lap, rhythm.latest, @now)
  :expected(timetable else return :unknown(:too_long))
}

// Like `outlook`, but for any edition, since a listed one may not have been heard.
pub fn Forecast.outlook_of(self, edition: Edition) -> Outlook {
  claim if @watch.transfers.position(edition) is some(index) {
    result == @outlook(index)
  } else {
    result is :unknown(:not_heard | :other_total)
  }

  if @watch.transfers.position(edition) is some(index) { return @outlook(index) }
  :unknown(if @watch.has_heard_tag(edition.file, edition.tag) { :other_total } else { :not_heard })
}

// Returns none if the edition at `index` has no holes or no countdown.
pub fn Forecast.until_complete(self, index: Size) -> Duration? {
  require index < @watch.transfers.size

  :expected(timetable) = @outlook(index) else return none
  timetable.until_complete(@watch.transfers.value_at(index).holes)
}

// Whether `wait` is the countdown for the last of this edition's missing pieces.
pub spec fn Forecast.completes_in(self, edition: Edition, wait: Duration) -> Bool {
  @timetable_of(edition) is some(timetable)
    and @watch.transfers.get(edition) is some(transfer)
    and timetable.is_longest_wait(transfer.holes, wait)
}

// Whether this edition has countdowns, and no missing piece's is over `limit`.
pub spec fn Forecast.completes_within(self, edition: Edition, limit: Duration) -> Bool {
  @timetable_of(edition) is some(timetable)
    and @watch.transfers.get(edition) is some(transfer)
    and every piece: Int {
      if transfer.holes.lacks(piece) { timetable.wait_for(piece) <= limit }
    }
}

spec fn Forecast.timetable_of(self, edition: Edition) -> Timetable? {
  index = try @watch.transfers.position(edition)
  if @outlook(index) is :expected(timetable) { timetable } else { none }
}

// Losses can only make a lap look too long, so the shorter of two is the better guess.
fn shorter(a: Lap?, b: Lap?) -> Lap? {
  if a is some(first) and b is some(second) { min(first, second) } else { a else b }
}

// `wait` is the time until an edition's first piece, or none if it's being sent now.
pub data Turn { index: Size, wait: Duration? }

// Returns the editions that are in the loop, in the order that they'll next be sent.
pub fn Forecast.order(self) -> List<Turn> {
  claim if not result.is_empty() { @watch.has_seen_repeat() }
  claim every index in 0..@watch.transfers.size {
    if @timing(index) is not none {
      any turn in result { turn.index == index }
    }
  }

  claim every turn in result {
    turn.index < @watch.transfers.size
      and @outlook(turn.index) is :expected(timetable)
      and turn.wait == if timetable.is_on_air() { none } else { some(timetable.wait_for(1)) }
  }

  claim every i in 1..result.size {
    if result[i - 1].wait is some(earlier) { result[i].wait is some(later) and earlier <= later }
  }

  var turns = List<Turn>()
  for index in 0..@watch.transfers.size {
    invariant every earlier in 0..index {
      if @timing(earlier) is not none {
        any turn in turns { turn.index == earlier }
      }
    }

    // This keeps the proof of each turn's wait short.
    invariant every turn in turns {
      turn.index < index
        and @outlook(turn.index) is :expected(timetable)
        and turn.wait == if timetable.is_on_air() { none } else { some(timetable.wait_for(1)) }
    }

    if @outlook(index) is :expected(timetable) {
      turns.push(Turn {
        index,
        wait: if timetable.is_on_air() { none } else { timetable.until_piece(1) },
      })
    }
  }

  turns.sort_by(turn => (turn.wait is not none, turn.wait else 0s))
  turns
}
