// Tells a line that was already read in another copy of its log from a piece that came again.
//
// A copy may be shorter than its original, and either may still grow, so they aren't compared as
// files. Logs that begin with the same sound line are taken to be copies of one.
import ./arrival { Arrival }
import ./open_log { LogId }

// How many sound lines one log has had, and the first of them.
data Trail { first: Arrival, count: Size = 0 }

// How many sound lines the longest copy has had, and the latest time in any copy.
data Reach { time: Moment, count: Size = 0 }

pub type Copies { trails: Map<LogId, Trail>, reach_by_first_line: Map<Arrival, Reach> }

pub fn Copies.new() -> Copies { Copies { trails: Map(), reach_by_first_line: Map() } }

// This log is being read from its start, as after a rotation.
pub fn Copies.restart(edit self, log: LogId) { _ = @trails.swap_remove(log) }

// Notes a log's next sound line, and returns true if some copy had already got that far.
pub fn Copies.note(edit self, log: LogId, line: Arrival) -> Bool {
  edit trail = @trails.get_or_insert_by(log, () => Trail { first: line })
  edit reach = @reach_by_first_line.get_or_insert(trail.first, Reach { time: line.time })
  trail.count += 1

  // The time shows if a log has gone its own way, as when one is restored and then written to.
  is_copy = trail.count <= reach.count and line.time <= reach.time
  reach = Reach { time: max(reach.time, line.time), count: max(reach.count, trail.count) }
  is_copy
}
