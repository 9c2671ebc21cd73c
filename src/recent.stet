// Puts the log's lines in the order that their pieces arrived, which isn't always the order that
// they were written in. A line is kept here until it's *settled*, which is when no late line can
// come before it any more.
import ./arrival { Piece }
import ./rhythm { Sighting, max_lateness }

// Only this many lines are kept unsettled, to bound the memory.
const max_unsettled = 100_000

// `index` stands for the line's edition. `era` counts the times that the log's clock had been set
// back, since times can only be compared within one era.
pub data Line { index: Size, piece: Piece, time: Moment, era: Size }

pub type Recent {
  pub readonly lines: List<Line> = [],
  // The time on the log's last line that wasn't late.
  pub readonly last_heard: Moment? = none,
  era: Size = 0,
  // How many lines have been settled and dropped.
  dropped: Size = 0,
}

pub fn Recent.new() -> Recent { Recent {} }

pub fn Recent.add(edit self, index: Size, piece: Piece, time: Moment) {
  lateness = (@last_heard else time) - time
  if lateness > max_lateness { @era += 1 }
  if not (0s < lateness <= max_lateness) { @last_heard = time }
  @lines.push(Line { index, piece, time, era: @era })
}

// Sorts the lines, and returns how many of the first ones are now settled.
pub fn Recent.put_in_order(edit self) -> Size {
  @lines.sort_by(line => (line.era, line.time))
  newest = @lines.last() else return 0
  past =
    @lines.partition_point(line => line.era < newest.era or line.time < newest.time - max_lateness)
  max(past, @lines.size - max_unsettled)
}

pub fn Recent.sighting_at(self, at: Size) -> Sighting {
  require at < @lines.size

  Sighting { piece: @lines[at].piece, time: @lines[at].time, turn: @dropped + at + 1 }
}

pub fn Recent.drop_first(edit self, count: Size) {
  require count <= @lines.size

  @lines.remove_range(0, count)
  @dropped += count
}
