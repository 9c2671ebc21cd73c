// Puts the log's lines in the order that their pieces arrived, which isn't always the order that
// they were written in. A line is kept here until it's *settled*, which is when no late line can
// come before it any more.
import ./arrival { Piece }
import ./rhythm { Sighting, max_lateness }

// Only this many lines are kept unsettled, to bound the memory.
const max_unsettled = 100_000

// `index` stands for the line's edition.
pub data Line { index: Size, piece: Piece, time: Moment }

// `era` counts the times that the log's clock had been set back. Times only compare within an era.
pub data Entry { line: Line, era: Size }

pub spec fn has_line(entries: [Entry], line: Line) -> Bool {
  any entry in entries { entry.line == line }
}

pub type Recent {
  pub readonly entries: List<Entry> = [],
  // The time on the log's last line that wasn't late.
  pub readonly last_heard: Moment? = none,
  era: Size = 0,
  // How many lines have been settled and dropped.
  dropped: Size = 0,
}

pub fn Recent.new() -> Recent { Recent {} }

pub fn Recent.add(edit self, line: Line) {
  lateness = (@last_heard else line.time) - line.time
  if lateness > max_lateness { @era += 1 }
  if not (0s < lateness <= max_lateness) { @last_heard = line.time }
  @entries.push(Entry { line, era: @era })
}

// Sorts the lines, and returns how many of the first ones are now settled.
pub fn Recent.put_in_order(edit self) -> Size {
  claim result <= @entries.size and is_permutation(@entries, old @entries)
  claim every line: Line { has_line(@entries, line) == has_line(old @entries, line) }

  @entries.sort_by(entry => (entry.era, entry.line.time))
  newest = @entries.last() else return 0
  past = @entries.partition_point(entry => {
    entry.era < newest.era or entry.line.time < newest.line.time - max_lateness
  })

  max(past, @entries.size - max_unsettled)
}

pub fn Recent.sighting_at(self, at: Size) -> Sighting {
  require at < @entries.size

  line = @entries[at].line
  Sighting { piece: line.piece, time: line.time, turn: @dropped + at + 1 }
}

pub fn Recent.drop_first(edit self, count: Size) {
  require count <= @entries.size
  claim every line: Line {
    has_line(old @entries, line)
      == (has_line((old @entries)[..count], line) or has_line(@entries, line))
  }

  @entries.remove_range(0, count)
  @dropped += count
}
