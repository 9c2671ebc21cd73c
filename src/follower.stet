// Follows a log that another program is writing, as `tail -F` does, from its first line.
import io
import streams { LineReader }
import system

// This much of what was read last is compared with the file before each read. The size alone
// wouldn't show that a log had been emptied and had then grown past the same point.
const tail_bytes = 256

// `tail` is the bytes just before `at`.
type Place { at: Int = 0, tail: List<u8> = [], lines: LineReader }

fn Place.start() -> Place { Place { lines: LineReader.new(system.no_limit) } }

pub type Follower { file: io.File?, place: Place }

pub fn Follower.new() -> Follower { Follower { file: none, place: Place.start() } }

// Reads the next chunk of the log, and passes each line that it finishes to `handle`, with its
// number. Returns false if there was nothing more to read.
pub fn Follower.read_chunk(edit self, path: Path, handle: fn(Size, [u8])) -> Bool {
  // This comes before the read, so that a rotated log's last lines can't slip in between the two.
  named = io.stat(path)
  if named is some(stat) and stat.kind is not :file { fail io.error(path, :not_file) }

  if @file is some(file) {
    if @place.advance(file, handle) { return true }

    // A receiver goes on writing to its old log until it has begun the new one.
    is_replaced = named is some(stat) and stat.size > 0 and not stat.is_same_file(file.stat())
    if not is_replaced { return false }
  }

  @file = io.open(path)
  @place = Place.start()
  true
}

// Whether this is the file that's open, whatever that's called by now.
pub fn Follower.is_reading(self, stat: system.Stat) -> Bool {
  @file is some(file) and stat.is_same_file(file.stat())
}

fn Place.advance(edit self, file: io.File, handle: fn(Size, [u8])) -> Bool {
  if file.read_exact(@at - @tail.size, @tail.size) != @tail { self = Place.start() }

  var chunk = List<u8>()
  if not file.read_more(@at, edit chunk) { return false }
  @at += chunk.size
  @tail = copy (@tail + chunk.last_items(tail_bytes)).last_items(tail_bytes)

  // The reader holds back a line with no newline yet, since "17/24" may be going to say "17/240".
  while @lines.next_from_buffer(edit chunk, false) catch _ { panic("lines have no limit") } {
    handle(@lines.number, @lines.line())
  }

  true
}
