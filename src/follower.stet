// Follows a log that another program is writing, as `tail -F` does, from its first line.
import io
import system

// This much of what was read last is compared with the file after each read. The size alone
// wouldn't show that a log had been emptied and had then grown past the same point.
const tail_bytes = 256

// How far one file has been read. `tail` is the bytes just before `at`, and `unfinished` is those
// since the last newline.
pub type Place {
  at: Int = 0,
  tail: List<u8> = [],
  pub readonly unfinished: List<u8> = [],
  line_count: Size = 0,
}
  claim not @unfinished.has('\n')

pub fn Place.new() -> Place { Place {} }

// The first of `files` is being read. The others have had the log's name since, and are held open
// in case they're moved aside too. `closed` has those that were let go, as they last were.
pub type Follower { files: List<io.File>, place: Place, closed: List<system.Stat> = [] }

pub fn Follower.new() -> Follower { Follower { files: [], place: Place {} } }

// Reads the next chunk of the log, and passes each line that it finishes to `handle`, with its
// number. Returns false if there was nothing more to read.
pub fn Follower.read_chunk(edit self, path: Path, handle: fn(Size, [u8])) -> Bool {
  @open_if_new(path)

  // A receiver goes on writing to its old log until it has begun the new one. This comes before the
  // read, so that the old log's last lines can't slip in between the two.
  var is_replaced = false
  for file in @files[1..] {
    if file.size() > 0 { is_replaced = true }
  }

  if @place.advance(@files[0], handle) { return true }
  if not is_replaced { return false }

  @close(0)
  @place = Place {}
  true
}

pub fn Follower.open_if_new(edit self, path: Path) {
  if io.stat(path) is some(stat) {
    if stat.kind is not :file { fail io.error(path, :not_file) }
    if @is_reading(stat) { return }
  } else if not @files.is_empty() {
    return
  }

  @files.push(io.open(path))

  // An idle link's logs would pile up, so one that's still empty after two rotations is let go.
  stale = @files.size - 3
  if stale > 0 and @files[stale].size() == 0 { @close(stale) }
}

fn Follower.close(edit self, index: Size) {
  @closed.push(@files[index].stat())
  _ = @files.remove(index)
}

// Whether this file is the log or once was, whatever it's called by now. A closed file has to match
// in size and time too, since a new file may be given its identity once it's deleted.
pub fn Follower.has_followed(self, stat: system.Stat) -> Bool {
  @is_reading(stat) or @closed.has(stat)
}

fn Follower.is_reading(self, stat: system.Stat) -> Bool {
  for file in @files {
    if stat.is_same_file(file.stat()) { return true }
  }

  false
}

pub fn Place.advance(edit self, file: io.File, handle: fn(Size, [u8])) -> Bool {
  var chunk = List<u8>()
  has_more = file.read_more(@at, edit chunk)

  // This comes after the read, or the log could be emptied between the two, and the start of one
  // line would be joined to the end of another.
  if file.read_exact(@at - @tail.size, @tail.size) != @tail {
    self = Place {}
    return true
  }

  if not has_more { return false }
  @at += chunk.size
  @tail = copy (@tail + chunk.last_items(tail_bytes)).last_items(tail_bytes)

  // If a receiver keeps its offset when the log is emptied, the file has zeros up to there.
  if @line_count == 0 and @unfinished.is_empty() {
    chunk.remove_range(0, chunk.find_where(byte => byte != 0) else chunk.size)
  }

  if finish_lines(edit @unfinished, chunk) is some(lines) {
    for line in lines.split('\n') {
      @line_count += 1
      handle(@line_count, line.strip_suffix("\r") else line)
    }
  }

  true
}

// Returns the lines that `chunk` finishes, without the last newline. What follows that is held
// back, since "17/24" may be going to say "17/240".
fn finish_lines(edit unfinished: List<u8>, chunk: [u8]) -> List<u8>? {
  proved require not unfinished.has('\n')

  // Wherever the chunks are cut, every line comes out whole, once its newline has come.
  claim (old unfinished + chunk).parts('\n')
    == if result is some(lines) { lines.parts('\n') + [unfinished] } else { [unfinished] }

  end = chunk.find_last('\n') else {
    unfinished.extend(chunk)
    return none
  }

  lines = unfinished + chunk[..end]
  unfinished = chunk[end + 1..]
  proof parts_join(lines, '\n', unfinished)
  lines
}
