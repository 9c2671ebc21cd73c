// Follows a log that another program is writing, as `tail -F` does, from its first line.
import file_details
import io
import system

// This much of what was read last is compared with the file after each read. The size alone
// wouldn't show that a log had been emptied and had then grown past the same point.
const tail_bytes = 256

// How far one file has been read. `tail` is the bytes just before `at`, and `unfinished` is those
// since the last newline.
pub type Place {
  at: Int = 0,
  tail: List<u8> = [],
  pub readonly unfinished: List<u8> = [],
  line_count: Size = 0,
}
  claim not @unfinished.has('\n')

pub fn Place.new() -> Place { Place {} }

// A file that has had the log's name. They're numbered from 0, in the order that they had it.
type Log { number: Size, file: io.File, place: Place = Place {}, has_sound_line: Bool = false }

// `logs` are those that the receiver may be writing, oldest first. `closed` has those that were let
// go, as they last were.
pub type Follower {
  logs: List<Log>,
  closed: List<system.Stat> = [],
  // Nothing was at the log's name at the last look.
  pub readonly is_log_away: Bool = false,
}

pub fn Follower.new() -> Follower { Follower { logs: [] } }

// Reads the next chunk, and passes each line that it finishes to `handle`, after its log's number
// and its own. That says whether the line is sound. Returns false if there was nothing more to
// read.
pub fn Follower.read_chunk(edit self, path: Path, handle: fn(Size, Size, [u8]) -> Bool) -> Bool {
  // A new log that can't be opened doesn't stop the old ones from being read.
  @open_if_new(path) catch e {
    if @advance(handle) { return true }
    fail e
  }

  @advance(handle)
}

fn Follower.advance(edit self, handle: fn(Size, Size, [u8]) -> Bool) -> Bool {
  // Only a sound line shows that the receiver has moved on, since a rotator may write the others.
  // Each old log is read once more after that, so that its last lines can't slip in between.
  replaced = @logs.find_last_where(log => log.has_sound_line) else 0
  for _ in 0..replaced {
    if @logs[0].advance(handle) { return true }
    @close(0)
  }

  for edit log in @logs {
    if log.advance(handle) { return true }
  }

  false
}

fn Log.advance(edit self, handle: fn(Size, Size, [u8]) -> Bool) -> Bool {
  @place.advance(@file, (line_number, line) => {
    if handle(@number, line_number, line) { @has_sound_line = true }
  })
}

pub fn Follower.open_if_new(edit self, path: Path) {
  found = io.stat(path)
  @is_log_away = found is none
  if found is some(stat) {
    if stat.kind is not :file { fail io.error(path, :not_file) }
    if @is_reading(stat) { return }
  } else if not @logs.is_empty() {
    return
  }

  @logs.push(Log { number: @logs.size + @closed.size, file: io.open(path) })

  // An idle link's logs would pile up, so after two rotations those that were deleted unused are
  // let go. The oldest is kept, since that's where the receiver was last known to be.
  for index in reverse 1..@logs.size - 2 {
    if @logs[index].was_deleted_unused() { @close(index) }
  }
}

fn Log.was_deleted_unused(self) -> Bool {
  found = file_details.metadata_of(@file)
  found.links == 0 and found.size == @place.at and not @has_sound_line
}

fn Follower.close(edit self, index: Size) {
  @closed.push(@logs[index].file.stat())
  _ = @logs.remove(index)
}

// Whether this file is the log or once was, whatever it's called by now. A closed file has to match
// in size and time too, since a new file may be given its identity once it's deleted.
pub fn Follower.has_followed(self, stat: system.Stat) -> Bool {
  @is_reading(stat) or @closed.has(stat)
}

fn Follower.is_reading(self, stat: system.Stat) -> Bool {
  for log in @logs {
    if stat.is_same_file(log.file.stat()) { return true }
  }

  false
}

pub fn Place.advance(edit self, file: io.File, handle: fn(Size, [u8])) -> Bool {
  var chunk = List<u8>()
  has_more = file.read_more(@at, edit chunk)

  // This comes after the read, or the log could be emptied between the two, and the start of one
  // line would be joined to the end of another.
  if file.read_exact(@at - @tail.size, @tail.size) != @tail {
    self = Place {}
    return true
  }

  if not has_more { return false }
  @at += chunk.size
  @tail = copy (@tail + chunk.last_items(tail_bytes)).last_items(tail_bytes)

  // If a receiver keeps its offset when the log is emptied, the file has zeros up to there.
  if @line_count == 0 and @unfinished.is_empty() {
    chunk.remove_range(0, chunk.find_where(byte => byte != 0) else chunk.size)
  }

  if finish_lines(edit @unfinished, chunk) is some(lines) {
    for line in lines.split('\n') {
      @line_count += 1
      handle(@line_count, line.strip_suffix("\r") else line)
    }
  }

  true
}

// Returns the lines that `chunk` finishes, without the last newline. What follows that is held
// back, since "17/24" may be going to say "17/240".
fn finish_lines(edit unfinished: List<u8>, chunk: [u8]) -> List<u8>? {
  proved require not unfinished.has('\n')

  // Wherever the chunks are cut, every line comes out whole, once its newline has come.
  claim (old unfinished + chunk).parts('\n')
    == if result is some(lines) { lines.parts('\n') + [unfinished] } else { [unfinished] }

  end = chunk.find_last('\n') else {
    unfinished.extend(chunk)
    return none
  }

  lines = unfinished + chunk[..end]
  unfinished = chunk[end + 1..]
  proof parts_join(lines, '\n', unfinished)
  lines
}
