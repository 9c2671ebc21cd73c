// One log's file, which is read on from where it was left, whatever it's called by now.
import file_details
import io
import system

// This much of what was read last is compared with the file after each read. The size alone
// wouldn't show that a log had been emptied and had then grown past the same point.
const tail_bytes = 256

// How far one file has been read. `tail` is the bytes just before `at`, and `unfinished` is those
// since the last newline.
type Place { at: Int = 0, tail: List<u8> = [], unfinished: List<u8> = [], line_count: Size = 0 }
  claim not @unfinished.has('\n')

// An older log goes by its position among those that were named. The files that have had the live
// log's name are numbered from 0, in the order that they had it.
pub type LogId = older(Size) | live(Size)

pub type OpenLog {
  id: LogId,
  pub readonly file: io.File,
  place: Place = Place {},
  pub readonly has_sound_line: Bool = false,
}

pub fn OpenLog.new(id: LogId, take file: io.File) -> OpenLog { OpenLog { id, file } }

// Reads the next chunk, and passes each line that it finishes to `handle`, after the log's id and
// the line's number. That says whether the line is sound. Returns false if there was nothing more
// to read.
pub fn OpenLog.read_chunk(edit self, handle: fn(LogId, Size, [u8]) -> Bool) -> Bool {
  @place.advance(@file, (line_number, line) => {
    if handle(@id, line_number, line) { @has_sound_line = true }
  })
}

// What has been read since the last newline.
pub fn OpenLog.unfinished_line(self) -> [u8] { @place.unfinished }

pub fn OpenLog.start_over(edit self) { (@place, @has_sound_line) = (Place {}, false) }

pub fn OpenLog.was_deleted_unused(self) -> Bool {
  found = file_details.metadata_of(@file)
  found.links == 0 and found.size == @place.at and not @has_sound_line
}

// Whether one of these logs is that file.
pub fn has_file(logs: [OpenLog], stat: system.Stat) -> Bool {
  for log in logs {
    if stat.is_same_file(log.file.stat()) { return true }
  }

  false
}

fn Place.advance(edit self, file: io.File, handle: fn(Size, [u8])) -> Bool {
  var chunk = List<u8>()
  has_more = file.read_more(@at, edit chunk)

  // This comes after the read, or the log could be emptied between the two, and the start of one
  // line would be joined to the end of another.
  if file.read_exact(@at - @tail.size, @tail.size) != @tail {
    self = Place {}
    return true
  }

  if not has_more { return false }
  @at += chunk.size
  @tail = copy (@tail + chunk.last_items(tail_bytes)).last_items(tail_bytes)

  // If a receiver keeps its offset when the log is emptied, the file has zeros up to there.
  if @line_count == 0 and @unfinished.is_empty() {
    chunk.remove_range(0, chunk.find_where(byte => byte != 0) else chunk.size)
  }

  if finish_lines(edit @unfinished, chunk) is some(lines) {
    for line in lines.split('\n') {
      @line_count += 1
      handle(@line_count, line.strip_suffix("\r") else line)
    }
  }

  true
}

// Returns the lines that `chunk` finishes, without the last newline. What follows that is held
// back, since "17/24" may be going to say "17/240".
fn finish_lines(edit unfinished: List<u8>, chunk: [u8]) -> List<u8>? {
  proved require not unfinished.has('\n')

  // Wherever the chunks are cut, every line comes out whole, once its newline has come.
  claim (old unfinished + chunk).parts('\n')
    == if result is some(lines) { lines.parts('\n') + [unfinished] } else { [unfinished] }

  end = chunk.find_last('\n') else {
    unfinished.extend(chunk)
    return none
  }

  lines = unfinished + chunk[..end]
  unfinished = chunk[end + 1..]
  proof parts_join(lines, '\n', unfinished)
  lines
}
