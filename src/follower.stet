// Follows a log that another program is writing, as `tail -F` does, from its first line.
import io
import system
import ./open_log { LogId, OpenLog }

// `logs` are those that the receiver may be writing, oldest first. `closed` has those that were let
// go, as they last were.
pub type Follower {
  logs: List<OpenLog>,
  closed: List<system.Stat> = [],
  opened_count: Size = 0,
  // Nothing was at the log's name at the last look.
  pub readonly is_log_away: Bool = false,
}

pub fn Follower.new() -> Follower { Follower { logs: [] } }

// Like `OpenLog.read_chunk`, for the oldest log that has anything new.
pub fn Follower.read_chunk(edit self, path: Path, handle: fn(LogId, Size, [u8]) -> Bool) -> Bool {
  // A new log that can't be opened doesn't stop the old ones from being read.
  @open_if_new(path) catch e {
    if @advance(handle) { return true }
    fail e
  }

  @advance(handle)
}

fn Follower.advance(edit self, handle: fn(LogId, Size, [u8]) -> Bool) -> Bool {
  // Only a sound line shows that the receiver has moved on, since a rotator may write the others.
  // Each old log is read once more after that, so that its last lines can't slip in between.
  replaced = @logs.find_last_where(log => log.has_sound_line) else 0
  for _ in 0..replaced {
    if @logs[0].read_chunk(handle) { return true }
    @close(0)
  }

  for edit log in @logs {
    if log.read_chunk(handle) { return true }
  }

  false
}

pub fn Follower.open_if_new(edit self, path: Path) {
  found = io.stat(path)
  @is_log_away = found is none
  if found is some(stat) {
    if stat.kind is not :file { fail io.error(path, :not_file) }
    if open_log.has_file(@logs, stat) { return }
  } else if not @logs.is_empty() {
    return
  }

  @logs.push(OpenLog.new(:live(@opened_count), io.open(path)))
  @opened_count += 1

  // An idle link's logs would pile up, so after two rotations those that were deleted unused are
  // let go. The oldest is kept, since that's where the receiver was last known to be.
  for index in reverse 1..@logs.size - 2 {
    if @logs[index].was_deleted_unused() { @close(index) }
  }
}

fn Follower.close(edit self, index: Size) {
  @closed.push(@logs[index].file.stat())
  _ = @logs.remove(index)
}

// Whether this file is the log or once was, whatever it's called by now. A closed file has to match
// in size and time too, since a new file may be given its identity once it's deleted.
pub fn Follower.has_followed(self, stat: system.Stat) -> Bool {
  open_log.has_file(@logs, stat) or @closed.has(stat)
}
