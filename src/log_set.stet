// All the logs that the operator named: the older ones, and then the live one.
import system
import ./follower { Follower }
import ./older
import ./open_log { LogId, OpenLog }

// A long log is read a few chunks at a time, so that keys are answered meanwhile.
const chunks_per_read = 16

pub type LogSet {
  pub readonly live_name: Path,
  // As they were given.
  pub readonly older_names: List<Path>,
  // Each file once, oldest first. They stay open, since the next rotation renames them, and the
  // receiver may not have left one yet.
  older_logs: List<OpenLog> = [],
  follower: Follower,
}

// Fails if one of the older logs can't be used.
pub fn LogSet.open(live_name: Path, older_names: [Path]) -> LogSet {
  var logs = LogSet { live_name, older_names, follower: Follower.new() }
  logs.hold_live_log()
  logs.older_logs = older.open_all(older_names, live_name)
  logs
}

// The live log may be rotated while it waits for the older ones to be read. If it can't be opened,
// that's reported when its turn comes.
pub fn LogSet.hold_live_log(edit self) {
  @follower.open_if_new(@live_name) catch _ {}
}

// Reads a few chunks, as `OpenLog.read_chunk` does. Each log is read to its end before the next,
// with the live one last, and this returns true if it reached the end of that.
pub fn LogSet.read_on(edit self, handle: fn(LogId, Size, [u8]) -> Bool) -> Bool {
  var turn = 0
  for _ in 0..chunks_per_read {
    while turn < @older_logs.size and not @older_logs[turn].read_chunk(handle) { turn += 1 }
    if turn == @older_logs.size and not @follower.read_chunk(@live_name, handle) { return true }
  }

  false
}

pub fn LogSet.has_older_logs(self) -> Bool { not @older_logs.is_empty() }

// Returns none for a log that has had the live one's name.
pub fn LogSet.older_name_of(self, log: LogId) -> Text? {
  match log {
    :older(position) => @older_names[position].display()
    :live(_) => none
  }
}

// Whether nothing was at the live log's name at the last look.
pub fn LogSet.is_live_log_away(self) -> Bool { @follower.is_log_away }

// Whether this file has been read as a log, whatever it's called by now.
pub fn LogSet.has_read(self, file: system.Stat) -> Bool {
  @follower.has_followed(file) or open_log.has_file(@older_logs, file)
}
