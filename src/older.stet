// The rotated logs that the operator names after the live one.
import file_details
import ./arrival
import ./open_log { OpenLog }
import ./places { is_same_place }

// A file that has something in it, but not one sound line.
pub data NotALog { name: Text }

// Returns each file once, oldest first, and leaves out the live log.
pub fn open_all(paths: [Path], live: Path) -> List<OpenLog> {
  var dated = List<(Moment, OpenLog)>(), identities = Set<(Int, Int)>()
  for position, path in paths {
    if is_same_place(path, live, :names_live_log_again) { continue }
    var log = OpenLog.new(:older(position), file_details.open_regular_file(path))
    stat = log.file.stat()
    if identities.add((stat.device, stat.inode)) {
      // An empty log has no time, and could go anywhere.
      first_time = first_time_in(edit log) else Moment.from_ms(0)
      log.start_over()
      dated.push((first_time, log))
    }
  }

  dated.sort_by(((first_time, _)) => first_time)
  var logs = List<OpenLog>()
  for (_, log) in take dated { logs.push(log) }
  logs
}

// Returns the time on the first sound line, or none if there are only blank lines and comments.
fn first_time_in(edit log: OpenLog) -> Moment? {
  var first: Moment? = none, has_content = false
  while first is none {
    has_more = log.read_chunk((_, _, line) => {
      if first is none {
        first = arrival.parse(line)?.time catch _ { none }
      }

      if not is_ignored(line) { has_content = true }
      first is not none
    })

    if not has_more { break }
  }

  if first is none and (has_content or not is_ignored(log.unfinished_line())) {
    fail NotALog { name: log.file.name }
  }

  first
}

fn is_ignored(line: [u8]) -> Bool {
  (arrival.parse(line) is none) catch _ { false }
}
