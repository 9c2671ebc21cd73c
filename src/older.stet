// The rotated logs that the operator names after the live one.
import file_details
import io
import system
import ./arrival
import ./follower { Place }

// It stays open, since the next rotation renames it, and the receiver may not have left it yet.
pub type OlderLog { pub readonly path: Path, file: io.File, place: Place, first_time: Moment? }

// A file that has something in it, but not one sound line.
pub data NotALog { name: Text }

// Returns each file once, oldest first, and leaves out the live log.
pub fn open_all(paths: [Path], live: Path) -> List<OlderLog> {
  var logs = List<OlderLog>(), identities = Set<(Int, Int)>()
  for path in paths {
    if is_live(path, live) { continue }
    file = file_details.open_regular_file(path)
    stat = file.stat()
    if identities.add((stat.device, stat.inode)) {
      first_time = first_time_in(file)
      logs.push(OlderLog { path, file, place: Place.new(), first_time })
    }
  }

  // An empty log has no time, and could go anywhere.
  logs.sort_by(log => log.first_time else Moment.from_ms(0))
  logs
}

// The live log may be missing, and then only the names can be compared. If it can't even be looked
// at, the screen will say so.
fn is_live(path: Path, live: Path) -> Bool {
  (io.is_same_file(path, live) or (io.is_within(path, live) and io.is_within(live, path))) catch _ {
    false
  }
}

// Returns the time on the first sound line, or none if there are only blank lines and comments.
fn first_time_in(file: io.File) -> Moment? {
  var place = Place.new(), first: Moment? = none, has_content = false
  while first is none {
    has_more = place.advance(file, (_, line) => {
      if first is none {
        first = arrival.parse(line)?.time catch _ { none }
      }

      if not is_ignored(line) { has_content = true }
    })

    if not has_more { break }
  }

  if first is none and (has_content or not is_ignored(place.unfinished)) {
    fail NotALog { name: file.name }
  }

  first
}

fn is_ignored(line: [u8]) -> Bool {
  (arrival.parse(line) is none) catch _ { false }
}

// Like `Follower.read_chunk`, but it keeps to its file, whatever that's called by now.
pub fn OlderLog.read_chunk(edit self, handle: fn(Size, [u8])) -> Bool {
  @place.advance(@file, handle)
}

pub fn OlderLog.is_reading(self, stat: system.Stat) -> Bool { stat.is_same_file(@file.stat()) }
