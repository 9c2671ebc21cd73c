// The running program's state, and what it does with files. It knows nothing about the screen.
import file_details
import io
import system
import ./arrival { Arrival, Damage, Edition }
import ./copies { Copies }
import ./delivery { Delivery }
import ./follower { Follower }
import ./older { OlderLog }
import ./request
import ./rhythm { Lap }
import ./watch { Watch }

// A long log is read a few chunks at a time, so that keys are answered meanwhile.
const chunks_per_poll = 16

pub type Reading = behind | up_to_date | stuck(io.Error)

// The lines that were skipped, and what was wrong with the last of them. Logs are numbered from 0
// in the order that they're read, so those that have had the live one's name come last.
pub data Skipped { count: Size, log: Size, line_number: Size, damage: Damage }

pub table Refusal | message: Str {
  log_is_unread   | "the log hasn't been read to its end"
  is_the_log      | "the request would overwrite the log"
  may_be_the_log  | "the log is away, and a link could put the request in its place"
  is_the_list     | "the request would overwrite the list"
  not_a_request   | "it would overwrite something that isn't a request"
}

// The file stays open, so that a request can't be given its identity once it's deleted.
type ListFile { path: Path, file: io.File, stat: system.Stat }

pub type App {
  pub readonly log: Path,
  pub readonly request_file: Path,
  pub readonly watch: Watch,
  // It's none unless a list was named.
  pub readonly delivery: Delivery? = none,
  pub readonly reading: Reading = :behind,
  pub readonly skipped: Skipped? = none,
  follower: Follower,
  // As they were given, and as they're read: each file once, oldest first.
  older_names: List<Path> = [],
  older_logs: List<OlderLog> = [],
  // It's none if the live log is the only one.
  copies: Copies? = none,
  list_file: ListFile? = none,
}

pub fn App.new(log: Path, request_file: Path, given_lap: Lap? = none) -> App {
  App { log, request_file, watch: Watch.new(given_lap), follower: Follower.new() }
}

// Fails if one of the older logs can't be used.
pub fn App.with_older_logs(
  log: Path,
  take older_names: List<Path>,
  request_file: Path,
  given_lap: Lap? = none,
) -> App {
  var state = App.new(log, request_file, given_lap)
  state.hold_live_log()
  state.older_logs = older.open_all(older_names, log)
  state.older_names = older_names
  if not state.older_logs.is_empty() { state.copies = Copies.new() }
  state
}

// Fails if the list can't be used.
pub fn App.read_list(edit self, path: Path) {
  file = file_details.open_regular_file(path)
  @delivery = delivery.parse(file.read_all())
  @list_file = ListFile { path, stat: file.stat(), file }
}

// The live log may be rotated while it waits for the older ones to be read. If it can't be opened,
// that's reported when its turn comes.
fn App.hold_live_log(edit self) {
  @follower.open_if_new(@log) catch _ {}
}

// Returns none for the number of a log that has had the live one's name.
pub fn App.older_log_name(self, log: Size) -> Text? { @older_logs.get(log)?.path.display() }

// Why the live log is being waited for, if it is. One that has gone since it was opened doesn't
// stop a save.
pub fn App.log_trouble(self) -> io.Error? {
  if @reading is :stuck(e) { return e }
  if @follower.is_log_away { io.error(@log, :missing) } else { none }
}

// Takes in some of what has been added to the logs.
pub fn App.poll(edit self) {
  @reading = (if @catch_up() { Reading.up_to_date } else { :behind }) catch e { :stuck(e) }
  @watch.update_timing()
  if @reading is not :up_to_date and not @older_logs.is_empty() { @hold_live_log() }
}

// Reads each log in turn, with the live one last, and returns true if it reached the end of that.
fn App.catch_up(edit self) -> Bool {
  var chunks = 0
  for index, edit log in @older_logs {
    while log.read_chunk((number, line) => {
      _ = record_line(edit @watch, edit @skipped, edit @copies, index, number, line)
    }) {
      chunks += 1
      if chunks == chunks_per_poll { return false }
    }
  }

  for _ in chunks..chunks_per_poll {
    has_more = @follower.read_chunk(@log, (log, number, line) => {
      record_line(edit @watch, edit @skipped, edit @copies, @older_logs.size + log, number, line)
    })

    if not has_more { return true }
  }

  false
}

// Returns true if the line is sound.
fn record_line(
  edit watch: Watch,
  edit skipped: Skipped?,
  edit copies: Copies?,
  log: Size,
  line_number: Size,
  line: [u8],
) -> Bool {
  claim result == any heard: Arrival { arrival.spells(line, heard) }

  // A sound line adds its own piece, and any other line changes nothing in the watch.
  claim every heard: Arrival {
    if arrival.spells(line, heard) { watch.has_gained(old watch, heard) }
  }

  claim result or identical(watch, old watch)

  if line_number == 1 and edit copies is some(known) { known.restart(log) }
  parsed = arrival.parse(line) catch damage {
    skipped = Skipped { count: (skipped?.count else 0) + 1, log, line_number, damage }
    return false
  }

  piece = parsed else return false

  // A copy's line isn't a repeat. But even a log that's wrongly taken for a copy loses no piece.
  if edit copies is some(known) and known.note(log, piece) and watch.has(piece) { return true }
  watch.record(piece)
  true
}

// Saves the resend request over any earlier one, and returns its summary.
pub fn App.save_request(edit self, now: Moment) -> Text {
  claim if succeeds { io.save(@request_file) returned _ }

  // The text that's saved asks for exactly what's missing, once the logs have been read to the end.
  claim every io.save(_, saved, _) returned _ {
    @reading is :up_to_date and every edition: Edition {
      every piece: Int {
        request.text_asks_for(saved, edition, piece)
          == if @delivery is some(list) {
            list.is_missing(@watch, edition, piece)
          } else {
            @watch.is_missing(edition, piece)
          }
      }
    }
  }

  // A request that was made from part of the log could ask for pieces that have arrived.
  @poll()
  if @reading is not :up_to_date { fail Refusal.log_is_unread }
  items = if @delivery is some(list) {
    request.listed_items(@watch, list)
  } else {
    request.items(@watch)
  }

  text = request.text(items, now)

  @check_apart_from_list(@request_file)

  // These come last, to leave a rotation the least time to put a log there.
  @check_apart_from_log(@request_file)
  check_replaceable(@request_file)
  io.save(@request_file, text)
  request.summary(items)
}

// Fails if a save to `path` could change a log. Once that's been rotated, it's both the file that
// was moved aside and the name that this left free.
fn App.check_apart_from_log(self, path: Path) {
  (target, log) = (io.stat(path), io.stat(@log))
  if target is some(file) {
    if @follower.has_followed(file) or log?.is_same_file(file) == true { fail Refusal.is_the_log }
    for older_log in @older_logs {
      if older_log.is_reading(file) { fail Refusal.is_the_log }
    }
  }

  // This compares paths that lead to nothing too, but it doesn't follow a link to nothing.
  is_logs_name = io.is_within(path, @log) catch e {
    // It fails once the log's folder has gone. The two then differ, if this path's can be found.
    if log is not none or e.reason is not (:denied | :missing | :not_folder) { fail e }
    _ = io.is_within(path, path)
    false
  }

  if is_logs_name { fail Refusal.is_the_log }

  // An older log's folder may have gone since. Its file is still open, so it was checked above.
  for name in @older_names {
    is_its_name = io.is_within(path, name) catch _ { false }
    if is_its_name { fail Refusal.is_the_log }
  }

  if target is none and log is none and (is_link(path) or is_link(@log)) {
    fail Refusal.may_be_the_log
  }
}

// Fails if a save to `path` could replace the list. That's both the file that was read and its
// name, since an editor may have put a new file there.
fn App.check_apart_from_list(self, path: Path) {
  list = @list_file else return
  if io.stat(path)?.is_same_file(list.stat) == true { fail Refusal.is_the_list }

  // The list's folder may have gone since, which mustn't stop a save.
  is_named = (io.is_same_file(path, list.path) or io.is_within(path, list.path)) catch _ { false }
  if is_named { fail Refusal.is_the_list }
}

// Fails unless `path` leads to nothing, to an empty file or to an earlier request.
fn check_replaceable(path: Path) {
  found = io.stat(path) else return
  if found.kind is not :file { fail Refusal.not_a_request }

  var start = List<u8>()
  is_empty = not io.open(path).read_more(0, edit start)
  if not (is_empty or start.starts_with(request.heading)) { fail Refusal.not_a_request }
}

fn is_link(path: Path) -> Bool {
  file_details.metadata(path, follow: false) is some(found) and found.kind is :link
}
