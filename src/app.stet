// The running program's state, and what it does with files. It knows nothing about the screen.
import file_details
import io
import system
import ./arrival { Arrival, Damage, Edition }
import ./copies { Copies }
import ./delivery { BadList, Delivery }
import ./log_set { LogSet }
import ./open_log { LogId }
import ./places { is_same_place, may_meet_by_link }
import ./request
import ./rhythm { Lap }
import ./watch { Watch }

pub type Reading = behind | up_to_date | stuck(io.Error)

// The lines that were skipped, and what was wrong with the last of them.
pub data Skipped { count: Size, log: LogId, line_number: Size, damage: Damage }

pub table Refusal | message: Str {
  log_is_unread   | "the log hasn't been read to its end"
  is_the_log      | "the request would overwrite the log"
  may_be_the_log  | "the log is away, and a link could put the request in its place"
  is_the_list     | "the request would overwrite the list"
  not_a_request   | "it would overwrite something that isn't a request"
}

// The file stays open, so that a request can't be given its identity once it's deleted.
type ListFile { path: Path, file: io.File, stat: system.Stat }

pub type App {
  pub readonly logs: LogSet,
  pub readonly request_file: Path,
  pub readonly watch: Watch,
  // It's none unless a list was named.
  pub readonly delivery: Delivery?,
  pub readonly reading: Reading = :behind,
  pub readonly skipped: Skipped? = none,
  // It's none if the live log is the only one.
  copies: Copies?,
  list_file: ListFile?,
}
  // So the screen never shows a line that hasn't been timed.
  claim @watch.timing.is_up_to_date

pub data UnusableList { name: Text, reason: BadList }

// Fails if an older log or the list can't be used.
pub fn App.new(
  log: Path,
  request_file: Path,
  older: [Path] = [],
  list: Path? = none,
  given_lap: Lap? = none,
) -> App {
  logs = LogSet.open(log, older)
  copies: Copies? = if logs.has_older_logs() { Copies.new() } else { none }
  list_file: ListFile? = if list is some(path) { ListFile.open(path) } else { none }
  delivery: Delivery? = if list_file is some(file) { file.read() } else { none }
  App { logs, request_file, watch: Watch.new(given_lap), delivery, copies, list_file }
}

fn ListFile.open(path: Path) -> ListFile {
  file = file_details.open_regular_file(path)
  ListFile { path, stat: file.stat(), file }
}

fn ListFile.read(self) -> Delivery {
  delivery.parse(@file.read_all()) catch BadList(reason) {
    fail UnusableList { name: @path.display(), reason }
  }
}

// Why the live log is being waited for, if it is. One that has gone since it was opened doesn't
// stop a save.
pub fn App.log_trouble(self) -> io.Error? {
  if @reading is :stuck(e) { return e }
  if @logs.is_live_log_away() { io.error(@logs.live_name, :missing) } else { none }
}

// Takes in some of what has been added to the logs.
pub fn App.poll(edit self) {
  @reading = {
    is_at_end = @logs.read_on((log, line_number, line) => {
      record_line(edit @watch, edit @skipped, edit @copies, log, line_number, line)
    })

    if is_at_end { Reading.up_to_date } else { :behind }
  } catch e {
    :stuck(e)
  }

  @watch.update_timing()
  if @reading is not :up_to_date and @logs.has_older_logs() { @logs.hold_live_log() }
}

// Returns true if the line is sound.
fn record_line(
  edit watch: Watch,
  edit skipped: Skipped?,
  edit copies: Copies?,
  log: LogId,
  line_number: Size,
  line: [u8],
) -> Bool {
  claim result == any heard: Arrival { arrival.spells(line, heard) }

  // A sound line adds its own piece, and any other line changes nothing in the watch.
  claim every heard: Arrival {
    if arrival.spells(line, heard) { watch.has_gained(old watch, heard) }
  }

  // It's kept to be timed too, unless it may be a copy's line for a piece that's already here.
  claim every heard: Arrival {
    may_be_copy = old copies is not none and (old watch).has_piece(heard.edition, heard.piece)
    if arrival.spells(line, heard) and not may_be_copy { watch.has_line(heard) }
  }

  claim every heard: Arrival {
    if watch.has_line(heard) { (old watch).has_line(heard) or arrival.spells(line, heard) }
  }

  claim result or identical(watch, old watch)

  if line_number == 1 and edit copies is some(known) { known.restart(log) }
  parsed = arrival.parse(line) catch damage {
    skipped = Skipped { count: (skipped?.count else 0) + 1, log, line_number, damage }
    return false
  }

  piece = parsed else return false

  // A copy's line isn't a repeat. But even a log that's wrongly taken for a copy loses no piece.
  if edit copies is some(known) and known.note(log, piece) and watch.has(piece) { return true }
  watch.record(piece)
  true
}

// Saves the resend request over any earlier one, and returns its summary.
pub fn App.save_request(edit self, now: Moment) -> Text {
  claim if succeeds { io.save(@request_file) returned _ }

  // The text that's saved asks for exactly what's missing, once the logs have been read to the end.
  claim every io.save(_, saved, _) returned _ {
    @reading is :up_to_date and every edition: Edition {
      every piece: Int {
        request.text_asks_for(saved, edition, piece)
          == if @delivery is some(list) {
            list.is_missing(@watch, edition, piece)
          } else {
            @watch.is_missing(edition, piece)
          }
      }
    }
  }

  // A request that was made from part of the log could ask for pieces that have arrived.
  @poll()
  if @reading is not :up_to_date { fail Refusal.log_is_unread }
  items = if @delivery is some(list) {
    request.listed_items(@watch, list)
  } else {
    request.items(@watch)
  }

  text = request.text(items, now)

  @check_apart_from_list(@request_file)

  // These come last, to leave a rotation the least time to put a log there.
  @check_apart_from_log(@request_file)
  check_replaceable(@request_file)
  io.save(@request_file, text)
  request.summary(items)
}

// Fails if a save to `path` could change a log. Once that's been rotated, it's both the file that
// was moved aside and the name that this left free.
fn App.check_apart_from_log(self, path: Path) {
  if io.stat(path) is some(file) and @logs.has_read(file) { fail Refusal.is_the_log }
  if is_same_place(path, @logs.live_name, :saves_over_live_log) { fail Refusal.is_the_log }
  for name in @logs.older_names {
    if is_same_place(path, name, :saves_over_older_log) { fail Refusal.is_the_log }
  }

  if may_meet_by_link(path, @logs.live_name) { fail Refusal.may_be_the_log }
}

// Fails if a save to `path` could replace the list. That's both the file that was read and its
// name, since an editor may have put a new file there.
fn App.check_apart_from_list(self, path: Path) {
  list = @list_file else return
  if io.stat(path)?.is_same_file(list.stat) == true { fail Refusal.is_the_list }
  if is_same_place(path, list.path, :saves_over_list) { fail Refusal.is_the_list }
}

// Fails unless `path` leads to nothing, to an empty file or to an earlier request.
fn check_replaceable(path: Path) {
  found = io.stat(path) else return
  if found.kind is not :file { fail Refusal.not_a_request }

  var start = List<u8>()
  is_empty = not io.open(path).read_more(0, edit start)
  if not (is_empty or start.starts_with(request.heading)) { fail Refusal.not_a_request }
}
