import file_details
import random
import system { FakeDisk }
import ./logs { append, log_of, pieces_asked, start }

with Fs, Disk, FileInfo, FileControl = FakeDisk.new()

// Returns a program that has read a piece from logs/now, which has then been moved to logs/old.
fn app_after_move(log: Path, request_file: Path) -> App {
  io.make_folders("logs")
  append("logs/now", log_of(["a v1 1/2"]))
  file_details.make_symlink("logs/now", "link")
  file_details.make_symlink("logs", "folder_link")
  file_details.make_hard_link("logs/now", "hard_link")

  var state = App.new(log, request_file)
  state.poll()
  io.rename("logs/now", "logs/old")
  state
}

test "a request is never saved as the log, in the middle of a rotation or after it" {
  names: [Path; 5] = ["logs/now", "./logs/now", "logs/../logs/now", "folder_link/now", "link"]
  (log, request_file) = (names[each(0..5)], names[each(0..5)])
  var state = app_after_move(log, request_file)
  new_log: Text? = each(none, "", log_of(["a v1 2/2"]))
  if new_log is some(text) { append("logs/now", text) }

  has_one_link = (log.display() == "link") != (request_file.display() == "link")
  if has_one_link and new_log is none {
    expect state.save_request(start) fails Refusal.may_be_the_log
  } else {
    expect state.save_request(start) fails Refusal.is_the_log
  }

  expect Fs.files.get("logs/now")?.utf8_lossy() == new_log
}

test "a request is never saved over a log that was moved aside, and is still being written" {
  names: [Path; 2] = ["logs/old", "hard_link"]
  request_file = names[each(0..2)]
  var state = app_after_move("logs/now", request_file)
  expect state.save_request(start) fails Refusal.is_the_log
  expect io.read_text(request_file) == log_of(["a v1 1/2"])
}

test "a request can be saved beside a log that was moved aside" {
  names: [Path; 3] = ["logs/now.request", "logs/no", "now"]
  request_file = names[each(0..3)]
  var state = app_after_move("logs/now", request_file)
  expect state.save_request(start) == "1 piece of 1 file"
  expect io.read_text(request_file).contains("\na v1 2/2\n")
}

// A file is made of these, so that it's often a request, and often very nearly one.
const scraps = ["# resend request", "# resend", " request", "#", " ", "\n", "\u{feff}", "a v1 2/2"]

type Scrap = Int where 0 <= it < 8
type Scraps = List<Scrap> where it.size <= 4
type Route = by_name | by_symlink | by_hard_link

test "a save changes no file but an empty one or an earlier request" (parts: Scraps, route: Route) {
  held = parts.map(part => scraps[part]).join("")
  append("log", log_of(["a v1 1/3"]))
  append("file", held)
  match route {
    :by_name => io.rename("file", "request")
    :by_symlink => file_details.make_symlink("file", "request")
    :by_hard_link => file_details.make_hard_link("file", "request")
  }

  before = copy Fs.files
  var state = App.new("log", "request")
  summary = some(state.save_request(start)) catch _ { none }
  if held.is_empty() or held.starts_with("# resend request") {
    expect summary is not none
    expect pieces_asked(io.read_text("request")) == ["a v1 2/3", "a v1 3/3"]
  } else {
    expect summary is none and Fs.files == before
  }
}

test "a save leaves alone what isn't a plain file, or can't be read" {
  append("log", log_of(["a v1 1/3"]))
  io.make_folders("folder")
  file_details.make_pipe("pipe", 0o600)
  Fs.files["/dev/tape"] = []
  append("write_only", "# resend request\n")
  file_details.chmod("write_only", 0o200)

  names: [Path; 4] = ["folder", "pipe", "/dev/tape", "write_only"]
  before = copy Fs.files
  var state = App.new("log", names[each(0..4)])
  expect state.save_request(start) fails _
  expect Fs.files == before
}

test "a save never replaces a log that was followed, whatever it holds and wherever it went" {
  held = ["", "# resend request\n", log_of(["a v1 1/3"])][each(0..3)]
  append("log", held)
  var state = App.new("log", "request")
  state.poll()
  io.rename("log", "request")
  for second in 0..each(0..5) {
    append("log", log_of(["a v1 2/3"], second))
    state.poll()
    io.rename("log", "log.1")
  }

  expect state.save_request(start) fails _
  expect io.read_text("request") == held
}

test "a save never replaces an older log, by any name or link, even if it's empty" {
  held = ["", "# resend request\n"][each(0..2)]
  append("log", log_of(["a v1 1/3"]))
  append("log.1", held)
  file_details.make_symlink("log.1", "link")
  file_details.make_hard_link("log.1", "hard_link")

  names: [Path; 4] = ["log.1", "./log.1", "link", "hard_link"]
  var state = App.new("log", names[each(0..4)], older: [names[each(0..4)]])
  expect state.save_request(start) fails Refusal.is_the_log
  expect io.read_text("log.1") == held and io.read_text("hard_link") == held
}

test "after another rotation, neither an older log nor its name is saved over" {
  append("log", log_of(["a v1 1/3"]))
  append("log.1", "")
  names: [Path; 2] = ["log.1", "log.2"]
  var state = App.new("log", names[each(0..2)], older: ["log.1"])
  io.rename("log.1", "log.2")
  if each(true, false) { append("log.1", "") }
  expect state.save_request(start) fails Refusal.is_the_log
}

test "a save through a link to nothing makes a new file, and keeps the link and the older log" {
  append("log", log_of(["a v1 1/3"]))
  append("log.1", log_of(["a v1 2/3"]))
  file_details.make_symlink("log.1", "request")
  var state = App.new("log", "request", older: ["log.1"])
  io.rename("log.1", "log.2")
  expect state.save_request(start) == "1 piece of 1 file"
  expect pieces_asked(io.read_text("request")) == ["a v1 3/3"]
  expect file_details.metadata("request", follow: false)?.kind == :link
  expect io.read_text("log.2") == log_of(["a v1 2/3"])
}

test "a request can be saved once an older log's name can't be reached" {
  append("log", log_of(["a v1 1/3"]))
  append("log.1", log_of(["a v1 2/3"]))
  var state = App.new("log", "request", older: ["log.1"])
  Fs.denied = ["log.1"]
  expect state.save_request(start) == "1 piece of 1 file"
}

// By its first line, this would pass for a request.
const list_text = "# resend request\na v1 3\n"

fn app_with_list(list: Path, request_file: Path) -> App {
  append("log", log_of(["a v1 1/3"]))
  append("list", list_text)
  file_details.make_symlink("list", "link")
  file_details.make_hard_link("list", "hard_link")

  App.new("log", request_file, list: list)
}

test "a save never replaces the list, by any name or link" {
  names: [Path; 4] = ["list", "./list", "link", "hard_link"]
  var state = app_with_list(names[each(0..4)], names[each(0..4)])
  expect state.save_request(start) fails Refusal.is_the_list
  expect io.read_text("list") == list_text and io.read_text("hard_link") == list_text
}

test "once an editor has saved the list, neither the old file nor the new one is replaced" {
  names: [Path; 5] = ["list", "link", "hard_link", "list~", "new_link"]
  var state = app_with_list("list", names[each(0..5)])
  io.rename("list", "list~")
  append("list~", "# old\n")
  append("list", list_text)
  file_details.make_hard_link("list", "new_link")
  expect state.save_request(start) fails Refusal.is_the_list
}

test "a request doesn't take the name of a list that was moved" {
  var state = app_with_list("list", "./list")
  io.rename("list", "list~")
  expect state.save_request(start) fails Refusal.is_the_list
}

test "a request can be saved once the list has gone, or can't be reached" {
  var state = app_with_list("list", "list.request")
  if each(true, false) { io.remove("list") } else { Fs.denied = ["list"] }
  for _ in 0..2 { expect state.save_request(start) == "2 pieces of 1 file" }
}

// What a file holds now, and what it held at the last look.
data LogFile { now: List<u8> = [], before: List<u8> = [] }

// A receiver that does all that it can to its log, and a plain model of what should be made of it.
// The model doesn't parse: it looks each line up among the sound ones that were made.
type Receiver {
  rng: random.Rng,
  time: Moment = start,
  // Where it's writing, and the rest of the line that it's in.
  path: Path = "log",
  unwritten: List<u8> = [],
  is_torn: Bool = false,
  // Each sound line, and its piece, such as "a v1 2/12".
  sound: Map<List<u8>, Text> = Map(),
  // The files that it has written since the last look.
  files: List<LogFile> = [LogFile {}],
  arrived: List<Text> = [],
  skipped: Size = 0,
}

// Cut short, a total of 12 reads as 1, and would make a complete edition.
const editions = [("a v1", 12), ("a v2", 12), ("a v1", 2), ("#b# v1", 3), ("é 7", 1)]

fn Receiver.next_line(edit self) -> List<u8> {
  @time += 1s
  (edition, total) = editions[@rng.below(editions.size)]
  piece = "{edition} {1 + @rng.below(total)}/{total}"
  line = "{@time} {piece}"
  @sound[copy line.bytes] = piece
  match @rng.below(16) {
    0 => concat(["# {line}\n"])
    // A newline straight after a torn line makes it whole, and no reader could know (README.md).
    1 if not @is_torn => concat(["\n"])
    2 => concat(["{@time} {edition} {total + 1}/{total}\n"])
    3 => concat(["{@time} {edition} 0/{total}\n"])
    4 => concat(["{line} and more\n"])
    5 => concat(["{@time}? {piece}\n"])
    6 => concat(["{@time} ", [[u8(0xff), 0, 0x1b][@rng.below(3)]], "{piece}\n"])
    7 | 8 => concat(["{line}\r\n"])
    else => concat(["{line}\n"])
  }
}

fn Receiver.write(edit self, count: Size) {
  var bytes = List<u8>()
  while bytes.size < count {
    if @unwritten.is_empty() { (@unwritten, @is_torn) = (@next_line(), false) }
    bytes.push(@unwritten.remove(0))
  }

  append(@path, bytes)
  @files[@files.size - 1].now.extend(bytes)
}

// Notes the lines that have become whole since the last look.
fn Receiver.look(edit self) {
  for LogFile { now, before } in copy @files {
    // A damaged line's zero looks like any other, if it happens to begin the file.
    lines = now[(now.find_where(byte => byte != 0) else now.size)..].split('\n').list()
    already_seen = if now.starts_with(before) { before.count(byte => byte == '\n') } else { 0 }
    for line in lines[already_seen..lines.size - 1] {
      if @sound.get(line.trim()) is some(piece) {
        @arrived.push(piece)
      } else if line.utf8() is none or (line.trim().first() is some(first) and first != '#') {
        @skipped += 1
      }
    }
  }

  current = copy @files[@files.size - 1].now
  @files = [LogFile { now: current, before: current }]
}

fn Receiver.lacking(self) -> List<Text> {
  var sent = Set<Text>()
  for piece in @arrived {
    for (edition, total) in editions {
      pieces = List.filled_by(total, i => "{edition} {i + 1}/{total}")
      if pieces.has(piece) { sent.extend(pieces) }
    }
  }

  sent.keys().filter(piece => not @arrived.has(piece))
}

fn save_and_compare(edit state: App, edit receiver: Receiver) {
  _ = state.save_request(start)
  receiver.look()
  expect pieces_asked(io.read_text("request")) == receiver.lacking()
  expect io.read(receiver.path) == receiver.files[0].now

  transfers = state.watch.transfers.values()
  different = Set.of(receiver.arrived).size
  expect transfers.sum(transfer => transfer.holes.total - transfer.holes.missing) == different
  expect transfers.sum(transfer => transfer.repeats) == receiver.arrived.size - different
  expect (state.skipped?.count else 0) == receiver.skipped
}

type Step = save | tear | rotate | empty | empty_and_keep_place
type Steps = List<Step> where it.size <= 40

test "only whole, sound lines count, through damage, cut writes and rotation" (
  steps: Steps,
  seed: u32,
) {
  var receiver = Receiver { rng: random.new(seed) }, state = App.new("log", "request")
  append("log", "")
  state.poll()
  for step in steps {
    receiver.write(receiver.rng.below([1, 40, 400][receiver.rng.below(3)]))
    match step {
      :tear => (receiver.unwritten, receiver.is_torn) = ([], true)
      :save => save_and_compare(edit state, edit receiver)
      :empty | :empty_and_keep_place => {
        file = io.open_to_write(receiver.path)
        zeros = if step is :empty { 0 } else { file.size() }
        file.resize(0)
        file.resize(zeros)
        receiver.files[receiver.files.size - 1].now = List.filled(zeros, u8(0))
      }
      // A rotation takes two steps, and the receiver goes on writing between them.
      :rotate if receiver.path.display() == "log" => {
        // A log that came and went between two polls could never be found.
        if receiver.files.size > 1 { save_and_compare(edit state, edit receiver) }
        io.rename("log", "log.1")
        receiver.path = "log.1"
        if receiver.rng.below(2) == 0 { append("log", "") }
      }
      :rotate => {
        receiver.path = "log"
        receiver.files.push(LogFile {})
        append("log", "")
      }
    }
  }

  save_and_compare(edit state, edit receiver)
}

type Move = rotate | scribble | reopen | write_piece | look
type Moves = List<Move> where it.size <= 40

// What a rotator may put in a new log, and how many lines of that are damaged.
const scribbles = [("# rotated\n", 0), ("\n", 0), ("logfile turned over\n", 1), ("# half a li", 0)]

test "every piece counts, in order, however long the receiver takes to follow a rotation" (
  moves: Moves,
  seed: u32,
) {
  // The receiver writes to `held`, whatever that's called by now.
  var held = io.open_to_write("log"), is_held_live = true, is_mid_line = false
  var rng = random.new(seed), written = List<Text>(), damaged = 0
  var state = App.new("log", "request")
  state.poll()
  for turn, move in moves {
    match move {
      :rotate => {
        // A log that came and went between two polls could never be found.
        state.poll()
        io.rename("log", "log.{turn}")
        append("log", "")
        (is_held_live, is_mid_line) = (false, false)
      }
      :scribble => if not is_held_live and not is_mid_line {
        (text, count) = scribbles[rng.below(scribbles.size)]
        append("log", text)
        (damaged, is_mid_line) = (damaged + count, not text.ends_with("\n"))
      }
      :reopen => {
        if is_mid_line { append("log", "ne\n") }
        (held, is_held_live, is_mid_line) = (io.open_to_write("log"), true, false)
      }
      :write_piece => {
        held.add(log_of(["f{turn} v1 1/2"], turn))
        written.push("f{turn}")
      }
      :look => state.poll()
    }
  }

  _ = state.save_request(start)
  expect pieces_asked(io.read_text("request")) == written.map(file => "{file} v1 2/2")
  expect state.watch.transfers.all((_, transfer) => transfer.repeats == 0)
  expect (state.skipped?.count else 0) == damaged
}

test "a save works as soon as the receiver writes again, after many idle rotations" {
  append("log", "")
  var state = App.new("log", "request")
  for number in 0..40 {
    state.poll()
    io.rename("log", "log.{number}")
    append("log", "")
  }

  append("log", log_of(["a v1 1/2"]))
  expect state.save_request(start) == "1 piece of 1 file"
}
