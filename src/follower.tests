import system { FakeDisk, OpenFile }
import ./logs { append }

with Fs, Disk, FileInfo, FileControl = FakeDisk.new()

// Here any line but a comment passes for sound.
fn note(edit lines: List<Text>, line: [u8], text: Str) -> Bool {
  lines.push(text)
  not line.starts_with("#")
}

// Reads to the end of the log, and returns the new lines with their numbers.
fn new_lines(edit follower: Follower) -> List<Text> {
  var lines = List<Text>()
  while follower.read_chunk(
    "log",
    (_, number, line) => note(edit lines, line, "{number} {line.utf8_lossy()}"),
  ) {}
  lines
}

fn follower_after(text: Str) -> Follower {
  var follower = Follower.new()
  append("log", text)
  _ = new_lines(edit follower)
  follower
}

test "each line is passed on once, when it's whole" {
  var follower = Follower.new()
  append("log", "a\r\nb\n17/24")
  expect new_lines(edit follower) == ["1 a", "2 b"]
  expect new_lines(edit follower) == []
  append("log", "0\n")
  expect new_lines(edit follower) == ["3 17/240"]
}

test "a log of many chunks loses no line" {
  var follower = Follower.new()
  append("log", List.filled_by(9000, i => "line {i}\n").join(""))
  expect new_lines(edit follower) == List.filled_by(9000, i => "{i + 1} line {i}")
}

test "a log that doesn't exist yet is read once it does" {
  var follower = Follower.new()
  expect new_lines(edit follower) fails io.Error { reason: :missing, .. }
  append("log", "a\n")
  expect new_lines(edit follower) == ["1 a"]
}

test "a folder isn't a log" {
  var follower = Follower.new()
  io.make_folders("log")
  expect new_lines(edit follower) fails io.Error { reason: :not_file, .. }
}

test "a rotated log is read to its end, and then the new one from its start" {
  var follower = follower_after("a\n")
  io.rename("log", "log.1")
  expect new_lines(edit follower) == []
  append("log", "")
  expect new_lines(edit follower) == []
  append("log.1", "b\ntorn")
  append("log", "c\n")
  expect new_lines(edit follower) == ["2 b", "1 c"]
}

test "a new log that's moved aside before its first line was seen is still read" {
  var follower = follower_after("a\n")
  io.rename("log", "log.2")
  append("log", "")
  expect new_lines(edit follower) == []
  append("log", "b\n")
  io.rename("log", "log.1")
  append("log", "c\n")
  expect new_lines(edit follower) == ["1 b", "1 c"]
}

test "an idle log can be rotated for ever" {
  var follower = follower_after("a\n")
  for _ in 0..20 {
    io.rename("log", "log.1")
    append("log", "")
    expect new_lines(edit follower) == [] and Fs.open_count() <= 3
  }

  append("log.1", "b\n")
  append("log", "c\n")
  expect new_lines(edit follower) == ["1 b", "1 c"]
}

test "idle logs that begin with a comment don't pile up once they're deleted" {
  var follower = follower_after("a\n")
  for number in 0..20 {
    io.rename("log", "log.{number}")
    io.remove("log.{number - 4}")
    append("log", "#\n")
    expect new_lines(edit follower) == ["1 #"] and Fs.open_count() <= 6
  }
}

test "every log that was moved aside is followed, until a later one has a sound line" {
  var follower = follower_after("")
  for number in 0..5 {
    io.rename("log", "log.{number}")
    append("log", "")
    expect new_lines(edit follower) == []
  }

  number = each(0..5)
  append("log.{number}", "a\n")
  expect new_lines(edit follower) == ["1 a"] and Fs.open_count() == 6 - number
  append("log", "b\n")
  expect new_lines(edit follower) == ["1 b"] and Fs.open_count() == 1
}

test "a log that was moved aside is followed while the new one can't be opened" {
  var follower = follower_after("a\n"), lines = List<Text>()
  io.rename("log", "log.1")
  io.make_folders("log")
  append("log.1", "b\n")
  expect follower.read_chunk("log", (_, _, line) => note(edit lines, line, line.utf8_lossy()))
  expect lines == ["b"]
  expect new_lines(edit follower) fails io.Error { reason: :not_file, .. }
}

test "a log that was emptied is read from its start, however far it has grown since" {
  var follower = follower_after("first\ntorn")
  line = each("b", "123456789", "longer than the old log")
  io.open_to_write("log").resize(0)
  append("log", "{line}\n")
  expect new_lines(edit follower) == ["1 {line}"]
}

test "a log that's emptied under a receiver that keeps its place loses no line" {
  var follower = follower_after("a\n".repeat(each(1, 20_000)))
  file = io.open_to_write("log")
  place = file.size()
  file.resize(0)
  file.write_at(place, "b\n")
  expect new_lines(edit follower) == ["1 b"]
}

test "a file operation that fails neither loses a line nor repeats one" {
  var follower = follower_after("a\nb"), lines = List<Text>()
  append("log", "c\n")
  io.rename("log", "log.1")
  append("log", "d\n")

  calls_before_failure = each(0..=40)
  Fs.failing_calls = [calls_before_failure]
  while follower.read_chunk(
    "log",
    (_, _, line) => note(edit lines, line, line.utf8_lossy()),
  ) catch _ {
    true
  } {}

  expect lines == ["bc", "d"]

  // So no operation was left out.
  if calls_before_failure == 40 { expect not Fs.failing_calls.is_empty() }
}

// Plays a receiver that empties the log and writes it again, after this many of the follower's
// reads.
type Rewriter { reads_left: Int, text: Text }

fn Rewriter.before_read(edit self) {
  if @reads_left == 0 { Fs.files["log"] = copy @text.bytes }
  @reads_left -= 1
}

Rewriter is Disk {
  fn read_at(edit self, f: OpenFile, at: Int, edit into: [u8]) -> Disk.read_at {
    @before_read()
    Disk.read_at(f, at, edit into)
  }

  fn read_at_yielding(edit self, f: OpenFile, at: Int, edit into: [u8]) -> Disk.read_at_yielding {
    @before_read()
    Disk.read_at_yielding(f, at, edit into)
  }

  forward open, size, stat_file, open_like, open_to_change, open_above, save_target, draft
  forward draft_in_turn, draft_like, create_to_replace, publish, copy_range
  forward write_at, sync, sync_yielding, resize, reserve, truncate_and_reopen, lock, is_locked
  forward sync_parent, unlink, keep_open, free_space, close, real_path
}

test "a log that's emptied in the middle of a poll isn't joined to the old one's torn line" {
  var follower = follower_after("a v1 ")
  with Disk = Rewriter { reads_left: each(0..3), text: "b v2 2/2\n" } {
    expect new_lines(edit follower) + new_lines(edit follower) == ["1 b v2 2/2"]
  }
}
