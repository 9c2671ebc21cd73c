// These tests run the real main on a fake terminal. Time is simulated, so waiting takes no time.
import file_details
import random
import sockets { FakeSignals }
import system { FakeDisk, FakeEnv, FakeLog, FakeStdin, FakeStdout }
import unix { FakeTerminal }
import extra/tui
import ./logs { log_of, pieces_asked }

with Env = FakeEnv { vars: Map(), arguments: ["receiver.log"] },
  Fs, Disk, FileInfo, FileControl = FakeDisk.new(),
  Log = FakeLog.new(),
  Signals = FakeSignals.new(),
  Stdin = FakeStdin { input: [], stays_open: true },
  Stdout, Console = FakeStdout.new(),
  Terminal = FakeTerminal.new()

test "q quits, and the terminal is put back" {
  // If the q were lost, the program would rightly keep running.
  run_as_written()
  io.save("receiver.log", log_of(["gcc.tar v1 1/2"]))
  Stdin.after(2s, "q")
  expect main() == 0 and Terminal.mode is :normal
  expect Stdout.out.contains("gcc.tar")
}

test "Ctrl-C isn't a success" {
  run_as_written()
  Stdin.after(1s, "\x03")
  expect main() == 130
}

test "the terminal is put back after SIGTERM" {
  run_as_written()  // If the signal were lost, the program would rightly keep running.
  Signals.after(1s, :term)
  _ = main()
  expect Terminal.mode is :normal and Signals.exit_signal == :term
}

test "it says so if there's no terminal" {
  Terminal.attached = false
  expect main() == 1 and Log.lines.any(line => line.contains("can't use the terminal"))
}

test "the request is saved in resend-request.txt, or where --request says" {
  run_as_written()
  (arguments, saved) = each((List<Text>(), "resend-request.txt"), (["--request", "usb"], "usb"))
  Env.arguments.append(arguments)
  io.save("receiver.log", log_of(["gcc.tar v1 1/3"]))
  Stdin.after(1s, "sq")
  expect main() == 0 and Fs.files[saved].contains("\ngcc.tar v1 2-3/3\n")
}

test "the request never overwrites the log" {
  run_as_written()
  Env.arguments.append(["--request", "./receiver.log"])
  log = log_of(["gcc.tar v1 1/3"])
  io.save("receiver.log", log)
  Stdin.after(1s, "s")
  Stdin.after(2s, "q")
  expect main() == 0 and io.read_text("receiver.log") == log
  expect Stdout.out.contains("overwrite the log")
}

test "pieces that are only in a rotated log aren't requested after a restart" {
  run_as_written()
  Env.arguments = ["log", "log.1"]
  io.save("log.1", List.filled_by(990, i => log_of(["a v1 {i + 1}/1000"], i)).join(""))
  io.save("log", log_of(["a v1 1000/1000"], 990))
  Stdin.after(1s, "sq")
  expect main() == 0 and Stdout.out.contains("991/1000")
  expect io.read_text("resend-request.txt").lines()[1] == "a v1 991-999/1000"
}

type Piece = Int where 1 <= it <= 12
type Pieces = List<Piece> where it.size <= 5
type History = List<Pieces> where 1 <= it.size <= 4

test "the request asks for just the pieces that no named log has" (history: History, seed: u32) {
  run_as_written()
  var rng = random.new(seed), older = List<Text>()
  for age, pieces in history {
    // The logs' times may be in any order, and each may end in the middle of a line.
    lines = pieces.map(piece => log_of(["a v1 {piece}/12"], rng.below(100))).join("")
    torn = log_of(["a v1 {1 + rng.below(12)}/12"])
    end = if pieces.is_empty() { 0 } else { rng.below(torn.size) }
    io.save("log.{age}", lines + torn[..end])
    for _ in 0..rng.below(2) + min(age, 1) { older.push("log.{age}") }
  }

  rng.shuffle(edit older)
  Env.arguments = ["log.0"]
  Env.arguments.append(older)
  Stdin.after(1s, "sq")
  expect main() == 0

  arrived = history.flat_map(pieces => copy pieces)
  lacking = List.filled_by(12, i => i + 1).filter(piece => not arrived.any(had => had == piece))
  expect pieces_asked(io.read_text("resend-request.txt"))
    == if arrived.is_empty() { [] } else { lacking.map(piece => "a v1 {piece}/12") }
}

test "it doesn't start if an older log can't be used, and says which and why" {
  io.save("log", log_of(["a v1 1/3"]))
  io.save("log.2.gz", [0x1f, 0x8b, 8, 0, 0, 0, 0, 0, 0, 3, 0x33, 0x32, 0x30])
  io.save("junk", "# a comment\njunk\n\n")
  io.save("torn", "{Clock.now()} a v1 2/3")
  io.save("secret", log_of(["a v1 2/3"]))
  file_details.chmod("secret", 0o200)
  io.make_folders("folder")
  file_details.make_pipe("pipe", 0o600)

  (name, reason) = each(
    ("log.2.gz", "no sound line"),
    ("junk", "no sound line"),
    ("torn", "no sound line"),
    ("log.3", "no such file"),
    ("secret", "denied"),
    ("folder", "it's a folder"),
    ("pipe", "it's a pipe"),
  )
  Env.arguments = ["log", name]
  expect main() == 1 and Stdout.out.is_empty()
  expect Log.lines.any(line => line.contains(name) and line.contains(reason))
}

test "an older log may be empty, or have just blank lines and comments" {
  run_as_written()
  io.save("log", log_of(["a v1 1/3"]))
  io.save("log.1", each("", "\n \r\n# a comment\n", "# an unfinished comment", "\0\0\0"))
  Env.arguments = ["log", "log.1"]
  Stdin.after(1s, "sq")
  expect main() == 0 and Fs.files["resend-request.txt"].contains("\na v1 2-3/3\n")
}

test "it doesn't start if a line of the list is at fault, and says which and why" {
  (line, reason) = each(
    ("b v1 0", "expected a total"),
    ("b v1", "expected FILE EDITION TOTAL"),
    ("b v1 1-2/4", "expected a total"),
    ("a v1 4", "an earlier line gives this file and edition another total"),
  )
  io.save("wanted", "a v1 3\n{line}\n")
  Env.arguments = ["log", "--expect", "wanted"]
  expect main() == 1 and Stdout.out.is_empty()
  expect Log.lines.any(said => said.contains("onewaywatch: wanted: line 2: {reason}"))
}

test "it doesn't start if the list can't be read or names nothing" {
  io.save("comment", "# a v1 3\n")
  io.save("secret", "a v1 3\n")
  file_details.chmod("secret", 0o200)
  io.make_folders("folder")
  file_details.make_pipe("pipe", 0o600)

  (name, reason) = each(
    ("comment", "it lists nothing"),
    ("absent", "no such file"),
    ("secret", "denied"),
    ("folder", "it's a folder"),
    ("pipe", "it's a pipe"),
  )
  Env.arguments = ["log", "--expect", name]
  expect main() == 1 and Stdout.out.is_empty()
  expect Log.lines.any(line => line.contains(name) and line.contains(reason))
}

const odd_list = "# resend request\n #notes# v1 2"

test "a listed name that begins with # is requested, with a space in front" {
  run_as_written()
  io.save("log", "")
  io.save("list", odd_list)
  Env.arguments = ["log", "--expect", "list"]
  Stdin.after(1s, "sq")
  expect main() == 0 and io.read_text("resend-request.txt").lines()[1] == " #notes# v1 1-2/2"
}

test "the request never overwrites the list, and the screen says why" {
  run_as_written()
  io.save("log", "")
  io.save("list", odd_list)
  file_details.make_symlink("list", "link")
  Env.arguments = ["log", "--expect", "list", "--request", each("./list", "link")]
  Stdin.after(1s, "s")
  Stdin.after(2s, "q")
  expect main() == 0 and io.read_text("list") == odd_list
  expect Stdout.out.contains("overwrite the list")
}

// What the terminal showed just before it was put back.
fn last_screen() -> Text {
  var pane = tui.Pane.new(80, 24, 0)
  _ = pane.push(Stdout.out.cut_bytes("\x1b[?1049l").0)
  pane.frame(0).text()
}

test "the loop's line has the length that --lap gives" {
  run_as_written()
  (length, shown) = each(
    ("1:20", "1:20"),
    ("80", "1:20"),
    ("0:01:20", "1:20"),
    ("1:00:00", "1:00:00"),
    ("60:00", "1:00:00"),
    ("1", "0:01"),
    ("168:00:00", "168:00:00"),
  )
  now = Clock.now()
  io.save("log", "{now - 160s} a v1 2/4\n{now - 150s} a v1 3/4\n{now} a v1 2/4\n")
  Env.arguments = ["log", "--lap", length]
  Stdin.after(1s, "q")

  // The file doesn't fit in one second, so nothing then follows the length.
  expect main() == 0
  expect last_screen().lines()[1].trim_end()
    == "Loop of {shown} (given){if length == "1" { "" } else { ": a on air" }}"
}

test "it doesn't start with any other length, and names --lap" {
  length =
    each("0", "0:00", "1:5", "1:60", ":20", "1.5", "80s", "1:00:00:00", "168:00:01", "", "-5")
  Env.arguments = ["log", "--lap", length]
  expect main() == 2 and Stdout.out.is_empty()
  expect Log.lines.any(line => line.contains("--lap"))
}

test "a second list doesn't hide the first" {
  run_as_written()
  io.save("log", log_of(["b v1 1/1"]))
  io.save("l1", "a v1 3\n")
  io.save("l2", "b v1 1\n")
  Env.arguments = ["log", "--expect", "l1", "--expect", "l2"]
  Stdin.after(1s, "q")
  expect main() == 2 and Stdout.out.is_empty()
  expect Log.lines.any(line => line.contains("--expect"))
}

test "no option may be given twice, even with the same value" {
  (option, first, other) =
    each(("--expect", "l1", "l2"), ("--lap", "5", "80"), ("--request", "r1", "r2"))
  Env.arguments = ["log"]
  Env.arguments.append(if each(true, false) { [option, first] } else { ["{option}={first}"] })
  Env.arguments.append([option, each(first, other)])
  expect main() == 2 and Stdout.out.is_empty()
  expect Log.lines.any(line => line.contains("{option} was given twice"))
}

test "two lists can be joined into one" {
  run_as_written()
  io.save("log", log_of(["b v1 1/1"]))
  io.save("both", "a v1 3\n" + "b v1 1\n")
  Env.arguments = ["log", "--expect", "both"]
  Stdin.after(1s, "sq")
  expect main() == 0 and last_screen().contains("1 of 2 complete")
  expect io.read_text("resend-request.txt").lines()[1] == "a v1 1-3/3"
}
