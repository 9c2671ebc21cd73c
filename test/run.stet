// Types into the built program, PROGRAM, on a terminal of its own, and checks what it draws.
// Each step begins in an empty folder, and makes all the files that it needs.
import exec
import file_details
import io
import net
import tasks
import extra/tui

// Plays the program's output on `screen`, which is a terminal emulator, until that shows `text`.
fn wait_for(terminal: net.Conn, edit screen: tui.Pane, text: Str) {
  // A screen with a clock on it never goes quiet, so the limit is on the whole wait.
  deadline = Clock.monotonic() + 30s
  while not screen.frame(0).text().contains(text) {
    output = tasks.limit_waits(deadline - Clock.monotonic(), () => terminal.next()) catch _ { none }
    _ = screen.push(output else panic("it didn't show {text}, but {screen.frame(0).text()}"))
  }
}

// Runs a step, and then removes all that it left.
fn step<E>(body: fn() fails E) {
  if not io.list_names(".").is_empty() { panic("a step needs an empty folder") }
  body()
  for name in io.list_names(".") { io.remove_tree("./{name}") }
}

// The program, with these arguments.
fn command_of(words: List<Text>) -> exec.Command {
  exec.any_program(Env.get("PROGRAM") else panic("PROGRAM isn't set"), words)
}

// Runs a command line, lets `operate` use its terminal, and then quits it.
fn run<E>(command: exec.Command, operate: fn(net.Conn, edit tui.Pane) fails E) {
  options = exec.Start {
    input: :terminal,
    output: :terminal,
    rows: 24,
    columns: 80,
    input_permit: exec.any_input(),
  }

  :started(child) = exec.start(command, options) else panic("it didn't start")
  terminal = Exec.stream(child, :input) else panic("it has no terminal")
  var screen = tui.Pane.new(80, 24, 0)
  operate(terminal, edit screen)
  terminal.add("q".bytes)

  // Read to the end, since it can't end while the terminal's buffer is full.
  while tasks.limit_waits(10s, () => terminal.next()) is not none {}
  if not exec.wait_for_end(child) is :exited(0) { panic("it didn't end cleanly") }
}

const request_file: Path = "resend-request.txt"
const earlier_request = "# resend request, earlier\n"
const large_total = 1_500_000

// Adds an edition that has lost every third piece, and returns the ranges to request for it.
fn log_large_edition() -> Text {
  now = "{Clock.now()}"
  var lines = "", lost = List<Text>()
  for piece in 1..=large_total {
    if piece % 3 == 0 {
      lost.push("{piece}")
    } else {
      lines.add("{now} os.iso v7 {piece}/{large_total}\n")
    }
  }

  io.append_lines("receiver.log", lines)
  lost.join(",")
}

// Follows a log as that grows to a million lines, and saves a request for half a million holes.
fn follow_large_log() {
  io.append_lines("receiver.log", "{Clock.now()} gcc.tar v1 1/3\n")
  run(command_of(["receiver.log"]), (terminal, edit screen) => {
    wait_for(terminal, edit screen, "1/3")
    io.append_lines("receiver.log", "{Clock.now()} gcc.tar v1 3/3\n")
    wait_for(terminal, edit screen, "2/3")

    ranges = log_large_edition()
    wait_for(terminal, edit screen, "1000000/1500000")
    terminal.add("s".bytes)
    wait_for(terminal, edit screen, "Saved a request for 500001 pieces of 2 files")
    request = io.read_text(request_file)
    if request.lines()[1..3] != ["gcc.tar v1 2/3", "os.iso v7 {ranges}/{large_total}"] {
      panic("the request is wrong")
    }
  })
}

// Starts after a log of that size was rotated, with a link among the older logs, and then with one
// of them where the request goes.
fn start_after_rotation() {
  io.save("receiver.log", "{Clock.now()} gcc.tar v1 1/3\n{Clock.now()} gcc.tar v1 3/3\n")
  ranges = log_large_edition()
  io.save(request_file, earlier_request)
  io.make_folders("archive")
  io.rename("receiver.log", "archive/first")
  file_details.make_symlink("archive/first", "receiver.log.1")
  io.save("receiver.log.2", "")
  io.save("receiver.log", "{Clock.now()} gcc.tar v1 2/3\n")

  command = command_of(["receiver.log", "receiver.log.1", "receiver.log.2", "archive/first"])
  run(command, (terminal, edit screen) => {
    wait_for(terminal, edit screen, "3/3")

    // The limits then deny the program these logs' names, which mustn't stop a save.
    io.rename("archive", "moved")
    terminal.add("s".bytes)
    wait_for(terminal, edit screen, "Saved a request for 500000 pieces of 1 file")
  })

  if io.read_text(request_file).lines()[1] != "os.iso v7 {ranges}/{large_total}" {
    panic("the request is wrong after a restart")
  }

  io.save(request_file, "")
  expect_refusal(command_of(["receiver.log", "./resend-request.txt"]), "overwrite the log")
  io.rename("moved/first", request_file)
  expect_refusal(command_of(["receiver.log"]), "isn't a request")
}

fn expect_refusal(command: exec.Command, reason: Str) {
  run(command, (terminal, edit screen) => {
    wait_for(terminal, edit screen, "1/3")
    terminal.add("s".bytes)
    wait_for(terminal, edit screen, reason)
  })
}

const listed_count = 20_000

fn delivery_command(more: List<Text>) -> exec.Command {
  words: List<Text> = ["delivery.log", "--expect", "lists/today"]
  command_of(words + more)
}

// A long list, of which a quarter is never heard and a quarter lacks a piece in the early lines.
// `asked` is the request for those, and the `late` lines bring them.
data Delivery { list: Text, late: Text, asked: List<Text> }

// Writes the list and the early lines.
fn begin_large_delivery() -> Delivery {
  now = "{Clock.now()}"
  var list = "# resend request\n"
  var early = "{now} unwanted v1 1/3\n"
  var late = ""
  var asked = List<Text>()
  for number in 0..listed_count {
    edition = "package-{number}.tar v1"
    list.add("{edition} 2\n")
    arrived = min(number % 4, 2)
    if arrived < 2 {
      asked.push("{edition} {if arrived == 0 { "1-2" } else { "2" }}/2")
    }

    for piece in 1..=2 {
      edit lines = if piece <= arrived { early } else { late }
      lines.add("{now} {edition} {piece}/2\n")
    }
  }

  io.make_folders("lists")
  io.save("lists/today", list)
  io.save("delivery.log", early)
  Delivery { list, late, asked }
}

// Watches it until it has all arrived.
fn watch_large_delivery() {
  Delivery { list, late, asked } = begin_large_delivery()
  file_details.make_symlink("lists/today", "list_link")
  file_details.make_hard_link("lists/today", "list_hard_link")

  for name in ["./lists/today", "list_link", "list_hard_link"] {
    run(delivery_command(["--request", name]), (terminal, edit screen) => {
      wait_for(terminal, edit screen, "10000 of 20000 complete")
      terminal.add("s".bytes)
      wait_for(terminal, edit screen, "overwrite the list")
    })
  }

  if io.read_text("lists/today") != list { panic("the list was changed") }
  run(delivery_command([]), (terminal, edit screen) => {
    wait_for(terminal, edit screen, "Delivery: no estimate for 10,000 files")

    // The limits then deny the program the list's name, which mustn't stop a save.
    io.rename("lists", "old_lists")
    terminal.add("s".bytes)
    wait_for(terminal, edit screen, "Saved a request for 15000 pieces")
    if io.read_text(request_file).lines()[1..asked.size + 1].join("\n") != asked.join("\n") {
      panic("the delivery's request is wrong")
    }

    io.append_lines("delivery.log", late)
    wait_for(terminal, edit screen, "Delivery complete")
  })
}

// Opens a large delivery that has all arrived, with the longest lap, and an older log that has a
// repeat.
fn give_lap() {
  io.append_lines("delivery.log", begin_large_delivery().late)
  now = Clock.now()
  io.save("first.log", "{now - 1h} a v1 1/3\n{now - 59m} a v1 2/3\n{now} a v1 1/3\n")
  run(delivery_command(["first.log", "--lap", "168:00:00"]), (terminal, edit screen) => {
    wait_for(terminal, edit screen, "Loop of 168:00:00 (given): a on air")
    wait_for(terminal, edit screen, "Delivery complete")
  })
}

// The program is given `operand`, which leads to `log`, and that's then moved to `moved_to`.
data Rotation { operand: Path, log: Path, moved_to: Path, has_request: Bool = false, answer: Text }

// The fake disk doesn't apply the program's limits, which decide what it may learn about a link.
fn rotations() -> List<Rotation> {
  [
    Rotation {
      operand: request_file,
      log: request_file,
      moved_to: "old",
      answer: "overwrite the log",
    },
    Rotation { operand: "log", log: "log", moved_to: request_file, answer: "overwrite the log" },
    Rotation { operand: "link", log: request_file, moved_to: "old", answer: "a link could put" },
    Rotation { operand: "log", log: "log", moved_to: "old", answer: "Saved a request for 2" },
    // The request exists, so it's known not to be where the link leads.
    Rotation {
      operand: "link",
      log: "log",
      moved_to: "old",
      has_request: true,
      answer: "Saved a request for 2",
    },
  ]
}

// Presses s just after the log has been moved aside.
fn save_during(rotation: Rotation) {
  io.append_lines(rotation.log, "{Clock.now()} gcc.tar v1 1/3\n")
  file_details.make_symlink(rotation.log, "link")
  if rotation.has_request { io.save(request_file, earlier_request) }
  run(command_of([rotation.operand.display()]), (terminal, edit screen) => {
    wait_for(terminal, edit screen, "1/3")
    written = io.read(rotation.log)
    io.rename(rotation.log, rotation.moved_to)
    terminal.add("s".bytes)
    wait_for(terminal, edit screen, rotation.answer)
    if io.exists(rotation.log) or io.read(rotation.moved_to) != written {
      panic("the log was changed")
    }
  })
}

// The ways in which top/d/log can go from its name.
type Going = log_moved | log_deleted | folder_moved | folder_deleted | folder_made_file | top_moved

fn Going.happen(self) {
  match self {
    :log_moved => io.rename("top/d/log", "top/d/old")
    :log_deleted => io.remove("top/d/log")
    :folder_moved => io.rename("top/d", "top/d.1")
    :folder_deleted | :folder_made_file => io.remove_tree("top/d")
    :top_moved => io.rename("top", "top.1")
  }

  if self is :folder_made_file { io.save("top/d", "") }
}

// Where the log then is, unless it was deleted.
fn Going.destination(self) -> Path? {
  match self {
    :log_moved => "top/d/old"
    :folder_moved => "top/d.1/log"
    :top_moved => "top.1/d/log"
    else => none
  }
}

// Takes the log away from a running program, presses s, and leaves the rest to `operate`.
fn save_after<E>(
  going: Going,
  log: Str,
  request: Path,
  operate: fn(net.Conn, edit tui.Pane) fails E,
) {
  io.make_folders("out")
  io.make_folders("top/d")
  io.save("top/d/log", log)
  run(command_of(["top/d/log", "--request", request.display()]), (terminal, edit screen) => {
    wait_for(terminal, edit screen, if log.is_empty() { "No pieces yet" } else { "1/3" })
    going.happen()
    wait_for(terminal, edit screen, "Waiting for the log")
    terminal.add("s".bytes)
    operate(terminal, edit screen)
  })
}

// However the log has gone, a save goes through. The request has the log's own name, in another
// folder.
fn save_without_log(going: Going) {
  save_after(going, "{Clock.now()} a v1 1/3\n", "out/log", (terminal, edit screen) => {
    wait_for(terminal, edit screen, "Saved a request for 2 pieces")
    if io.read_text("out/log").lines()[1] != "a v1 2-3/3" { panic("wrong after {going}") }

    if going is :folder_made_file { io.remove("top/d") }
    io.make_folders("top/d")
    io.save("top/d/log", "{Clock.now()} a v1 2/3\n")
    terminal.add("s".bytes)
    wait_for(terminal, edit screen, "Saved a request for 1 piece")
    if screen.frame(0).text().contains("Waiting for") { panic("still waiting after {going}") }
  })
}

// An empty file would be replaced, if it weren't known for the log.
fn save_over_moved_log(going: Going) {
  moved = going.destination() else return
  save_after(going, "", moved, (terminal, edit screen) => {
    wait_for(terminal, edit screen, "overwrite the log")
    if not io.read(moved).is_empty() { panic("the log was changed after {going}") }
  })
}

fn save_at_logs_name(going: Going) {
  save_after(going, "", "top/d/log", (terminal, edit screen) => {
    wait_for(terminal, edit screen, "Not saved")
    if io.stat("top/d/log") is not none { panic("the log's name was taken after {going}") }
  })
}

fn main() {
  step(() => follow_large_log())
  step(() => start_after_rotation())
  step(() => watch_large_delivery())
  step(() => give_lap())
  for rotation in rotations() { step(() => save_during(rotation)) }
  for going in Going.all {
    step(() => save_without_log(going))
    step(() => save_over_moved_log(going))
    step(() => save_at_logs_name(going))
  }
}
