// Types into the built program, PROGRAM, on a terminal of its own, and checks what it draws.
//
// It follows a log as that grows to a million lines, and saves a request for half a million holes.
import exec
import io
import net
import settings
import tasks
import extra/tui

// Plays the program's output on `screen`, which is a terminal emulator, until that shows `text`.
fn wait_for(terminal: net.Conn, edit screen: tui.Pane, text: Str) {
  while not screen.frame(0).text().contains(text) {
    output = tasks.limit_waits(10s, () => terminal.next()) catch _ { none }
    _ = screen.push(output else panic("it didn't show {text}, but {screen.frame(0).text()}"))
  }
}

const large_total = 1_500_000

// Adds an edition that has lost every third piece, and returns the ranges to request for it.
fn log_large_edition() -> Text {
  now = "{Clock.now()}"
  var lines = "", lost = List<Text>()
  for piece in 1..=large_total {
    if piece % 3 == 0 {
      lost.push("{piece}")
    } else {
      lines.add("{now} os.iso v7 {piece}/{large_total}\n")
    }
  }

  io.append_lines("receiver.log", lines)
  lost.join(",")
}

fn main() {
  program = settings.program("PROGRAM") else panic("PROGRAM isn't set")
  options = exec.Start {
    input: :terminal,
    output: :terminal,
    rows: 24,
    columns: 80,
    input_permit: exec.any_input(),
  }

  io.append_lines("receiver.log", "{Clock.now()} gcc.tar v1 1/3\n")
  :started(child) = exec.start("{program} receiver.log", options) else panic("it didn't start")
  terminal = Exec.stream(child, :input) else panic("it has no terminal")
  var screen = tui.Pane.new(80, 24, 0)
  wait_for(terminal, edit screen, "1/3")
  io.append_lines("receiver.log", "{Clock.now()} gcc.tar v1 3/3\n")
  wait_for(terminal, edit screen, "2/3")

  ranges = log_large_edition()
  wait_for(terminal, edit screen, "1000000/1500000")
  terminal.add("s".bytes)
  wait_for(terminal, edit screen, "Saved a request for 500001 pieces of 2 files")
  request = io.read_text("resend-request.txt")
  if request.lines()[1..3] != ["gcc.tar v1 2/3", "os.iso v7 {ranges}/{large_total}"] {
    panic("the request is wrong")
  }

  terminal.add("q".bytes)

  // Read to the end, since it can't end while the terminal's buffer is full.
  while tasks.limit_waits(10s, () => terminal.next()) is not none {}
  if not exec.wait_for_end(child) is :exited(0) { panic("it didn't end cleanly") }
}
