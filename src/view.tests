// A Session runs the view with no terminal.
import io
import system { FakeDisk }
import ./logs { log_of }

with Fs, Disk, FileInfo, FileControl = FakeDisk.new()

// The program as the operator meets it.
type Desk { state: App, cursor: Cursor = Cursor {}, session: ui.Session }

fn Desk.new(size: (Int, Int) = (80, 24)) -> Desk {
  var desk = Desk { state: App.new("log"), session: ui.Session.new(size) }
  desk.state.poll()
  _ = desk.screen()
  desk
}

fn Desk.frame(edit self) -> tui.Frame {
  @session.render((edit provider) => with ui.View = edit provider {
    show(edit @state, edit @cursor)
  })
}

// Returns the screen's text, with each run of spaces shortened to one.
fn Desk.screen(edit self) -> Text {
  @frame().text().lines().map(line => line.words().list().join(" ")).join("\n")
}

fn Desk.wait(edit self, time: Duration) { @session.advance(time) }

fn append(text: Str) { io.open_to_write("log").add(text) }

test "the list shows each edition's progress, and follows the log" {
  append(log_of(["a.tar v1 1/2", "a.tar v2 2/2", "a.tar v1 1/2"]))
  var desk = Desk.new()
  expect desk.screen().contains("0 of 2 complete")
  expect desk.screen().contains("a.tar v1 1/2")
  expect desk.screen().contains("a.tar v2 1/2")

  append(log_of(["a.tar v2 1/2"], 3))
  desk.wait(1s)
  expect desk.screen().contains("1 of 2 complete")
  expect desk.screen().contains("a.tar v2 2/2")
}

test "it waits for a log that isn't there yet" {
  var desk = Desk.new()
  expect desk.screen().contains("Waiting for the log: log: no such file or folder")

  append("")
  desk.wait(1s)
  expect desk.screen().contains("No pieces yet in log.")
  expect not desk.screen().contains("Waiting")
}

test "damaged lines are reported, and aren't pieces" {
  append("oops\n" + log_of(["a v1 1/2", "a v1 3/2"]))
  var desk = Desk.new()
  expect desk.screen().contains("Skipped 2 lines. Line 3: expected PIECE/TOTAL")
  expect desk.screen().contains("a v1 1/2")
}
