// A Session runs the view with no terminal.
import io
import system { FakeDisk }
import ./logs { log_of, start }

with Fs, Disk, FileInfo, FileControl = FakeDisk.new()

// The program as the operator meets it.
type Desk { state: App, cursor: Cursor = Cursor {}, session: ui.Session, now: Moment = start }

fn Desk.new(size: (Int, Int) = (80, 24)) -> Desk {
  var desk = Desk { state: App.new("log", "request"), session: ui.Session.new(size) }
  desk.state.poll()
  _ = desk.screen()
  desk
}

fn Desk.frame(edit self) -> tui.Frame {
  @session.render((edit provider) => with ui.View = edit provider {
    show(edit @state, edit @cursor, @now)
  })
}

// Returns the screen's text, with each run of spaces shortened to one.
fn Desk.screen(edit self) -> Text {
  @frame().text().lines().map(line => line.words().list().join(" ")).join("\n")
}

fn Desk.wait(edit self, time: Duration) {
  @session.advance(time)
  @now += time
}

fn Desk.press(edit self, keys: Str) -> Text {
  @session.send_keys(keys)
  @screen()
}

fn append(text: Str) { io.open_to_write("log").add(text) }

test "the list shows each edition's progress, and follows the log" {
  append(log_of(["a.tar v1 1/2", "a.tar v2 2/2", "a.tar v1 1/2"]))
  var desk = Desk.new()
  expect desk.screen().contains("0 of 2 complete")
  expect desk.screen().contains("a.tar v1 1/2")
  expect desk.screen().contains("a.tar v2 1/2")

  append(log_of(["a.tar v2 1/2"], 3))
  desk.wait(1s)
  expect desk.screen().contains("1 of 2 complete")
  expect desk.screen().contains("a.tar v2 2/2")
}

test "it waits for a log that isn't there yet" {
  var desk = Desk.new()
  expect desk.screen().contains("Waiting for the log: log: no such file or folder")

  append("")
  desk.wait(1s)
  expect desk.screen().contains("No pieces yet in log.")
  expect not desk.screen().contains("Waiting")
}

test "damaged lines are reported, and aren't pieces" {
  append("oops\n" + log_of(["a v1 1/2", "a v1 3/2"]))
  var desk = Desk.new()
  expect desk.screen().contains("Skipped 2 lines. Line 3: expected PIECE/TOTAL")
  expect desk.screen().contains("a v1 1/2")
}

test "s saves a request that takes in the log's very last line" {
  append(log_of(["a v1 1/5"]))
  var desk = Desk.new()
  append(log_of(["a v1 4/5"], 1))
  expect desk.press("s").contains("Saved a request for 3 pieces of 1 file in request")
  expect io.read_text("request").contains("\na v1 2-3,5/5\n")
  expect not desk.press("\x1b").contains("Saved")
}

test "a save that fails says so, and keeps the earlier request" {
  append(log_of(["a v1 1/5"]))
  io.save("request", "earlier")
  var desk = Desk.new()
  Fs.free_bytes = 0
  expect desk.press("s").contains("Not saved: request: ")
  expect io.read_text("request") == "earlier"
}

test "no request is saved from a log that can't be read" {
  var desk = Desk.new()
  expect desk.press("s").contains("Not saved: the log hasn't been read to its end")
  expect not io.exists("request")
}

test "no request is saved from the first part of a long log" {
  append("#{"-".repeat(999)}\n".repeat(9000) + log_of(["a v1 1/2"]))
  var desk = Desk.new()
  expect desk.press("s").contains("Not saved: the log hasn't been read to its end")
  expect desk.screen().contains("Reading the log") and not io.exists("request")

  desk.wait(1ms)
  expect desk.press("s").contains("Saved a request for 1 piece of 1 file")
}

// Logs a piece each second, as the clock goes on. An empty one is lost.
fn Desk.receive(edit self, pieces: [Str]) {
  for piece in pieces {
    @wait(1s)
    if not piece.is_empty() { append("{@now} {piece}\n") }
    _ = @screen()
  }
}

const pass_of_a: [Str] = ["a v1 1/3", "a v1 2/3", "a v1 3/3"]
const pass_of_b: [Str] = ["b v1 1/7", "", "", "b v1 4/7", "b v1 5/7", "", "b v1 7/7"]

fn has_countdown(screen: Str) -> Bool { screen.contains("0:") or screen.contains("now") }

// The loop takes 10 s, and its first repeat has just arrived.
fn desk_after_repeat() -> Desk {
  var desk = Desk.new()
  desk.receive(pass_of_a + pass_of_b + pass_of_a[..1])
  desk
}

test "no countdown appears before a repeat" {
  var desk = Desk.new()
  for piece in pass_of_a + pass_of_b {
    desk.receive([piece])

    // The first line has the time since the last piece.
    expect not has_countdown(desk.screen().lines()[1..].join("\n"))
  }

  expect desk.screen().contains("Loop: waiting for it to repeat")
  expect desk.screen().contains("learning")
}

test "after a repeat, it shows the loop's order and counts down" {
  var desk = desk_after_repeat()
  expect desk.screen().contains("Loop of 0:10: a on air → b 0:03\n")
  expect desk.screen().contains("✓ complete")
  expect desk.screen().contains(" 0:04 0:08")

  desk.receive(pass_of_a[1..] + ["b v1 1/7", "b v1 2/7", "b v1 3/7"])
  expect desk.screen().contains("Loop of 0:10: b on air → a 0:05\n")
  expect desk.screen().contains(" 0:03 0:03")
}

test "a silent link is shown, and its countdowns stop" {
  var desk = desk_after_repeat()
  desk.wait(90s)
  expect desk.screen().contains("last piece 1:30 ago")
  expect desk.screen().contains("Loop: the link is silent") and desk.screen().contains("off air")
  expect not has_countdown(desk.screen().lines()[1..].join("\n"))
}
