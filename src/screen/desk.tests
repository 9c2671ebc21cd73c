// A Desk runs the whole screen with no terminal, on a log that's named "log". This also has the
// keys and the loops that several subjects' tests share.
import io
import extra/term_ui as ui
import extra/tui
import /src/app { App }
import /src/logs { append, start }
import /src/rhythm { Lap }
import /src/view { Cursor, show, theme }

// The program as the operator meets it.
pub data Desk { state: App, cursor: Cursor = Cursor {}, session: ui.Session, now: Moment = start }

pub fn Desk.new(
  size: (Int, Int) = (80, 24),
  older: [Path] = [],
  list: Str? = none,
  lap: Lap? = none,
) -> Desk {
  if list is some(text) { io.save("list", text) }
  list_file: Path? = if list is none { none } else { "list" }
  state = App.new("log", "request", older, list_file, lap)
  var desk = Desk { state, session: ui.Session.new(size, theme) }
  desk.state.poll()
  _ = desk.screen()
  desk
}

pub fn Desk.wait(edit self, time: Duration) {
  @session.advance(time)
  @now += time
}

// Logs a piece each second, as the clock goes on. An empty one is lost.
pub fn Desk.receive(edit self, pieces: [Str]) {
  for piece in pieces {
    @wait(1s)
    if not piece.is_empty() { append("log", "{@now} {piece}\n") }
    _ = @screen()
  }
}

pub fn Desk.press(edit self, keys: Str) -> Text {
  @session.send_keys(keys)
  @screen()
}

pub const up = "\x1b[A"
pub const down = "\x1b[B"
pub const right = "\x1b[C"
pub const left = "\x1b[D"
pub const home = "\x1b[H"
pub const end_key = "\x1b[F"
pub const page_up = "\x1b[5~"
pub const page_down = "\x1b[6~"

// Returns what a terminal sends for a click on this file's row.
pub fn Desk.click_on(edit self, file: Str) -> Text {
  line = @screen().lines().find_where(text => text.contains(" {file} v1 ")) else panic("no row")
  "\x1b[<0;20;{line + 1}M"
}

// Presses s, and returns the request without its comments.
pub fn Desk.request(edit self) -> List<Text> {
  expect @press("s").contains("Saved a request")
  io.read_text("request").lines().filter(line => not line.starts_with("#")).map(line => copy line)
}

pub fn Desk.frame(edit self) -> tui.Frame {
  @session.render((edit provider) => with ui.View = edit provider {
    show(edit @state, edit @cursor, @now)
  })
}

// Returns the screen's text, with each run of spaces shortened to one.
pub fn Desk.screen(edit self) -> Text {
  @frame().text().lines().map(line => line.words().list().join(" ")).join("\n")
}

// Returns the list's rows without their maps, as in "b v1 4/7 0:04 0:08".
pub fn Desk.listed_files(edit self) -> List<Text> {
  lines = @screen().lines()
  top = lines.find_where(line => line.starts_with("╭")) else panic("the list has no border")
  end = lines.find_where(line => line.starts_with("╰")) else panic("the list has no border")
  lines[top + 2..end].map(line => {
    words = line.replace("│", " ").replace("▸", " ")
    words.words().filter(word => not ["▇", "▄", "·"].any(mark => word.starts_with(mark))).join(" ")
  })
}

// Returns the list of holes, from the top.
pub fn Desk.listed_holes(edit self) -> Text {
  rows = @screen().lines().filter_map(line => line.cut_text("││").1)
  rows.map(row => row.trim_suffix("│").trim()).filter(row => not row.is_empty()).join(", ")
}

// Returns each row's file, with a pointer at the chosen one, as in "c a ▸b x".
pub fn Desk.row_order(edit self) -> Text {
  screen = @screen()
  files = @listed_files().map(row => copy row.cut(' ').0)
  files.map(file => "{if screen.contains("│▸ {file} ") { "▸" } else { "" }}{file}").join(" ")
}

// Returns the header's count and the delivery's line, as in "3 of 3 complete, Delivery complete".
pub fn Desk.delivery(edit self) -> Text {
  lines = @screen().lines()
  "{lines[0].words().list().last_items(4).join(" ")}, {lines[2]}"
}

pub fn has_countdown(screen: Str) -> Bool { screen.contains("0:") or screen.contains("now") }

pub fn clock_of(seconds: Int) -> Text { "{seconds / 60}:{(seconds % 60).zero_pad(2)}" }

pub const pass_of_a: [Str] = ["a v1 1/3", "a v1 2/3", "a v1 3/3"]
pub const pass_of_b: [Str] = ["b v1 1/7", "", "", "b v1 4/7", "b v1 5/7", "", "b v1 7/7"]

// The loop takes 10 s, and its first repeat has just arrived.
pub fn desk_after_repeat() -> Desk {
  var desk = Desk.new()
  desk.receive(pass_of_a + pass_of_b + pass_of_a[..1])
  desk
}

// The loop takes 80 s. The piece that a lacks is due in 5 s, and b's in 35 s.
pub const slow_loop: [(Str, Int)] = [
  ("a v1 1", 95),
  ("a v1 2", 85),
  ("a v1 4", 65),
  ("b v1 1", 55),
  ("b v1 3", 35),
  ("b v1 4", 25),
  ("a v1 1", 15),
  ("a v1 2", 5),
]

// Three of these differ in just one way from the first.
pub const editions = [("a v1", 3), ("a v2", 3), ("b v1", 3), ("a v1", 2), ("c v1", 1), ("d v1", 12)]

pub type Length = Int where 1 <= it <= 30
