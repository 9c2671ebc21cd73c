// The screen's layout and its keys. The tests of what it says are in screen/, by subject.
import system { FakeDisk }
import ./logs { append, log_of }
import ./screen/desk {
  Desk, desk_after_repeat, down, end_key, left, page_down, page_up, pass_of_a, pass_of_b, right,
}

with Fs, Disk, FileInfo, FileControl = FakeDisk.new()

type Side = Int where 0 <= it <= 90
type Choices = List<u8> where it.size <= 12

test "the whole screen" {
  var desk = desk_after_repeat()
  desk.session.resize((72, 15))
  _ = desk.press(down)
  expect desk.frame().text().trim_end() == """
    One Way Transfer Watch                                   1 of 2 complete
    Loop of 0:10: a on air → b 0:03
    ╭ Files ───────────────────────────────────────────────────────────────╮
    │  File              Edition Pieces Map          Next hole Complete in │
    │  a                 v1         3/3 ▇▇▇▇▇▇▇▇▇▇▇▇            ✓ complete │
    │▸ b                 v1         4/7 ▇▇····▇▇▇··▇      0:04        0:08 │
    ╰──────────────────────────────────────────────────────────────────────╯
    ╭ b, edition v1 ─────────────────────────────────────╮╭ Next chances ──╮
    │1 ▇▇▇ ··· ··· ▇▇▇ ▇▇▇ ··· ▇▇▇                       ││2-3         0:04│
    │                                                    ││6           0:08│
    │                                                    ││                │
    │▇ here  · missing  × chosen  1 per cell             ││                │
    │3 missing in 2 holes, 0 repeats ignored             ││                │
    ╰────────────────────────────────────────────────────╯╰────────────────╯
    s save request  q quit  ↑↓ file  ←→ hole  0-9 jump  esc clear
    """
}

test "a narrow screen keeps the names, and drops the small maps" {
  append("log", log_of(["python-3.13.tgz v1 1/2"]))
  var desk = Desk.new((50, 16))
  expect desk.screen().contains("▸ python-3.13.tgz v1 1/2 learning")
}

test "the map needs 72 columns, and the next hole needs 60" {
  append("log", log_of(["a v1 1/2"]))
  (width, titles) = each(
    (72, "Map Next hole Complete in"),
    (71, "Next hole Complete in"),
    (60, "Next hole Complete in"),
    (59, "Complete in"),
  )
  var desk = Desk.new((width, 24))
  expect desk.screen().lines()[3] == "│ File Edition Pieces {titles} │"
}

test "no width cuts a count short so that it reads as another" {
  append("log", log_of(["a v1 1/10"]))
  var desk = Desk.new((each(0..=80), 16))
  for word in desk.screen().replace("│", " ").words() {
    expect not word.starts_with("1/") or word == "1/10" or word.ends_with("…")
  }
}

test "End, Page Up and Page Down choose a file" {
  append("log", log_of(["f1 v1 1/2", "f2 v1 1/2", "f3 v1 1/2"], -2))
  var desk = Desk.new((80, 24))
  for (key, order) in [(end_key, "f1 f2 ▸f3"), (page_up, "▸f1 f2 f3"), (page_down, "f1 f2 ▸f3")] {
    _ = desk.press(key)
    expect desk.row_order() == order
  }
}

test "arrows and digits choose a hole, and Escape lets it go" {
  append("log", log_of(["a v1 2/10", "a v1 5/10", "a v1 7/10"]))
  var desk = Desk.new()
  (keys, listed) = each(
    ("{right}", "1, 3-4, 6, 8-10"),
    ("{right}{right}", "3-4, 6, 8-10, 1"),
    ("{left}", "8-10, 1, 3-4, 6"),
    ("{left}{left}", "6, 8-10, 1, 3-4"),
    ("{left}{right}", "1, 3-4, 6, 8-10"),
    ("5", "6, 8-10, 1, 3-4"),
  )
  expect desk.press(keys).contains("×××")
  expect desk.listed_holes() == listed
  expect not desk.press("\x1b").contains("×××")
}

test "when the chosen hole is filled, the next one is chosen" {
  append("log", log_of(["a v1 2/3"]))
  var desk = Desk.new()
  _ = desk.press(right)
  desk.receive(["a v1 1/3"])
  expect desk.screen().contains("▇▇▇ ▇▇▇ ×××")
  desk.receive(["a v1 3/3"])
  expect desk.screen().contains("Every piece is here, 0 repeats ignored")
}

test "any keys work at any size" (columns: Side, rows: Side, choices: Choices) {
  most = Int.max_value()
  append("log", log_of(pass_of_a + pass_of_b.filter(piece => piece != "") + pass_of_a, -12))
  append("log", log_of(["huge v1 {most - 1}/{most}", "huge v1 1/{most}", "one v1 1/1"], -2))
  var desk = Desk.new((columns, rows / 3))
  for choice in choices {
    events = desk.session.active_events()
    desk.session.send_event(events[choice % events.size])
    desk.wait(300ms)
    _ = desk.frame()
  }

  if desk.cursor.edition is some(edition) { expect desk.state.watch.transfers.has(edition) }
}
