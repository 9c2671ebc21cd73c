// The screen and its keys.
import io
import system { FakeDisk }
import ./logs { aged_log, append, log_of }
import ./screen/desk {
  Desk, clock_of, desk_after_repeat, down, end_key, left, page_down, page_up, pass_of_a, pass_of_b,
  right,
}

with Fs, Disk, FileInfo, FileControl = FakeDisk.new()

test "the whole screen" {
  var desk = desk_after_repeat()
  desk.session.resize((72, 15))
  _ = desk.press(down)
  expect desk.frame().text().trim_end() == """
    One Way Transfer Watch                                   1 of 2 complete
    Loop of 0:10: a on air → b 0:03
    ╭ Files ───────────────────────────────────────────────────────────────╮
    │  File              Edition Pieces Map          Next hole Complete in │
    │  a                 v1         3/3 ▇▇▇▇▇▇▇▇▇▇▇▇            ✓ complete │
    │▸ b                 v1         4/7 ▇▇····▇▇▇··▇      0:04        0:08 │
    ╰──────────────────────────────────────────────────────────────────────╯
    ╭ b, edition v1 ─────────────────────────────────────╮╭ Next chances ──╮
    │1 ▇▇▇ ··· ··· ▇▇▇ ▇▇▇ ··· ▇▇▇                       ││2-3         0:04│
    │                                                    ││6           0:08│
    │                                                    ││                │
    │▇ here  · missing  × chosen  1 per cell             ││                │
    │3 missing in 2 holes, 0 repeats ignored             ││                │
    ╰────────────────────────────────────────────────────╯╰────────────────╯
    s save request  q quit  ↑↓ file  ←→ hole  0-9 jump  esc clear
    """
}

test "a narrow screen keeps the names, and drops the small maps" {
  append("log", log_of(["python-3.13.tgz v1 1/2"]))
  var desk = Desk.new((50, 16))
  expect desk.screen().contains("▸ python-3.13.tgz v1 1/2 learning")
}

test "arrows and digits choose a hole, and Escape lets it go" {
  append("log", log_of(["a v1 2/10", "a v1 5/10", "a v1 7/10"]))
  var desk = Desk.new()
  (keys, listed) = each(
    ("{right}", "1, 3-4, 6, 8-10"),
    ("{right}{right}", "3-4, 6, 8-10, 1"),
    ("{left}", "8-10, 1, 3-4, 6"),
    ("{left}{left}", "6, 8-10, 1, 3-4"),
    ("{left}{right}", "1, 3-4, 6, 8-10"),
    ("5", "6, 8-10, 1, 3-4"),
  )
  expect desk.press(keys).contains("×××")
  expect desk.listed_holes() == listed
  expect not desk.press("\x1b").contains("×××")
}

test "when the chosen hole is filled, the next one is chosen" {
  append("log", log_of(["a v1 2/3"]))
  var desk = Desk.new()
  _ = desk.press(right)
  desk.receive(["a v1 1/3"])
  expect desk.screen().contains("▇▇▇ ▇▇▇ ×××")
  desk.receive(["a v1 3/3"])
  expect desk.screen().contains("Every piece is here, 0 repeats ignored")
}

type Side = Int where 0 <= it <= 90
type Choices = List<u8> where it.size <= 12

test "any keys work at any size" (columns: Side, rows: Side, choices: Choices) {
  most = Int.max_value()
  append("log", log_of(pass_of_a + pass_of_b.filter(piece => piece != "") + pass_of_a, -12))
  append("log", log_of(["huge v1 {most - 1}/{most}", "huge v1 1/{most}", "one v1 1/1"], -2))
  var desk = Desk.new((columns, rows / 3))
  for choice in choices {
    events = desk.session.active_events()
    desk.session.send_event(events[choice % events.size])
    desk.wait(300ms)
    _ = desk.frame()
  }

  if desk.cursor.edition is some(edition) { expect desk.state.watch.transfers.has(edition) }
}

test "no width cuts a count short so that it reads as another" {
  append("log", log_of(["a v1 1/10"]))
  var desk = Desk.new((each(0..=80), 16))
  for word in desk.screen().replace("│", " ").words() {
    expect not word.starts_with("1/") or word == "1/10" or word.ends_with("…")
  }
}

// The loop takes 80 s, but an outage has hidden one lap.
const hidden_lap: [(Str, Int)] = [
  ("a v1 2", 165),
  ("a v1 3", 155),
  ("a v1 4", 145),
  ("b v1 1", 135),
  ("b v1 3", 115),
  ("b v1 4", 105),
  ("a v1 2", 5),
]

test "a given lap takes the place of one that an outage has doubled" {
  append("log", aged_log(hidden_lap))
  var given = Desk.new(lap: 80s), learned = Desk.new()
  expect given.screen().contains("Loop of 1:20 (given): a on air → b 0:25\n")
  expect given.listed_files() == ["a v1 3/4 1:05 1:05", "b v1 3/4 0:35 0:35"]
  expect given.listed_holes() == "1 1:05"

  expect learned.screen().contains("Loop of 2:40: a on air → b 0:25\n")
  expect learned.listed_files()[0] == "a v1 3/4 2:25 2:25" and learned.listed_holes() == "1 2:25"
}

test "a given lap times the delivery and leaves its request alone, with an older log or without" {
  rotated = each(0, 6)
  io.save("log.1", aged_log(hidden_lap[..rotated]))
  append("log", aged_log(hidden_lap[rotated..]))
  older: List<Path> = if rotated > 0 { ["log.1"] } else { [] }
  list = "a v1 4\nb v1 4"
  var given = Desk.new(older: older, list: list, lap: 80s)
  expect given.delivery() == "0 of 2 complete, Delivery in 1:05"
  expect given.request() == ["a v1 1/4", "b v1 2/4"]

  var learned = Desk.new(older: older, list: list)
  expect learned.request() == ["a v1 1/4", "b v1 2/4"]
}

test "a given lap takes the place of one that a restart has shortened" {
  append("log", aged_log([("a v1 2", 145), ("a v1 3", 135), ("a v1 4", 125)]))
  append("log", aged_log([("b v1 1", 115), ("b v1 2", 105), ("b v1 3", 95), ("b v1 4", 85)]))
  append("log", aged_log([("a v1 2", 65), ("a v1 3", 55), ("a v1 4", 45), ("a v1 2", 5)]))
  var given = Desk.new(lap: 80s), learned = Desk.new()
  expect given.screen().contains("Loop of 1:20 (given): ")
  expect given.listed_files() == ["a v1 3/4 1:05 1:05", "b v1 4/4 ✓ complete"]
  expect learned.screen().contains("Loop of 1:00: ")
  expect learned.listed_files() == ["a v1 3/4 0:45 0:45", "b v1 4/4 ✓ complete"]
}

test "the link is silent after three given laps" {
  append("log", aged_log(hidden_lap.map(((piece, age)) => (piece, age + 300))))
  var given = Desk.new(lap: 80s), learned = Desk.new()
  expect given.listed_files() == ["a v1 3/4 off air", "b v1 3/4 off air"]
  expect given.screen().contains("Loop: the link is silent")
  expect learned.listed_files() == ["a v1 3/4 0:05 0:05", "b v1 3/4 0:55 0:55"]
}

test "an edition that doesn't fit in the given lap reads learning, and its caption says why" {
  append("log", aged_log(hidden_lap))
  seconds = each(30, 10, 2)
  var desk = Desk.new(lap: 1s * seconds)
  expect desk.listed_files() == ["a v1 3/4 learning", "b v1 3/4 off air"]
  expect desk.screen().contains("No countdown: it takes too long to fit in the loop.")
  expect desk.screen().contains("\nLoop of {clock_of(seconds)} (given)\n")
}

test "a given lap is believed even if it's far longer than the log's" {
  append("log", aged_log(hidden_lap))
  var desk = Desk.new(lap: 1h)
  expect desk.screen().contains("Loop of 1:00:00 (given): ")
  expect desk.listed_files() == ["a v1 3/4 59:45 59:45", "b v1 3/4 57:55 57:55"]
}

test "a given lap starts no countdown from one pass, an echo, a copy or a file of one piece" {
  extra: List<Str> = each([], ["b v1 4/4"], ["b v1 3/4"], ["c v1 1/1", "d v1 1/1", "c v1 1/1"])
  append("log", aged_log(hidden_lap[..6]) + log_of(extra, -104))
  io.save("copy", io.read("log"))
  var desk = Desk.new(older: ["copy"], list: "a v1 4\nb v1 4", lap: 80s)
  expect desk.screen().contains("Loop: waiting for it to repeat")
  expect desk.listed_files()[..2] == ["a v1 3/4 learning", "b v1 3/4 learning"]
  expect desk.delivery() == "0 of 2 complete, Delivery: no estimate for 2 files"
  expect desk.listed_holes() == "1"

  append("log", aged_log(hidden_lap[6..]))
  desk.wait(1s)
  expect desk.delivery() == "0 of 2 complete, Delivery in 1:04"
}

test "End, Page Up and Page Down choose a file" {
  append("log", log_of(["f1 v1 1/2", "f2 v1 1/2", "f3 v1 1/2"], -2))
  var desk = Desk.new((80, 24))
  for (key, order) in [(end_key, "f1 f2 ▸f3"), (page_up, "▸f1 f2 f3"), (page_down, "f1 f2 ▸f3")] {
    _ = desk.press(key)
    expect desk.row_order() == order
  }
}

test "the map needs 72 columns, and the next hole needs 60" {
  append("log", log_of(["a v1 1/2"]))
  (width, titles) = each(
    (72, "Map Next hole Complete in"),
    (71, "Next hole Complete in"),
    (60, "Next hole Complete in"),
    (59, "Complete in"),
  )
  var desk = Desk.new((width, 24))
  expect desk.screen().lines()[3] == "│ File Edition Pieces {titles} │"
}
