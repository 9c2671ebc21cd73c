// The screen and its keys.
import io
import random
import system { FakeDisk }
import ./logs { aged_log, append, log_of, pieces_asked }
import ./rhythm { Lap }
import ./screen/desk {
  Desk, Length, clock_of, desk_after_repeat, down, end_key, home, left, page_down, page_up,
  pass_of_a, pass_of_b, right, slow_loop, up,
}

with Fs, Disk, FileInfo, FileControl = FakeDisk.new()

test "the whole screen" {
  var desk = desk_after_repeat()
  desk.session.resize((72, 15))
  _ = desk.press(down)
  expect desk.frame().text().trim_end() == """
    One Way Transfer Watch                                   1 of 2 complete
    Loop of 0:10: a on air → b 0:03
    ╭ Files ───────────────────────────────────────────────────────────────╮
    │  File              Edition Pieces Map          Next hole Complete in │
    │  a                 v1         3/3 ▇▇▇▇▇▇▇▇▇▇▇▇            ✓ complete │
    │▸ b                 v1         4/7 ▇▇····▇▇▇··▇      0:04        0:08 │
    ╰──────────────────────────────────────────────────────────────────────╯
    ╭ b, edition v1 ─────────────────────────────────────╮╭ Next chances ──╮
    │1 ▇▇▇ ··· ··· ▇▇▇ ▇▇▇ ··· ▇▇▇                       ││2-3         0:04│
    │                                                    ││6           0:08│
    │                                                    ││                │
    │▇ here  · missing  × chosen  1 per cell             ││                │
    │3 missing in 2 holes, 0 repeats ignored             ││                │
    ╰────────────────────────────────────────────────────╯╰────────────────╯
    s save request  q quit  ↑↓ file  ←→ hole  0-9 jump  esc clear
    """
}

test "a narrow screen keeps the names, and drops the small maps" {
  append("log", log_of(["python-3.13.tgz v1 1/2"]))
  var desk = Desk.new((50, 16))
  expect desk.screen().contains("▸ python-3.13.tgz v1 1/2 learning")
}

test "arrows and digits choose a hole, and Escape lets it go" {
  append("log", log_of(["a v1 2/10", "a v1 5/10", "a v1 7/10"]))
  var desk = Desk.new()
  (keys, listed) = each(
    ("{right}", "1, 3-4, 6, 8-10"),
    ("{right}{right}", "3-4, 6, 8-10, 1"),
    ("{left}", "8-10, 1, 3-4, 6"),
    ("{left}{left}", "6, 8-10, 1, 3-4"),
    ("{left}{right}", "1, 3-4, 6, 8-10"),
    ("5", "6, 8-10, 1, 3-4"),
  )
  expect desk.press(keys).contains("×××")
  expect desk.listed_holes() == listed
  expect not desk.press("\x1b").contains("×××")
}

test "when the chosen hole is filled, the next one is chosen" {
  append("log", log_of(["a v1 2/3"]))
  var desk = Desk.new()
  _ = desk.press(right)
  desk.receive(["a v1 1/3"])
  expect desk.screen().contains("▇▇▇ ▇▇▇ ×××")
  desk.receive(["a v1 3/3"])
  expect desk.screen().contains("Every piece is here, 0 repeats ignored")
}

type Side = Int where 0 <= it <= 90
type Choices = List<u8> where it.size <= 12

test "any keys work at any size" (columns: Side, rows: Side, choices: Choices) {
  most = Int.max_value()
  append("log", log_of(pass_of_a + pass_of_b.filter(piece => piece != "") + pass_of_a, -12))
  append("log", log_of(["huge v1 {most - 1}/{most}", "huge v1 1/{most}", "one v1 1/1"], -2))
  var desk = Desk.new((columns, rows / 3))
  for choice in choices {
    events = desk.session.active_events()
    desk.session.send_event(events[choice % events.size])
    desk.wait(300ms)
    _ = desk.frame()
  }

  if desk.cursor.edition is some(edition) { expect desk.state.watch.transfers.has(edition) }
}

test "no width cuts a count short so that it reads as another" {
  append("log", log_of(["a v1 1/10"]))
  var desk = Desk.new((each(0..=80), 16))
  for word in desk.screen().replace("│", " ").words() {
    expect not word.starts_with("1/") or word == "1/10" or word.ends_with("…")
  }
}

const three_files = "a v1 3\nb v1 4\nc v1 1\na v1 3\n"
const first_arrivals: [Str] = ["x v1 1/2", "a v1 1/3", "a v1 2/3", "a v1 3/3", "b v1 2/4"]

test "every listed edition has a row from the start, with one hole" {
  append("log", "")
  var desk = Desk.new(list: three_files)
  expect desk.listed_files() == ["a v1 0/3 not heard", "b v1 0/4 not heard", "c v1 0/1 not heard"]
  expect desk.listed_holes() == "1-3" and desk.screen().contains("3 missing in 1 hole")
  expect desk.delivery() == "0 of 3 complete, Delivery: no estimate for 3 files"
  expect desk.request() == ["a v1 1-3/3", "b v1 1-4/4", "c v1 1/1"]
}

test "unfinished editions come first, then complete ones, and then those that aren't listed" {
  rotated = each(0, 3)
  io.save("log.1", log_of(first_arrivals[..rotated], -5))
  append("log", log_of(first_arrivals[rotated..], rotated - 5))
  var desk = Desk.new(older: if rotated > 0 { ["log.1"] } else { [] }, list: three_files)
  expect desk.listed_files()
    == ["b v1 1/4 learning", "c v1 0/1 not heard", "a v1 3/3 ✓ complete", "x v1 1/2 not listed"]
  expect desk.screen().contains("▸ b v1")
  expect desk.delivery() == "1 of 3 complete, Delivery: no estimate for 2 files"
  expect desk.request() == ["b v1 1,3-4/4", "c v1 1/1"]
}

test "an edition that isn't listed teaches the loop and keeps its map, but has no countdown" {
  append("log", aged_log(slow_loop))
  var desk = Desk.new(list: "b v1 4")
  expect desk.listed_files() == ["b v1 3/4 0:35 0:35", "a v1 3/4 not listed"]
  expect desk.screen().contains("Loop of 1:20: a on air → b 0:25\n")
  expect desk.listed_holes() == "2 0:35"

  expect desk.press(down).contains("▸▇▇▇ ▇▇▇ ··· ▇▇▇")
  expect desk.listed_holes() == "3" and desk.screen().contains("it isn't on the list")
}

test "a whole edition that isn't listed doesn't stand in for the one that it replaced" {
  append("log", log_of(["d v1 1/2", "d v2 2/2", "d v3 1/2", "d v3 2/2"], -4))
  var desk = Desk.new(list: "d v2 2")
  expect desk.listed_files() == ["d v2 1/2 replaced", "d v1 1/2 not listed", "d v3 2/2 not listed"]
  expect desk.delivery() == "0 of 1 complete, Delivery: no estimate for 1 file"
}

test "a listed edition reads check total while it has only been heard with another" {
  append("log", log_of(["a v1 1/1"]))
  var desk = Desk.new(list: "a v1 12")
  expect desk.listed_files() == ["a v1 0/12 check total", "a v1 1/1 not listed"]

  desk.receive(["a v1 2/12"])
  expect desk.listed_files() == ["a v1 1/12 learning", "a v1 1/1 not listed"]
  expect not desk.press(down).contains("Every piece is here")
}

test "a listed edition that's cut short is unfinished, and the screen says that it's requested" {
  append("log", log_of(["a v1 1/1", "a v1 2/12"], -2))
  var desk = Desk.new(list: "a v1 1")
  expect desk.listed_files() == ["a v1 1/1 cut short", "a v1 1/12 not listed"]
  expect desk.delivery() == "0 of 1 complete, Delivery: no estimate for 1 file"
  expect desk.screen().contains("Requested whole: its only line seems to be cut short.")
}

const rest_of_b: [Str] = ["b v1 1/4", "b v1 3/4", "b v1 4/4"]

test "the top row is chosen until the operator chooses" {
  append("log", log_of(first_arrivals, -5))
  var desk = Desk.new(list: three_files)
  _ = desk.press(each("", "s", "\x1b"))
  desk.receive(rest_of_b)
  expect desk.row_order() == "▸c a b x" and desk.screen().contains("c, edition v1")
}

test "a choice of a file or a hole stays with its edition as the rows move" {
  append("log", log_of(first_arrivals, -5))
  var desk = Desk.new(list: three_files)
  _ = desk.press(each(right, left, "5", "{right}\x1b", "{down}{up}", up, home, desk.click_on("b")))
  desk.receive(rest_of_b)
  expect desk.row_order() == "c a ▸b x" and desk.screen().contains("b, edition v1")

  desk.receive(["c v1 1/1"])
  expect desk.row_order() == "a ▸b c x"
  expect desk.delivery() == "3 of 3 complete, Delivery complete"
  expect desk.request().is_empty()

  _ = desk.press(each(down, desk.click_on("c")))
  expect desk.row_order() == "a b ▸c x"
}

test "a hole can be chosen before its edition is heard" {
  append("log", "")
  var desk = Desk.new(list: three_files)
  expect desk.press("{down}5").contains("××× ××× ××× ×××")
  desk.receive(first_arrivals)
  expect desk.row_order() == "▸b c a x" and desk.screen().contains("··· ▇▇▇ ××× ×××")
}

test "the chosen row stays in view when it moves to the end of a long list" {
  append("log", "")
  var desk = Desk.new(list: List.filled_by(300, i => "f{i} v1 1\n").join(""))
  _ = desk.press(down)
  desk.receive(["f1 v1 1/1"])
  expect desk.row_order().ends_with("f299 ▸f1")
}

test "the delivery's countdown is the longest of its editions', if they all have one" {
  append("log", aged_log(slow_loop))
  (a, b) = ("a v1 3/4 0:05 0:05", "b v1 3/4 0:35 0:35")
  (list, rows, delivery) = each(
    ("a v1 4\nb v1 4", "{a}, {b}", "0 of 2 complete, Delivery in 0:35"),
    ("b v1 4\na v1 4", "{b}, {a}", "0 of 2 complete, Delivery in 0:35"),
    ("b v1 4", "{b}, a v1 3/4 not listed", "0 of 1 complete, Delivery in 0:35"),
    ("a v1 4", "{a}, b v1 3/4 not listed", "0 of 1 complete, Delivery in 0:05"),
    (
      "a v1 4\nb v1 4\nc v1 1",
      "{a}, {b}, c v1 0/1 not heard",
      "0 of 3 complete, Delivery: no estimate for 1 file",
    ),
  )
  var desk = Desk.new(list: list)
  expect desk.listed_files().join(", ") == rows and desk.delivery() == delivery
}

test "a delivery is due now for a second, then starts over, and has no estimate once it's off air" {
  append("log", aged_log(slow_loop))
  var desk = Desk.new(list: "a v1 4")
  desk.wait(5s)
  expect desk.delivery() == "0 of 1 complete, Delivery due now"
  desk.wait(1s)
  expect desk.delivery() == "0 of 1 complete, Delivery in 1:19"
  desk.wait(4m)
  expect desk.delivery() == "0 of 1 complete, Delivery: no estimate for 1 file"
}

// A plain model of a delivery. An edition is its name and its total, as in ("a v1", 3), and `heard`
// has the piece on each of its lines.
type Ledger { listed: List<(Text, Int)>, heard: Map<(Text, Int), List<Int>> = Map() }

fn Ledger.count(self, edition: (Text, Int)) -> Int {
  if @heard.get(edition) is some(pieces) { Set.of(pieces).size } else { 0 }
}

fn Ledger.lacking(self, edition: (Text, Int)) -> List<Text> {
  (name, total) = edition
  is_cut_short = @heard.get(edition)?.size == 1
    and @heard.any(
      (other, _) => other.0 == name and other.1 > total and "{other.1}".starts_with("{total}")
    )
  List
    .filled_by(total, i => i + 1)
    .filter(piece => is_cut_short or @heard.get(edition)?.has(piece) != true)
    .map(piece => "{name} {piece}/{total}")
}

// Returns none if the row's last word depends on the loop.
fn Ledger.word(self, edition: (Text, Int)) -> Text? {
  if not @listed.has(edition) { return "not listed" }
  if @lacking(edition).is_empty() { return "✓ complete" }
  if @heard.has(edition) { return none }
  if @heard.any((other, _) => other.0 == edition.0) { "check total" } else { "not heard" }
}

fn expect_delivery(edit desk: Desk, ledger: Ledger) {
  unfinished = ledger.listed.filter(edition => not ledger.lacking(edition).is_empty())
  complete = ledger.listed.filter(edition => not unfinished.has(edition))
  order =
    unfinished + complete + ledger.heard.keys().filter(edition => not ledger.listed.has(edition))

  rows = desk.listed_files()
  expect rows.size == order.size
  for index, edition in order {
    rest = rows[index].strip_prefix("{edition.0} {ledger.count(edition)}/{edition.1} ")
    expect rest is not none
    if ledger.word(edition) is some(word) {
      expect rest == word
    } else {
      expect ["not listed", "✓ complete", "check total", "not heard"].all(other => rest != other)
    }
  }

  line = delivery_line_for(rows[..unfinished.size])
  expect desk.delivery() == "{complete.size} of {ledger.listed.size} complete, {line}"
  expect pieces_asked(desk.request().join("\n"))
    == ledger.listed.flat_map(edition => ledger.lacking(edition))
}

// Works the line out as the operator would, from the unfinished rows.
fn delivery_line_for(rows: [Text]) -> Text {
  times = rows.filter_map(row => row.words().last()).filter(word => word == "now" or word.has(':'))
  if times.size < rows.size {
    return "Delivery: no estimate for {(rows.size - times.size).with_noun("file")}"
  }

  if rows.is_empty() { return "Delivery complete" }
  clocks = times.filter(time => time != "now")
  longest = clocks.max_by(time => (time.size, time)) else return "Delivery due now"
  "Delivery in {longest}"
}

// Two of these have another's name and tag, and one of those could be a line that was cut short.
const sent_editions = [
  ("a v1", 3),
  ("a v1", 2),
  ("a v2", 3),
  ("b v1", 4),
  ("c v1", 10),
  ("c v1", 1),
]

type Slots = Int where 0 <= it <= 60

test "with any list, the screen and the request agree with a plain ledger" (
  slots: Slots,
  seed: u32,
  lap: Length,
) {
  var rng = random.new(seed), choices = sent_editions.map(((name, total)) => ("{name}", total))
  rng.shuffle(edit choices)
  playlist = choices[..1 + rng.below(6)].flat_map(
    edition => List.filled_by(edition.1, i => (edition, i + 1))
  )

  // The list is often just what's sent, but may have more or less.
  var wanted = copy choices[..1 + rng.below(6)]
  rng.shuffle(edit wanted)
  var ledger = Ledger { listed: Map.of_pairs(wanted).into_list() }

  append("log", "")
  list = ledger.listed.map(((name, total)) => "{name} {total}\n").join("")
  var desk = Desk.new(list: list, lap: each(none, Lap.of(1s * lap)))
  for slot in 0..slots {
    (edition, piece) = playlist[slot % playlist.size]
    desk.wait(1s)
    if rng.below(3) == 0 { continue }

    desk.receive(["{edition.0} {piece}/{edition.1}"])
    ledger.heard.get_or_insert(edition, []).push(piece)
    if rng.below(3) == 0 { expect_delivery(edit desk, ledger) }
  }

  expect_delivery(edit desk, ledger)
}

test "the top of the screen, with a list" {
  append("log", aged_log(slow_loop))
  var desk = Desk.new((72, 24), list: "b v1 4\nc v1 1")
  expect desk.frame().text().lines()[..9].join("\n") == """
    One Way Transfer Watch             last piece 0:05 ago   0 of 2 complete
    Loop of 1:20: a on air → b 0:25
    Delivery: no estimate for 1 file
    ╭ Files ───────────────────────────────────────────────────────────────╮
    │  File              Edition Pieces Map          Next hole Complete in │
    │▸ b                 v1         3/4 ▇▇▇···▇▇▇▇▇▇      0:35        0:35 │
    │  c                 v1         0/1 ············             not heard │
    │  a                 v1         3/4 ▇▇▇▇▇▇···▇▇▇            not listed │
    ╰──────────────────────────────────────────────────────────────────────╯
    """
}

// The loop takes 80 s, but an outage has hidden one lap.
const hidden_lap: [(Str, Int)] = [
  ("a v1 2", 165),
  ("a v1 3", 155),
  ("a v1 4", 145),
  ("b v1 1", 135),
  ("b v1 3", 115),
  ("b v1 4", 105),
  ("a v1 2", 5),
]

test "a given lap takes the place of one that an outage has doubled" {
  append("log", aged_log(hidden_lap))
  var given = Desk.new(lap: 80s), learned = Desk.new()
  expect given.screen().contains("Loop of 1:20 (given): a on air → b 0:25\n")
  expect given.listed_files() == ["a v1 3/4 1:05 1:05", "b v1 3/4 0:35 0:35"]
  expect given.listed_holes() == "1 1:05"

  expect learned.screen().contains("Loop of 2:40: a on air → b 0:25\n")
  expect learned.listed_files()[0] == "a v1 3/4 2:25 2:25" and learned.listed_holes() == "1 2:25"
}

test "a given lap times the delivery and leaves its request alone, with an older log or without" {
  rotated = each(0, 6)
  io.save("log.1", aged_log(hidden_lap[..rotated]))
  append("log", aged_log(hidden_lap[rotated..]))
  older: List<Path> = if rotated > 0 { ["log.1"] } else { [] }
  list = "a v1 4\nb v1 4"
  var given = Desk.new(older: older, list: list, lap: 80s)
  expect given.delivery() == "0 of 2 complete, Delivery in 1:05"
  expect given.request() == ["a v1 1/4", "b v1 2/4"]

  var learned = Desk.new(older: older, list: list)
  expect learned.request() == ["a v1 1/4", "b v1 2/4"]
}

test "a given lap takes the place of one that a restart has shortened" {
  append("log", aged_log([("a v1 2", 145), ("a v1 3", 135), ("a v1 4", 125)]))
  append("log", aged_log([("b v1 1", 115), ("b v1 2", 105), ("b v1 3", 95), ("b v1 4", 85)]))
  append("log", aged_log([("a v1 2", 65), ("a v1 3", 55), ("a v1 4", 45), ("a v1 2", 5)]))
  var given = Desk.new(lap: 80s), learned = Desk.new()
  expect given.screen().contains("Loop of 1:20 (given): ")
  expect given.listed_files() == ["a v1 3/4 1:05 1:05", "b v1 4/4 ✓ complete"]
  expect learned.screen().contains("Loop of 1:00: ")
  expect learned.listed_files() == ["a v1 3/4 0:45 0:45", "b v1 4/4 ✓ complete"]
}

test "the link is silent after three given laps" {
  append("log", aged_log(hidden_lap.map(((piece, age)) => (piece, age + 300))))
  var given = Desk.new(lap: 80s), learned = Desk.new()
  expect given.listed_files() == ["a v1 3/4 off air", "b v1 3/4 off air"]
  expect given.screen().contains("Loop: the link is silent")
  expect learned.listed_files() == ["a v1 3/4 0:05 0:05", "b v1 3/4 0:55 0:55"]
}

test "an edition that doesn't fit in the given lap reads learning, and its caption says why" {
  append("log", aged_log(hidden_lap))
  seconds = each(30, 10, 2)
  var desk = Desk.new(lap: 1s * seconds)
  expect desk.listed_files() == ["a v1 3/4 learning", "b v1 3/4 off air"]
  expect desk.screen().contains("No countdown: it takes too long to fit in the loop.")
  expect desk.screen().contains("\nLoop of {clock_of(seconds)} (given)\n")
}

test "a given lap is believed even if it's far longer than the log's" {
  append("log", aged_log(hidden_lap))
  var desk = Desk.new(lap: 1h)
  expect desk.screen().contains("Loop of 1:00:00 (given): ")
  expect desk.listed_files() == ["a v1 3/4 59:45 59:45", "b v1 3/4 57:55 57:55"]
}

test "a given lap starts no countdown from one pass, an echo, a copy or a file of one piece" {
  extra: List<Str> = each([], ["b v1 4/4"], ["b v1 3/4"], ["c v1 1/1", "d v1 1/1", "c v1 1/1"])
  append("log", aged_log(hidden_lap[..6]) + log_of(extra, -104))
  io.save("copy", io.read("log"))
  var desk = Desk.new(older: ["copy"], list: "a v1 4\nb v1 4", lap: 80s)
  expect desk.screen().contains("Loop: waiting for it to repeat")
  expect desk.listed_files()[..2] == ["a v1 3/4 learning", "b v1 3/4 learning"]
  expect desk.delivery() == "0 of 2 complete, Delivery: no estimate for 2 files"
  expect desk.listed_holes() == "1"

  append("log", aged_log(hidden_lap[6..]))
  desk.wait(1s)
  expect desk.delivery() == "0 of 2 complete, Delivery in 1:04"
}

test "the caption says why a listed edition has no countdown" {
  append("log", log_of(["a v1 1/3", "d v1 1/2", "d v2 1/2"], -2))
  var desk = Desk.new(list: "a v1 12\nc v1 1\nd v1 2\n")
  expect desk.listed_files()[..3]
    == ["a v1 0/12 check total", "c v1 0/1 not heard", "d v1 1/2 replaced"]
  expect desk.screen().contains("No countdown: the log gives it another total.")
  expect desk.press(down).contains("No countdown: none of its pieces has arrived.")
  expect desk.press(down).contains("No countdown: a newer edition has taken its place.")
  expect desk.request() == ["a v1 1-12/12", "c v1 1/1", "d v1 2/2"]
}

test "End, Page Up and Page Down choose a file" {
  append("log", log_of(["f1 v1 1/2", "f2 v1 1/2", "f3 v1 1/2"], -2))
  var desk = Desk.new((80, 24))
  for (key, order) in [(end_key, "f1 f2 ▸f3"), (page_up, "▸f1 f2 f3"), (page_down, "f1 f2 ▸f3")] {
    _ = desk.press(key)
    expect desk.row_order() == order
  }
}

test "the map needs 72 columns, and the next hole needs 60" {
  append("log", log_of(["a v1 1/2"]))
  (width, titles) = each(
    (72, "Map Next hole Complete in"),
    (71, "Next hole Complete in"),
    (60, "Next hole Complete in"),
    (59, "Complete in"),
  )
  var desk = Desk.new((width, 24))
  expect desk.screen().lines()[3] == "│ File Edition Pieces {titles} │"
}
