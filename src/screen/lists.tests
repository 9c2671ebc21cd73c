// The rows, the delivery's line and the request when --expect names a list.
import io
import system { FakeDisk }
import /src/logs { aged_log, append, log_of }
import ./desk { Desk, down, home, left, right, slow_loop, up }

with Fs, Disk, FileInfo, FileControl = FakeDisk.new()

const three_files = "a v1 3\nb v1 4\nc v1 1\na v1 3\n"
const first_arrivals: [Str] = ["x v1 1/2", "a v1 1/3", "a v1 2/3", "a v1 3/3", "b v1 2/4"]
const rest_of_b: [Str] = ["b v1 1/4", "b v1 3/4", "b v1 4/4"]

test "the top of the screen, with a list" {
  append("log", aged_log(slow_loop))
  var desk = Desk.new((72, 24), list: "b v1 4\nc v1 1")
  expect desk.frame().text().lines()[..9].join("\n") == """
    One Way Transfer Watch             last piece 0:05 ago   0 of 2 complete
    Loop of 1:20: a on air → b 0:25
    Delivery: no estimate for 1 file
    ╭ Files ───────────────────────────────────────────────────────────────╮
    │  File              Edition Pieces Map          Next hole Complete in │
    │▸ b                 v1         3/4 ▇▇▇···▇▇▇▇▇▇      0:35        0:35 │
    │  c                 v1         0/1 ············             not heard │
    │  a                 v1         3/4 ▇▇▇▇▇▇···▇▇▇            not listed │
    ╰──────────────────────────────────────────────────────────────────────╯
    """
}

test "every listed edition has a row from the start, with one hole" {
  append("log", "")
  var desk = Desk.new(list: three_files)
  expect desk.listed_files() == ["a v1 0/3 not heard", "b v1 0/4 not heard", "c v1 0/1 not heard"]
  expect desk.listed_holes() == "1-3" and desk.screen().contains("3 missing in 1 hole")
  expect desk.delivery() == "0 of 3 complete, Delivery: no estimate for 3 files"
  expect desk.request() == ["a v1 1-3/3", "b v1 1-4/4", "c v1 1/1"]
}

test "unfinished editions come first, then complete ones, and then those that aren't listed" {
  rotated = each(0, 3)
  io.save("log.1", log_of(first_arrivals[..rotated], -5))
  append("log", log_of(first_arrivals[rotated..], rotated - 5))
  var desk = Desk.new(older: if rotated > 0 { ["log.1"] } else { [] }, list: three_files)
  expect desk.listed_files()
    == ["b v1 1/4 learning", "c v1 0/1 not heard", "a v1 3/3 ✓ complete", "x v1 1/2 not listed"]
  expect desk.screen().contains("▸ b v1")
  expect desk.delivery() == "1 of 3 complete, Delivery: no estimate for 2 files"
  expect desk.request() == ["b v1 1,3-4/4", "c v1 1/1"]
}

test "an edition that isn't listed teaches the loop and keeps its map, but has no countdown" {
  append("log", aged_log(slow_loop))
  var desk = Desk.new(list: "b v1 4")
  expect desk.listed_files() == ["b v1 3/4 0:35 0:35", "a v1 3/4 not listed"]
  expect desk.screen().contains("Loop of 1:20: a on air → b 0:25\n")
  expect desk.listed_holes() == "2 0:35"

  expect desk.press(down).contains("▸▇▇▇ ▇▇▇ ··· ▇▇▇")
  expect desk.listed_holes() == "3" and desk.screen().contains("it isn't on the list")
}

test "a whole edition that isn't listed doesn't stand in for the one that it replaced" {
  append("log", log_of(["d v1 1/2", "d v2 2/2", "d v3 1/2", "d v3 2/2"], -4))
  var desk = Desk.new(list: "d v2 2")
  expect desk.listed_files() == ["d v2 1/2 replaced", "d v1 1/2 not listed", "d v3 2/2 not listed"]
  expect desk.delivery() == "0 of 1 complete, Delivery: no estimate for 1 file"
}

test "a listed edition reads check total while it has only been heard with another" {
  append("log", log_of(["a v1 1/1"]))
  var desk = Desk.new(list: "a v1 12")
  expect desk.listed_files() == ["a v1 0/12 check total", "a v1 1/1 not listed"]

  desk.receive(["a v1 2/12"])
  expect desk.listed_files() == ["a v1 1/12 learning", "a v1 1/1 not listed"]
  expect not desk.press(down).contains("Every piece is here")
}

test "a listed edition that's cut short is unfinished, and the screen says that it's requested" {
  append("log", log_of(["a v1 1/1", "a v1 2/12"], -2))
  var desk = Desk.new(list: "a v1 1")
  expect desk.listed_files() == ["a v1 1/1 cut short", "a v1 1/12 not listed"]
  expect desk.delivery() == "0 of 1 complete, Delivery: no estimate for 1 file"
  expect desk.screen().contains("Requested whole: its only line seems to be cut short.")
}

test "the caption says why a listed edition has no countdown" {
  append("log", log_of(["a v1 1/3", "d v1 1/2", "d v2 1/2"], -2))
  var desk = Desk.new(list: "a v1 12\nc v1 1\nd v1 2\n")
  expect desk.listed_files()[..3]
    == ["a v1 0/12 check total", "c v1 0/1 not heard", "d v1 1/2 replaced"]
  expect desk.screen().contains("No countdown: the log gives it another total.")
  expect desk.press(down).contains("No countdown: none of its pieces has arrived.")
  expect desk.press(down).contains("No countdown: a newer edition has taken its place.")
  expect desk.request() == ["a v1 1-12/12", "c v1 1/1", "d v1 2/2"]
}

test "the delivery's countdown is the longest of its editions', if they all have one" {
  append("log", aged_log(slow_loop))
  (a, b) = ("a v1 3/4 0:05 0:05", "b v1 3/4 0:35 0:35")
  (list, rows, delivery) = each(
    ("a v1 4\nb v1 4", "{a}, {b}", "0 of 2 complete, Delivery in 0:35"),
    ("b v1 4\na v1 4", "{b}, {a}", "0 of 2 complete, Delivery in 0:35"),
    ("b v1 4", "{b}, a v1 3/4 not listed", "0 of 1 complete, Delivery in 0:35"),
    ("a v1 4", "{a}, b v1 3/4 not listed", "0 of 1 complete, Delivery in 0:05"),
    (
      "a v1 4\nb v1 4\nc v1 1",
      "{a}, {b}, c v1 0/1 not heard",
      "0 of 3 complete, Delivery: no estimate for 1 file",
    ),
  )
  var desk = Desk.new(list: list)
  expect desk.listed_files().join(", ") == rows and desk.delivery() == delivery
}

test "a delivery is due now for a second, then starts over, and has no estimate once it's off air" {
  append("log", aged_log(slow_loop))
  var desk = Desk.new(list: "a v1 4")
  desk.wait(5s)
  expect desk.delivery() == "0 of 1 complete, Delivery due now"
  desk.wait(1s)
  expect desk.delivery() == "0 of 1 complete, Delivery in 1:19"
  desk.wait(4m)
  expect desk.delivery() == "0 of 1 complete, Delivery: no estimate for 1 file"
}

test "the top row is chosen until the operator chooses" {
  append("log", log_of(first_arrivals, -5))
  var desk = Desk.new(list: three_files)
  _ = desk.press(each("", "s", "\x1b"))
  desk.receive(rest_of_b)
  expect desk.row_order() == "▸c a b x" and desk.screen().contains("c, edition v1")
}

test "a choice of a file or a hole stays with its edition as the rows move" {
  append("log", log_of(first_arrivals, -5))
  var desk = Desk.new(list: three_files)
  _ = desk.press(each(right, left, "5", "{right}\x1b", "{down}{up}", up, home, desk.click_on("b")))
  desk.receive(rest_of_b)
  expect desk.row_order() == "c a ▸b x" and desk.screen().contains("b, edition v1")

  desk.receive(["c v1 1/1"])
  expect desk.row_order() == "a ▸b c x"
  expect desk.delivery() == "3 of 3 complete, Delivery complete"
  expect desk.request().is_empty()

  _ = desk.press(each(down, desk.click_on("c")))
  expect desk.row_order() == "a b ▸c x"
}

test "a hole can be chosen before its edition is heard" {
  append("log", "")
  var desk = Desk.new(list: three_files)
  expect desk.press("{down}5").contains("××× ××× ××× ×××")
  desk.receive(first_arrivals)
  expect desk.row_order() == "▸b c a x" and desk.screen().contains("··· ▇▇▇ ××× ×××")
}

test "the chosen row stays in view when it moves to the end of a long list" {
  append("log", "")
  var desk = Desk.new(list: List.filled_by(300, i => "f{i} v1 1\n").join(""))
  _ = desk.press(down)
  desk.receive(["f1 v1 1/1"])
  expect desk.row_order().ends_with("f299 ▸f1")
}
