// What --lap changes on the screen.
import io
import system { FakeDisk }
import /src/logs { aged_log, append, log_of }
import ./desk { Desk, clock_of }

with Fs, Disk, FileInfo, FileControl = FakeDisk.new()

// The loop takes 80 s, but an outage has hidden one lap.
const hidden_lap: [(Str, Int)] = [
  ("a v1 2", 165),
  ("a v1 3", 155),
  ("a v1 4", 145),
  ("b v1 1", 135),
  ("b v1 3", 115),
  ("b v1 4", 105),
  ("a v1 2", 5),
]

test "a given lap takes the place of one that an outage has doubled" {
  append("log", aged_log(hidden_lap))
  var given = Desk.new(lap: 80s), learned = Desk.new()
  expect given.screen().contains("Loop of 1:20 (given): a on air → b 0:25\n")
  expect given.listed_files() == ["a v1 3/4 1:05 1:05", "b v1 3/4 0:35 0:35"]
  expect given.listed_holes() == "1 1:05"

  expect learned.screen().contains("Loop of 2:40: a on air → b 0:25\n")
  expect learned.listed_files()[0] == "a v1 3/4 2:25 2:25" and learned.listed_holes() == "1 2:25"
}

test "a given lap takes the place of one that a restart has shortened" {
  append("log", aged_log([("a v1 2", 145), ("a v1 3", 135), ("a v1 4", 125)]))
  append("log", aged_log([("b v1 1", 115), ("b v1 2", 105), ("b v1 3", 95), ("b v1 4", 85)]))
  append("log", aged_log([("a v1 2", 65), ("a v1 3", 55), ("a v1 4", 45), ("a v1 2", 5)]))
  var given = Desk.new(lap: 80s), learned = Desk.new()
  expect given.screen().contains("Loop of 1:20 (given): ")
  expect given.listed_files() == ["a v1 3/4 1:05 1:05", "b v1 4/4 ✓ complete"]
  expect learned.screen().contains("Loop of 1:00: ")
  expect learned.listed_files() == ["a v1 3/4 0:45 0:45", "b v1 4/4 ✓ complete"]
}

test "a given lap times the delivery and leaves its request alone, with an older log or without" {
  rotated = each(0, 6)
  io.save("log.1", aged_log(hidden_lap[..rotated]))
  append("log", aged_log(hidden_lap[rotated..]))
  older: List<Path> = if rotated > 0 { ["log.1"] } else { [] }
  list = "a v1 4\nb v1 4"
  var given = Desk.new(older: older, list: list, lap: 80s)
  expect given.delivery() == "0 of 2 complete, Delivery in 1:05"
  expect given.request() == ["a v1 1/4", "b v1 2/4"]

  var learned = Desk.new(older: older, list: list)
  expect learned.request() == ["a v1 1/4", "b v1 2/4"]
}

test "a given lap is believed even if it's far longer than the log's" {
  append("log", aged_log(hidden_lap))
  var desk = Desk.new(lap: 1h)
  expect desk.screen().contains("Loop of 1:00:00 (given): ")
  expect desk.listed_files() == ["a v1 3/4 59:45 59:45", "b v1 3/4 57:55 57:55"]
}

test "a given lap starts no countdown from one pass, an echo, a copy or a file of one piece" {
  extra: List<Str> = each([], ["b v1 4/4"], ["b v1 3/4"], ["c v1 1/1", "d v1 1/1", "c v1 1/1"])
  append("log", aged_log(hidden_lap[..6]) + log_of(extra, -104))
  io.save("copy", io.read("log"))
  var desk = Desk.new(older: ["copy"], list: "a v1 4\nb v1 4", lap: 80s)
  expect desk.screen().contains("Loop: waiting for it to repeat")
  expect desk.listed_files()[..2] == ["a v1 3/4 learning", "b v1 3/4 learning"]
  expect desk.delivery() == "0 of 2 complete, Delivery: no estimate for 2 files"
  expect desk.listed_holes() == "1"

  append("log", aged_log(hidden_lap[6..]))
  desk.wait(1s)
  expect desk.delivery() == "0 of 2 complete, Delivery in 1:04"
}

test "the link is silent after three given laps" {
  append("log", aged_log(hidden_lap.map(((piece, age)) => (piece, age + 300))))
  var given = Desk.new(lap: 80s), learned = Desk.new()
  expect given.listed_files() == ["a v1 3/4 off air", "b v1 3/4 off air"]
  expect given.screen().contains("Loop: the link is silent")
  expect learned.listed_files() == ["a v1 3/4 0:05 0:05", "b v1 3/4 0:55 0:55"]
}

test "an edition that doesn't fit in the given lap reads learning, and its caption says why" {
  append("log", aged_log(hidden_lap))
  seconds = each(30, 10, 2)
  var desk = Desk.new(lap: 1s * seconds)
  expect desk.listed_files() == ["a v1 3/4 learning", "b v1 3/4 off air"]
  expect desk.screen().contains("No countdown: it takes too long to fit in the loop.")
  expect desk.screen().contains("\nLoop of {clock_of(seconds)} (given)\n")
}
