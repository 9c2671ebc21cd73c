// Lines that are written late, and a log whose clock is wrong.
import system { FakeDisk }
import /src/logs { aged_log, append, log_of }
import /src/rhythm { Lap }
import ./desk { Desk, has_countdown }

with Fs, Disk, FileInfo, FileControl = FakeDisk.new()

// Logs a file of 100 pieces that has the loop to itself and always loses piece 5, up to this
// second. The line for piece 30 is written after that for `overtaker`, and a copy may be on time
// too.
fn log_late_lines(now: Int, overtaker: Int, is_copy: Bool = false) {
  for second in 0..=now {
    piece = second % 100 + 1
    if piece != 5 and (piece != 30 or is_copy) {
      append("log", log_of(["a v1 {piece}/100"], second - now))
    }

    if piece == overtaker {
      append("log", log_of(["a v1 30/100"], second - now - (overtaker - 30)))
    }
  }
}

test "a line in each lap that's up to 10 s late doesn't keep the countdowns from starting" {
  log_late_lines(each(150, 1050), each(32, 39, 40))
  (lap, mark) = each((none, ""), (Lap.of(100s), " (given)"))
  var desk = Desk.new(lap: lap)
  expect desk.screen().contains("Loop of 1:40{mark}: a on air\n")
  expect desk.listed_files() == ["a v1 99/100 0:54 0:54"]
}

test "a late copy of a line starts no countdown" {
  log_late_lines(50, 35, is_copy: true)
  var desk = Desk.new(lap: each(none, Lap.of(100s)))
  expect desk.screen().contains("Loop: waiting for it to repeat")
  expect desk.screen().contains("No countdown until the loop has been seen to repeat.")
  expect not has_countdown(desk.screen())
}

test "a late line doesn't change which edition was replaced, or when the last piece came" {
  append("log", log_of(["a v1 1/3"], -10) + log_of(["a v2 1/3"], -1) + log_of(["b v2 1/3"]))
  append("log", log_of(["a v1 2/3"], -9) + log_of(["b v1 1/3"], -8))
  var desk = Desk.new()
  expect desk.listed_files()
    == ["a v1 2/3 replaced", "a v2 1/3 learning", "b v2 1/3 learning", "b v1 1/3 replaced"]
  expect not desk.screen().contains("last piece")
}

test "a log that's dated an hour ahead reads check clock, and has no last piece" {
  append("log", log_of(["a v1 1/2"], 3600))
  var desk = Desk.new()
  expect desk.listed_files() == ["a v1 1/2 check clock"]
  expect desk.screen().contains("No countdown: the log is dated in the future.")
  expect not desk.screen().lines()[0].contains("last piece")
  expect desk.request() == ["a v1 2/2"]
}

test "a lap that was learned before the log's clock was put right is kept" {
  for (piece, age) in [(1, 95), (2, 85), (4, 65), (1, 55), (2, 45), (4, 25)] {
    append("log", log_of(["a v1 {piece}/4"], 3600 - age))
  }

  append("log", aged_log([("a v1 1", 15), ("a v1 2", 5)]))
  var desk = Desk.new()
  expect desk.screen().contains("Loop of 0:40: a on air\n")
  expect desk.screen().contains("last piece 0:05 ago")
  expect desk.listed_files() == ["a v1 3/4 0:05 0:05"]
}
