// A live log that's missing, moved aside or replaced while the program runs.
import io
import system { FakeDisk }
import /src/logs { append, log_of }
import ./desk { Desk, down, pass_of_a, pass_of_b }

with Fs, Disk, FileInfo, FileControl = FakeDisk.new()

test "it waits for a log that isn't there yet" {
  var desk = Desk.new()
  expect desk.screen().contains("Waiting for the log: log: no such file or folder")

  append("log", "")
  desk.wait(1s)
  expect desk.screen().contains("No pieces yet in log.")
  expect not desk.screen().contains("Waiting")
}

test "while nothing is at the log's name, the screen says so, and a save still works" {
  append("log", log_of(["a v1 1/3"]))
  var desk = Desk.new()
  if each(true, false) { io.remove("log") } else { io.rename("log", "log.1") }
  desk.wait(1s)
  expect desk.screen().contains("Waiting for the log: log: no such file or folder")
  expect desk.request() == ["a v1 2-3/3"]

  desk.receive(["a v1 2/3"])
  expect not desk.screen().contains("Waiting") and desk.request() == ["a v1 3/3"]
}

test "while a folder has the log's name, the old log is followed, but nothing is saved" {
  append("log", log_of(["a v1 1/3"]))
  var desk = Desk.new()
  io.rename("log", "log.1")
  io.make_folders("log")
  desk.wait(1s)
  expect desk.screen().contains("Waiting for the log")

  io.append_lines("log.1", log_of(["a v1 2/3"], 1))
  desk.wait(1s)
  expect desk.listed_files() == ["a v1 2/3 learning"]
  expect desk.press("s").contains("Not saved: the log hasn't been read to its end")

  io.remove("log")
  append("log", "")
  desk.wait(1s)
  expect not desk.screen().contains("Waiting for the log")
  expect desk.request() == ["a v1 3/3"]
}

test "a log that's replaced by a copy of itself adds no progress, and no countdown" {
  var desk = Desk.new()
  desk.receive(pass_of_a + pass_of_b)
  io.save("log", io.read("log"))
  desk.wait(1s)
  expect desk.screen().contains("b v1 4/7") and desk.screen().contains("3 repeats ignored")
  expect desk.screen().contains("Loop: waiting for it to repeat")
}

test "a piece that's added to a log that was moved aside counts, until a new one has a sound line" {
  append("log", log_of(["a v1 1/2"]))
  var desk = Desk.new()
  io.rename("log", "log.1")
  opening = each("", "# rotated\n", "\n", "logfile turned over\n")
  is_damaged = opening.starts_with("logfile")
  append("log", opening)
  desk.wait(1s)
  expect desk.screen().contains("Skipped 1 line.") == is_damaged

  io.append_lines("log.1", log_of(["a v1 2/2"], 1))
  desk.wait(1s)
  expect desk.screen().contains("1 of 1 complete") and desk.request().is_empty()

  desk.receive(["b v1 1/1"])
  expect desk.screen().contains("2 of 2 complete")
  expect desk.screen().contains("Skipped 1 line.") == is_damaged
  expect desk.screen().contains(" 0 repeats") and desk.press(down).contains(" 0 repeats")
}

test "a log that was moved aside is followed through a second rotation" {
  append("log", log_of(["a v1 1/3"]))
  var desk = Desk.new()
  for _ in 0..2 {
    if io.exists("log.1") { io.rename("log.1", "log.2") }
    io.rename("log", "log.1")
    append("log", "# rotated\n")
    desk.wait(1s)
    _ = desk.screen()
  }

  io.append_lines("log.2", log_of(["a v1 2/3"], 2))
  desk.receive(["", "b v1 1/1"])
  expect desk.request() == ["a v1 3/3"]
}

test "a new log's first line doesn't make a copy of the old one look like repeats" {
  io.save("copy", "")
  append("log", log_of(["a v1 1/3"]))
  var desk = Desk.new(older: ["copy"])
  io.rename("log", "log.1")
  append("log", "# rotated\n")
  desk.receive([""])
  io.append_lines("log.1", log_of(["a v1 2/3"], 1))
  desk.receive([""])
  io.append_lines("copy", io.read("log.1"))
  expect desk.request() == ["a v1 3/3"] and desk.screen().contains(" 0 repeats")
}
