// What s does. app.tests has more on what a save may replace.
import io
import system { FakeDisk }
import /src/logs { append, log_of, pieces_asked }
import ./desk { Desk }

with Fs, Disk, FileInfo, FileControl = FakeDisk.new()

test "s saves a request that takes in the log's very last line" {
  append("log", log_of(["a v1 1/5"]))
  var desk = Desk.new()
  append("log", log_of(["a v1 4/5"], 1))
  expect desk.press("s").contains("Saved a request for 3 pieces of 1 file in request")
  expect io.read_text("request").contains("\na v1 2-3,5/5\n")
  expect not desk.press("\x1b").contains("Saved")
}

test "a save that fails says so, and keeps the earlier request" {
  append("log", log_of(["a v1 1/5"]))
  earlier = "# resend request, earlier"
  io.save("request", earlier)
  var desk = Desk.new()
  Fs.free_bytes = 0
  expect desk.press("s").contains("Not saved: request: ")
  expect io.read_text("request") == earlier
}

test "a save leaves a rotated log or a note as it is, and says why" {
  append("log", log_of(["a v1 1/5"]))
  held = each(log_of(["a v1 2/5"], -1), "hello")
  io.save("request", held)
  var desk = Desk.new()
  screen = desk.press("s")
  expect io.read_text("request") == held
  expect screen.contains("Not saved: it would overwrite something that isn't a request")
}

test "a save replaces an empty file, and the next one replaces that request" {
  append("log", log_of(["a v1 1/3"]))
  io.save("request", "")
  var desk = Desk.new()
  _ = desk.press("s")
  expect pieces_asked(io.read_text("request")) == ["a v1 2/3", "a v1 3/3"]

  append("log", log_of(["a v1 2/3"], 1))
  _ = desk.press("s")
  expect pieces_asked(io.read_text("request")) == ["a v1 3/3"]
}

test "no request is saved from a log that can't be read" {
  var desk = Desk.new()
  expect desk.press("s").contains("Not saved: the log hasn't been read to its end")
  expect not io.exists("request")
}

test "no request is saved from the first part of a long log" {
  append("log", "#{"-".repeat(999)}\n".repeat(9000) + log_of(["a v1 1/2"]))
  var desk = Desk.new()
  expect desk.press("s").contains("Not saved: the log hasn't been read to its end")
  expect desk.screen().contains("Reading the log") and not io.exists("request")

  desk.wait(1ms)
  expect desk.press("s").contains("Saved a request for 1 piece of 1 file")
}
