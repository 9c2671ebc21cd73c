// The older logs that are named after the live one, and copies of them.
import file_details
import io
import random
import system { FakeDisk }
import /src/logs { append, log_of, start }
import ./desk { Desk, down }

with Fs, Disk, FileInfo, FileControl = FakeDisk.new()

type Lines = Int where 0 <= it <= 24

// Returns all that the operator can see of each edition, and the request.
fn everything_shown(older: [Path]) -> List<Text> {
  var desk = Desk.new(older: older), shown = desk.request()
  for _ in 0..desk.state.watch.transfers.size {
    shown.push(desk.screen())
    _ = desk.press(down)
  }

  shown
}

test "older logs are read oldest first, and a skipped line is traced to its log" {
  io.save("log.2", log_of(["a v1 1/3"], -1200))
  io.save("log.1", log_of(["a v2 1/3"], -600) + "junk\n")
  append("log", log_of(["a v2 2/3"]))
  var desk =
    Desk.new(older: if each(true, false) { ["log.1", "log.2"] } else { ["log.2", "log.1"] })
  expect desk.listed_files() == ["a v1 1/3 replaced", "a v2 2/3 learning"]
  expect desk.screen().contains("Skipped 1 line. Line 2 of log.1: expected TIME")
  expect desk.request() == ["a v1 2-3/3", "a v2 3/3"]

  append("log", "junk\n")
  desk.wait(1s)
  expect desk.screen().contains("Skipped 2 lines. Line 2: expected TIME")
}

test "the first sound line dates a log, ties go in the order given, and the live log is last" {
  io.save("x", "# {start - 1h} x v1 1/1\n{start - 1h} x v1 2/1\n" + log_of(["x v1 1/1"]))
  io.save("y", log_of(["y v1 1/1"]) + log_of(["y v1 1/1"], -60))
  io.save("z", log_of(["z v1 1/1"], -1) + log_of(["z v1 1/1"], 1))
  append("log", log_of(["w v1 1/1"], -9))
  (older, order) = each((["x", "y", "z"], "zxyw"), (["y", "z", "x", "y"], "zyxw"))
  var desk = Desk.new(older: older.map(name => "./{name}"))
  expect desk.listed_files().map(row => row[..1]).join("") == order
}

test "a log that's named twice, by any name or link, is read once" {
  io.save("log.1", log_of(["a v1 1/3"], -20) + log_of(["a v1 2/3"], -10) + "junk\n")
  append("log", log_of(["b v1 1/2"]) + "junk\n")
  file_details.make_symlink("log.1", "link.1")
  file_details.make_hard_link("log.1", "hard.1")
  file_details.make_symlink("log", "link")
  file_details.make_hard_link("log", "hard")

  var desk = Desk.new(older: ["log.1", "./log.1", "log", "link.1", "hard.1", "link", "hard"])
  expect desk.listed_files() == ["a v1 2/3 learning", "b v1 1/2 learning"]
  expect desk.screen().contains("Skipped 2 lines. Line 2: ")
  expect desk.screen().contains(" 0 repeats") and desk.press(down).contains(" 0 repeats")
}

test "an older log's last line needs its newline, and isn't joined to the next log's first" {
  io.save("log.1", log_of(["a v1 1/12"], -2) + "{start - 1s} a v1 2/12")
  append("log", log_of(["a v1 3/12"]))
  var desk = Desk.new(older: ["log.1"])
  expect desk.listed_files() == ["a v1 2/12 learning"] and not desk.screen().contains("Skipped")
  expect desk.request() == ["a v1 2,4-12/12"]
}

test "a lap is timed across a rotation" {
  io.save(
    "log.1",
    log_of(["a v1 1/4"], -55) + log_of(["a v1 2/4"], -45) + log_of(["a v1 4/4"], -25),
  )
  append("log", log_of(["a v1 1/4"], -15) + log_of(["a v1 2/4"], -5))
  var desk = Desk.new(older: ["log.1"])
  expect desk.screen().contains("Loop of 0:40")
  expect desk.listed_files() == ["a v1 3/4 0:05 0:05"]
}

test "older logs are shown while the live one is missing, but nothing is saved" {
  io.save("log.1", log_of(["a v1 1/3"]))
  var desk = Desk.new(older: ["log.1", "./log"])
  expect desk.listed_files() == ["a v1 1/3 learning"]
  expect desk.screen().contains("Waiting for the log: log: no such file or folder")
  expect desk.press("s").contains("Not saved: the log hasn't been read to its end")

  append("log", log_of(["a v1 2/3"], 1))
  expect desk.request() == ["a v1 3/3"]
}

test "a save waits for a long older log, and rotations meanwhile lose nothing" {
  io.save(
    "log.1",
    log_of(["a v1 1/5"]) + "#{"-".repeat(999)}\n".repeat(14_000) + log_of(["a v1 2/5"]),
  )
  append("log", log_of(["a v1 3/5"]))
  var desk = Desk.new(older: ["log.1"])
  io.rename("log.1", "log.3")
  io.rename("log", "log.2")
  append("log", log_of(["a v1 4/5"]))
  expect desk.press("s").contains("Not saved: the log hasn't been read to its end")

  io.rename("log", "log.1")
  append("log", "")
  while desk.screen().contains("Reading the log") { desk.wait(1ms) }
  expect desk.request() == ["a v1 5/5"]
}

test "a piece that's added to an older log after the start isn't requested" {
  io.save("log.1", log_of(["a v1 1/4"], -9))
  append("log", each("", log_of(["a v1 1/4"])))
  var desk = Desk.new(older: ["log.1"])
  io.append_lines("log.1", log_of(["a v1 2/4"], -8))
  expect desk.request() == ["a v1 3-4/4"]
}

test "a copy's damaged lines are counted again, but its pieces aren't" {
  append("log", "")
  io.save("log.1", log_of(["a v1 1/3"]) + "junk\n")
  io.save("copy", io.read("log.1"))
  var desk = Desk.new(older: ["log.1", "copy"])
  expect desk.screen().contains("Skipped 2 lines. Line 2 of copy:")
  expect desk.listed_files() == ["a v1 1/3 learning"]
  expect desk.screen().contains(" 0 repeats ignored")
}

test "a copy of a log doesn't complete a cut line, or bring back a replaced edition" {
  log = log_of(["a v1 1/3", "a v1 2/3", "a v2 1/3", "a v2 2/3", "b v1 1/1", "b v1 2/12"], -8)
  io.save("log.1", log)
  io.save("copy", log)
  append("log", log_of(["a v2 1/3"], -2))
  var desk = Desk.new(older: ["log.1", "copy"])
  expect desk.listed_files()
    == ["a v1 2/3 replaced", "a v2 2/3 now now", "b v1 1/1 cut short", "b v1 1/12 learning"]
}

test "a rotation that copies the log over an older one adds only the lines that weren't read" {
  io.save("log.1", log_of(["b v1 1/2"], -9))
  append("log", log_of(["a v1 1/1", "a v1 2/12"], -3))
  var desk = Desk.new(older: ["log.1"])
  append("log", log_of(["a v1 3/12"], -1))
  io.open_to_write("log.1").write_at(0, io.read("log"))
  io.open_to_write("log").resize(0)
  expect desk.request() == ["b v1 2/2", "a v1 1,4-12/12"]
  expect desk.listed_files()[1] == "a v1 1/1 cut short"
}

test "a log that begins like another and then goes its own way loses no piece and no repeat" {
  io.save("log.1", log_of(["a v1 1/5", "a v1 2/5", "a v1 3/5"], -10))
  append("log", log_of(["a v1 1/5"], -10) + log_of(["a v1 4/5"], -8) + log_of(["a v1 1/5"]))
  var desk = Desk.new(older: ["log.1"])
  expect desk.request() == ["a v1 5/5"] and desk.screen().contains("Loop of 0:10")
}

test "logs that are rotated and copied anywhere show just what the whole log would" (
  length: Lines,
  seed: u32,
) {
  // Each file's first line is later than the last file's, but the clock is otherwise unsteady.
  var rng = random.new(seed), files: List<List<Text>> = [[]]
  for turn in 0..length {
    is_first = turn == 0 or rng.below(6) == 0
    if is_first and turn > 0 { files.push([]) }
    (name, total) = [("a v1", 3), ("a v2", 3), ("b v1", 12), ("b v1", 1)][rng.below(4)]
    second = (turn - length) * 3 - if is_first { 0 } else { rng.below(3) * rng.below(4) }
    files[files.size - 1].push(log_of(["{name} {1 + rng.below(min(total, 3))}/{total}"], second))
  }

  io.save("log", files.map(lines => lines.join("")).join(""))
  whole = everything_shown([])

  var older = List<Path>()
  for index, lines in files {
    path: Path = if index == files.size - 1 { "log" } else { "log.{index}" }
    io.save(path, lines.join(""))
    older.push(path)
    for number in 0..rng.below(3) {
      io.save("copy.{index}.{number}", lines.first_items(rng.below(lines.size * 2 + 1)).join(""))
      older.push("copy.{index}.{number}")
    }
  }

  rng.shuffle(edit older)
  expect everything_shown(older) == whole
}
