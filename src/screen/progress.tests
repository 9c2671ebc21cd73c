// Which pieces the screen counts, and what it makes of damaged lines.
import io
import random
import system { FakeDisk }
import /src/logs { append, log_of, pieces_asked, start }
import /src/rhythm { Lap }
import ./desk { Desk, Length, down, editions, has_countdown }

with Fs, Disk, FileInfo, FileControl = FakeDisk.new()

fn expect_progress(edit desk: Desk, arrived: Map<(Text, Int), Set<Int>>) {
  (screen, rows) = (desk.screen(), desk.listed_files())
  complete = arrived.count(((_, total), pieces) => pieces.size == total)
  expect screen.lines()[0].ends_with(" {complete} of {arrived.size} complete")
  expect rows.size == arrived.size

  chosen =
    screen.lines()[4..].find_where(line => line.starts_with("│▸")) else panic("no row is chosen")
  for index, row in rows {
    ((name, total), count) = (arrived.key_at(index), arrived.value_at(index).size)
    expect row.starts_with("{name} {count}/{total} ")
    expect row.contains("complete") == (count == total)
    if index == chosen {
      expect screen.contains(
        if count == total { "│Every piece is here" } else { "│{total - count} missing" }
      )
    }
  }
}

// Returns the list's rows, the pieces that are requested, and the number that are called complete.
fn outcome_of(log: Str) -> (List<Text>, List<Text>, Text) {
  io.save("log", log)
  var desk = Desk.new()
  header = desk.press("s").lines()[0].words().map(word => copy word)
  (desk.listed_files(), pieces_asked(io.read_text("request")), header[header.size - 4])
}

test "the list shows each edition's progress, and follows the log" {
  append("log", log_of(["a.tar v1 1/2", "a.tar v2 2/2", "a.tar v1 1/2"]))
  var desk = Desk.new()
  expect desk.screen().contains("0 of 2 complete")
  expect desk.screen().contains("a.tar v1 1/2")
  expect desk.screen().contains("a.tar v2 1/2")

  append("log", log_of(["a.tar v2 1/2"], 3))
  desk.wait(1s)
  expect desk.screen().contains("1 of 2 complete")
  expect desk.screen().contains("a.tar v2 2/2")
}

test "after each line of any log, the screen agrees with a plain set of pieces" (
  length: Length,
  seed: u32,
  lap: Length,
) {
  var desk = Desk.new(lap: each(none, Lap.of(1s * lap)))
  var rng = random.new(seed), arrived = Map<(Text, Int), Set<Int>>()

  // Each piece is in here three times, so the first repeat can come early or late.
  var once = editions.flat_map(((name, total)) => List.filled_by(total, i => (name, total, i + 1)))
  rng.shuffle(edit once)
  var log = once + once + once
  rng.shuffle(edit log[rng.below(once.size + 1)..])

  var has_repeat = false
  for (name, total, piece) in log[..length] {
    desk.wait(1s * rng.below(12))
    desk.receive(["{name} {piece}/{total}"])
    if not arrived.get_or_insert((name, total), Set()).add(piece) { has_repeat = true }
    expect_progress(edit desk, arrived)
    expect has_repeat or not has_countdown(desk.screen().lines()[1..].join("\n"))
    if rng.below(4) == 0 { _ = desk.press(down) }
  }
}

test "damaged lines are reported, and aren't pieces" {
  append("log", "oops\n" + log_of(["a v1 1/2", "a v1 3/2"]))
  var desk = Desk.new()
  expect desk.screen().contains("Skipped 2 lines. Line 3: expected PIECE/TOTAL")
  expect desk.screen().contains("a v1 1/2")
}

test "a half-written line isn't a piece" {
  append("log", "{start} a v1 1/1")
  var desk = Desk.new()
  expect desk.screen().contains("0 of 0 complete")
  append("log", "0\n")
  desk.wait(1s)
  expect desk.screen().contains("0 of 1 complete") and desk.screen().contains("a v1 1/10")
}

test "a line that a crash cut short, and a later write ended, doesn't complete its file" {
  append("log", "{start} a v1 1/1")
  io.append_lines("log", log_of(["a v1 2/12"], 1))
  var desk = Desk.new()
  expect not desk.screen().contains("✓ complete")
  expect not desk.screen().contains("Every piece is here")
}

test "without a list, an edition that's cut short has no tally, and isn't requested" {
  append("log", log_of(["a v1 1/1", "a v1 2/12"], -1))
  var desk = Desk.new()
  screen = desk.screen()
  expect screen.contains("0 of 2 complete") and desk.listed_files()[0] == "a v1 1/1 cut short"
  expect screen.contains("Not requested: its only line seems to be cut short.")
  expect ["missing in", "Every piece is here", "ignored"].all(tally => not screen.contains(tally))
  expect desk.request() == ["a v1 1,3-12/12"]
}

test "a line that's cut anywhere and then ended does no more harm than if it were lost" {
  lap = ["a v1 1/120", "a v1 12/120", "a v1 120/120", "b v1 1/12", "b v1 2/12", "c v1 1/1"]
  lines = log_of(lap[..] + lap[..], -12).lines().map(line => "{line}\n")
  torn = each(0, 1, 2, 3, 6, 7, 9, 11)
  (before, after) = (lines[..torn].join(""), lines[torn + 1..].join(""))
  stump = lines[torn][..each(0..lines[torn].size - 1)]

  (rows, asked, complete) = outcome_of("{before}{stump}\n{after}")
  (true_rows, true_asked, true_complete) = outcome_of(before + after)
  expect complete == true_complete
  expect asked == true_asked
  expect rows.filter(row => not row.ends_with(" cut short")) == true_rows
}
