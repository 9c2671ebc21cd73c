// The loop's line, the countdowns, and the words that take their place.
import io
import random
import system { FakeDisk }
import /src/logs { append, log_of, start }
import /src/rhythm { Lap }
import ./desk {
  Desk, Length, clock_of, desk_after_repeat, down, editions, has_countdown, home, pass_of_a,
  pass_of_b,
}

with Fs, Disk, FileInfo, FileControl = FakeDisk.new()

type Total = Int where 4 <= it <= 12
type Totals = List<Total> where 1 <= it.size <= 4
type Seconds = Int where 1 <= it <= 20

// Gathers the missing pieces into runs, each with the wait for its first piece.
fn holes_with(waits: Map<Int, Text>) -> Text {
  var holes = List<Text>()
  for first, wait in waits {
    if waits.has(first - 1) { continue }
    var last = first
    while waits.has(last + 1) { last += 1 }
    holes.push(if first == last { "{first} {wait}" } else { "{first}-{last} {wait}" })
  }

  holes.join(", ")
}

test "no countdown appears before a repeat" {
  var desk = Desk.new()
  for piece in pass_of_a + pass_of_b {
    desk.receive([piece])

    // The first line has the time since the last piece.
    expect not has_countdown(desk.screen().lines()[1..].join("\n"))
  }

  expect desk.screen().contains("Loop: waiting for it to repeat")
  expect desk.screen().contains("learning")
}

test "after a repeat, it shows the loop's order and counts down" {
  var desk = desk_after_repeat()
  expect desk.screen().contains("Loop of 0:10: a on air → b 0:03\n")
  expect desk.screen().contains("✓ complete")
  expect desk.screen().contains(" 0:04 0:08")

  desk.receive(pass_of_a[1..] + ["b v1 1/7", "b v1 2/7", "b v1 3/7"])
  expect desk.screen().contains("Loop of 0:10: b on air → a 0:05\n")
  expect desk.screen().contains(" 0:03 0:03")
}

test "the holes are listed in the order that they'll come, without times until a repeat" {
  var desk = Desk.new()
  desk.receive(pass_of_a + pass_of_b)
  expect desk.press(down).contains("No countdown until the loop has been seen to repeat.")
  expect desk.listed_holes() == "2-3, 6"

  desk.receive(pass_of_a + pass_of_b[..4])
  expect desk.listed_holes() == "6 0:02, 2-3 0:08"
}

test "a hole that the sender is in the middle of is due now, and takes a lap to close" {
  var desk = desk_after_repeat()
  desk.receive(pass_of_a[1..] + pass_of_b[..3])
  _ = desk.press(down)
  expect desk.listed_holes() == "2-3 now, 6 0:03"
  expect desk.listed_files()[1] == "b v1 4/7 now 0:09"
}

test "on a steady link, each countdown on the screen is the sender's own time" (
  totals: Totals,
  pace: Seconds,
  seed: u32,
) {
  var rng = random.new(seed), arrived = Set<(Int, Int)>()
  playlist = List
    .filled_by(totals.size, file => file)
    .flat_map(file => List.filled_by(totals[file], i => (Int(file), i + 1)))

  // It stops somewhere in the third lap. Pieces 2 and 3 always get through, or nothing could be
  // promised.
  last_slot = playlist.size * 2 + rng.below(playlist.size)
  for slot in 0..=last_slot {
    (file, piece) = playlist[slot % playlist.size]
    if piece is 2 | 3 or slot == last_slot or rng.below(4) == 0 {
      append("log", "{start + 1s * pace * (slot - last_slot)} f{file} v1 {piece}/{totals[file]}\n")
      arrived.add((file, piece))
    }
  }

  // A first piece within a second of its file's last may be a late copy, so it's only shown as due.
  (last_file, last_piece) = playlist[last_slot % playlist.size]
  may_be_copy = last_piece == 1 and io.read_text("log").contains("{start - 1s} f{last_file} ")
  last_file_turn: Text = if may_be_copy { "now" } else { "on air" }

  var desk = Desk.new(lap: each(none, Lap.of(1s * pace * playlist.size)))
  for file, total in totals {
    // Play one more lap, to see how long each missing piece takes to come.
    var waits = Map<Int, Text>()
    for ahead in 1..=playlist.size {
      sent = playlist[(last_slot + ahead) % playlist.size]
      if sent.0 == file and not arrived.has(sent) { waits[sent.1] = clock_of(pace * ahead) }
      if sent == (file, 1) {
        turn = if file == last_file { last_file_turn } else { clock_of(pace * ahead) }
        expect desk.screen().lines()[1].contains("f{file} {turn}")
      }
    }

    times = if waits.is_empty() {
      "✓ complete"
    } else {
      "{waits.value_at(0)} {waits.value_at(waits.size - 1)}"
    }

    expect desk.listed_files()[file] == "f{file} v1 {total - waits.size}/{total} {times}"
    expect desk.listed_holes() == holes_with(waits)
    _ = desk.press(down)
  }
}

test "a silent link is shown, and its countdowns stop" {
  var desk = desk_after_repeat()
  desk.wait(90s)
  expect desk.screen().contains("last piece 1:30 ago")
  expect desk.screen().contains("Loop: the link is silent") and desk.screen().contains("off air")
  expect not has_countdown(desk.screen().lines()[1..].join("\n"))
}

test "a silent link is shown even if the loop was once much longer" {
  append("log", log_of(["old v1 1/2", "old v1 2/2"], -7200) + log_of(["old v1 1/2"], -60))
  append("log", log_of(["old v2 1/1"], -1))
  var desk = desk_after_repeat()
  desk.wait(1h)
  expect desk.screen().contains("Loop: the link is silent")
}

test "an edition with no pace to go by isn't told to wait for a repeat" {
  for age in [400, 320] {
    append("log", log_of(["a v1 1/2"], -age) + log_of(["a v1 2/2"], 10 - age))
  }

  append("log", log_of(["b v1 1/4"], -5))
  var desk = Desk.new(lap: 80s)
  expect desk.listed_files()[1] == "b v1 1/4 learning"
  expect desk.press(down).contains("No countdown until more of it has been heard.")
  expect desk.screen().contains("\nLoop of 1:20 (given)\n")
}

test "an edition that's too long for a learned lap isn't told to wait for a repeat" {
  var desk = desk_after_repeat()
  desk.receive(["c v1 1/100"])
  expect desk.press("{down}{down}").contains("No countdown: it takes too long to fit in the loop.")
  expect desk.listed_files()[2] == "c v1 1/100 learning"
}

test "a row that reads learning is told to wait for a repeat just when the loop's line is" (
  length: Length,
  seed: u32,
  lap: Length,
) {
  // The log may begin with a repeat.
  var desk = Desk.new(lap: each(none, Lap.of(1s * lap))), rng = random.new(seed)
  desk.receive((pass_of_a + pass_of_a)[..each(0, 4)])
  for _ in 0..length {
    (name, total) = editions[rng.below(editions.size)]
    desk.wait(1s * rng.below(6))
    desk.receive(["{name} {1 + rng.below(total)}/{total}"])
    screen = desk.press([down, home][rng.below(4) / 3])
    loop_line = screen.lines()[1]
    expect not loop_line.ends_with(":")

    is_learning = screen.lines().any(line => line.starts_with("│▸") and line.contains("learning"))
    is_waiting = loop_line == "Loop: waiting for it to repeat"
    expect screen.contains("has been seen to repeat.") == (is_learning and is_waiting)
    expect (screen.contains("too long to fit") or screen.contains("more of it has been heard"))
      == (is_learning and not is_waiting)
  }
}
