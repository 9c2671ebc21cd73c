import random
import ./arrival { Arrival }
import ./logs { hear, start }

// A sender that sends a piece each second, and the watch at the other end.
type Link { watch: Watch = Watch.new(), time: Duration = 0s }

// Sends one pass of an edition, such as "a v1".
fn Link.send(edit self, edition: Str, total: Int, lost: [Int] = []) {
  @send_first(total, edition, total, lost)
}

fn Link.send_first(edit self, count: Int, edition: Str, total: Int, lost: [Int] = []) {
  for piece in 1..=count {
    @time += 1s
    if not lost.has(piece) { hear(edit @watch, @time, "{edition} {piece}/{total}") }
  }

  @watch.update_timing()
}

// Says how long each edition will take to complete, or why that isn't known.
fn Link.report(self) -> Text {
  forecast = Forecast.new(@watch, start + @time)
  var parts = List<Text>()
  for index in 0..@watch.transfers.size {
    parts.push(match forecast.outlook(index) {
      :unknown(doubt) => doubt.name
      :expected(timetable) => {
        wait = timetable.until_complete(@watch.transfers.value_at(index).holes)
        if wait is some(time) { "{time}" } else { "done" }
      }
    })
  }

  parts.join(" ")
}

// One lap of 30 s, which always loses the same two pieces.
fn Link.lap(edit self) {
  @send("a v1", 10)
  @send("b v1", 15, [4])
  @send("c v1", 5, [2])
}

fn link_after(laps: Int, given_lap: Lap? = none) -> Link {
  var link = Link { watch: Watch.new(given_lap) }
  for _ in 0..laps { link.lap() }
  link
}

test "one file's repeat starts the countdown for them all" {
  var link = link_after(1)
  expect link.report() == "no_repeat no_repeat no_repeat"
  link.send("a v1", 10)
  expect link.report() == "done 4s 17s"
}

test "the loop's order is learned" {
  var link = link_after(1)
  expect Forecast.new(link.watch, start + link.time).order() == []
  link.send("a v1", 10)
  expect Forecast.new(link.watch, start + link.time).order()
    == [Turn { index: 0, wait: none }, Turn { index: 1, wait: 1s }, Turn { index: 2, wait: 16s }]
}

test "a new edition takes the old one's place, until the old one is heard again" {
  var link = link_after(2)
  link.send("a v1", 10)
  link.send("b v2", 15, [9])
  expect link.report() == "done replaced 2s 24s"
  link.send("b v1", 15, [4])
  expect not link.report().contains("replaced")
}

test "countdowns stop when the link has been silent for three laps, and resume with it" {
  var link = link_after(2)
  link.time += 60s
  expect link.report() == "done 14s 27s"
  link.time += 60s
  expect link.report() == "off_air off_air off_air"
  link.lap()
  expect link.report() == "done 14s 27s"
}

test "a file that leaves the loop loses its countdown, and the others follow the shorter lap" {
  var link = link_after(2)
  for _ in 0..7 {
    link.send("a v1", 10)
    link.send("c v1", 5, [2])
  }

  expect link.report() == "done off_air 12s"
}

test "of two files of one size, the first to arrive times the loop, even if its line was late" {
  var watch = Watch.new()
  for (second, piece) in [
    (2, "b v1 1"),
    (0, "a v1 1"),
    (1, "a v1 2"),
    (3, "b v1 2"),
    (20, "a v1 1"),
    (42, "b v1 1"),
  ] {
    hear(edit watch, 1s * second, "{piece}/2")
  }

  watch.update_timing()
  expect Forecast.new(watch, start + 42s).lap == 20s
}

test "a small file that's sent twice in each lap doesn't shorten the others' lap" {
  var link = Link {}
  for _ in 0..3 {
    link.send("index v1", 4, [2])
    link.send("a v1", 10, [7])
    link.send("index v1", 4, [2])
    link.send("b v1", 10, [7])
  }

  expect link.report() == "2s 11s 25s"
}

test "a sender that restarts in its largest file doesn't put the others off air" {
  var link = Link {}
  for _ in 0..3 {
    link.send("a v1", 600)
    link.send("b v1", 10, [3])
  }

  link.send_first(20, "a v1", 600)
  link.send_first(100, "a v1", 600)
  expect Forecast.new(link.watch, start + link.time).lap == 610s + 20s

  // A countdown runs from its own file's last piece, so it doesn't know of the 20 s yet (NOTES.md).
  expect link.report() == "done {503s - 20s}"
}

test "the start of one pass and the end of the next aren't taken for one slow pass" {
  // Either it's a new edition, which has no lap of its own, or the lap is a little short.
  (edition, pause) = each(("b v2", 3s), ("b v1", 0s))
  var link = Link {}
  for _ in 0..3 {
    link.send("a v1", 50)
    link.send("b v1", 6, [3])
    link.time += 3s
  }

  link.send("a v1", 50)
  link.send(edition, 6, [3, 4, 5, 6])
  link.time += pause
  link.send("a v1", 50)
  link.send(edition, 6, [1, 2, 3])
  link.time += pause
  link.send("a v1", 50)
  expect link.report().ends_with(" 3s")
}

test "a log that's dated in the future has no countdown" {
  var link = link_after(2)
  link.time -= 1h
  expect link.report() == "future_dated future_dated future_dated"
}

type Total = Int where 10 <= it <= 40
type Totals = List<Total> where 1 <= it.size <= 4

test "on a steady link that loses a third, each file completes when it was said to" (
  totals: Totals,
  seed: u32,
) {
  var rng = random.new(seed), link = Link {}
  for _ in 0..3 {
    for file, total in totals {
      // Pieces 5 and 6 always get through, or nothing could be promised, and piece 8 never does.
      lost = List
        .filled_by(total, i => i + 1)
        .filter(piece => { piece == 8 or (piece is not (5 | 6) and rng.below(3) == 0) })
      link.send("{file} v1", total, lost)
    }
  }

  // If the link now turns perfect, each file completes at its last missing piece.
  link.time += 1s
  var waits = List<Text>(), first_piece_at = 0s
  for file, total in totals {
    holes = link.watch.transfers.value_at(file).holes.list()
    waits.push("{first_piece_at + 1s * (holes[holes.size - 1].last - 1)}")
    first_piece_at += 1s * total
  }

  expect link.report() == waits.join(" ")
}

type Digit = Int where 0 <= it <= 9

// Each pass has a pause before it, and the first and last of the pieces that get through.
type Passes = List<(Digit, Digit, Digit)> where it.size <= 6

test "whatever is lost, a file that was just heard counts down at the sender's own pace" (
  passes: Passes,
) {
  var link = Link {}
  for _ in 0..2 {
    link.send("a v1", 100)
    link.send("b v1", 10)
  }

  for (pause, first, last) in passes {
    link.time += 1s * pause
    link.send("a v1", 100)
    link.send_first(last, "b v2", 10, List.filled_by(first, piece => Int(piece)))
    if max(first, 1) <= last {
      outlook = Forecast.new(link.watch, start + link.time).outlook(2)
      :expected(timetable) = outlook else panic("it has no countdown")
      expect timetable.until_piece(10) == 1s * (10 - last)
    }

    link.time += 1s * (10 - last)
  }
}

test "after an outage in the very first pass, the pace is right as soon as the lap is" {
  heard = each(1..=20)
  var link = Link {}
  link.send_first(heard, "a v1", 40)
  link.time = 400s
  link.send("a v1", 40, List.filled_by(heard, i => i + 1))
  link.time = 800s
  link.send_first(heard + 1, "a v1", 40)

  forecast = Forecast.new(link.watch, start + link.time)
  expect forecast.lap == 400s and forecast.pace?.time_for(1) == 1s
}

type History = List<u16> where 1 <= it.size <= 4

test "whatever the loop has been, a dead link is called silent once its last loop is given up" (
  pauses: History,
) {
  var link = Link {}, lap = 0s
  for edition, pause in pauses {
    lap = 15s + 1s * pause
    for _ in 0..2 {
      link.time += lap - 5s
      link.send("a v{edition}", 5)
    }
  }

  is_given_up = each(false, true)
  silence = lap * 3 + if is_given_up { 1s } else { 0s }
  forecast = Forecast.new(link.watch, start + link.time + silence)
  expect (forecast.lap is none) == is_given_up and forecast.is_link_silent == is_given_up
}

type Few = Int where 0 <= it <= 3

test "however wild the log, a countdown is at most a lap" (
  lines: List<(Duration, Few, Few)>,
  later: Duration,
  given_lap: Lap?,
) {
  var watch = Watch.new(given_lap), time = start
  for (step, file, quarter) in lines {
    total = [1, 4, 5000, Int.max_value()][file]
    time += step
    edition = Edition { file: "{file}", tag: "v1", total }
    watch.record(Arrival { time, edition, piece: total - total / 4 * quarter })
  }

  watch.update_timing()
  forecast = Forecast.new(watch, time + later)
  for turn in forecast.order() {
    transfer = watch.transfers.value_at(turn.index)
    :expected(timetable) = forecast.outlook(turn.index) else panic("it's in the loop")
    lap = given_lap
      else shorter(watch.timing.rhythm(turn.index).learned_lap(), forecast.lap)
      else panic("it has a lap")
    if timetable.until_complete(transfer.holes) is some(wait) { expect 0s <= wait <= lap + 2s }
  }
}

test "a given lap waits for a repeat, and then starts every countdown" {
  var link = link_after(1, 30s)
  expect link.report() == "no_repeat no_repeat no_repeat"
  link.send("a v1", 10)
  expect link.report() == "done 4s 17s"
}

test "three given laps of silence put an edition off air and then the link, repeat or none" {
  laps = each(1, 2)
  var link = link_after(laps, 100s)
  link.time += 300s
  expect link.report() == "off_air off_air {if laps == 1 { "no_repeat" } else { "{97s}" }}"
  expect not Forecast.new(link.watch, start + link.time).is_link_silent

  link.time += 1ms
  forecast = Forecast.new(link.watch, start + link.time)
  expect link.report() == "off_air off_air off_air"
  expect forecast.is_link_silent and forecast.lap is none
}

test "a given lap outlasts the edition that repeated" {
  var link = Link { watch: Watch.new(10s) }
  for _ in 0..2 { link.send("a v1", 10) }
  link.send("a v2", 10, [4])
  expect link.report() == "replaced 4s"
}

test "a file that's sent twice in each lap goes by the given one too" {
  var link = Link { watch: Watch.new(28s) }
  for _ in 0..3 {
    for file in ["a v1", "b v1"] {
      link.send("index v1", 4, [2])
      link.send(file, 10, [7])
    }
  }

  expect link.report() == "16s 11s 25s"
}

type Outages = List<Few> where 1 <= it.size <= 5

test "with the true lap given, no outage or loss puts a countdown off" (
  totals: Totals,
  outages: Outages,
  seed: u32,
) {
  lap = 1s * totals.sum()
  var rng = random.new(seed), link = Link { watch: Watch.new(lap) }
  for turn in 0..=outages.size {
    if turn > 0 { link.time += lap * outages[turn - 1] }

    // Pieces 5 and 6 get through in the last two laps that are heard, and piece 8 never does.
    is_late = turn >= outages.size - 1
    for file, total in totals {
      lost = List.filled_by(total, i => i + 1).filter(piece => {
        piece == 8 or (not (is_late and piece is 5 | 6) and rng.below(10) > 0)
      })

      link.send("{file} v1", total, lost)
    }
  }

  link.time += 1s
  waits = link.watch.transfers.map((edition, transfer) => {
    file = edition.file.to_int() else panic("files are numbered")
    holes = transfer.holes.list()
    "{1s * (totals[..file].sum() + holes[holes.size - 1].last - 1)}"
  })

  expect link.report() == waits.join(" ")
}

test "two pieces that are a given lap apart don't make the next pass look like late copies" {
  var link = Link { watch: Watch.new(25s) }
  passes: List<List<Int>> = [[24], [25], [4, 5, 6, 18], [5, 6, 13, 14]]
  for heard in passes {
    link.send("a v1", 25, List.filled_by(25, i => i + 1).filter(piece => not heard.has(piece)))
  }

  expect link.report() == "23s"
}
