import random
import ./arrival { Arrival, Edition }
import ./forecast { Forecast }
import ./logs { hear, start }
import ./watch { Watch }

type Total = Int where 10 <= it <= 40
type Totals = List<Total> where 1 <= it.size <= 4

// A line of the log, which is written `delay` after its time.
data LateLine { time: Duration, piece: Text, delay: Duration }

// The log is polled after every so many lines.
fn watch_after(lines: [LateLine], given_lap: Lap?, per_poll: Size = 1) -> Watch {
  var watch = Watch.new(given_lap)
  for batch in lines.chunks(per_poll) {
    for line in batch { hear(edit watch, line.time, line.piece) }
    watch.update_timing()
  }

  watch
}

// Returns all that's said of the loop and each edition, in an order that doesn't depend on the
// log's.
fn predictions(watch: Watch, now: Duration) -> List<Text> {
  forecast = Forecast.new(watch, start + now)
  var said = watch.transfers.keys().map(edition => match forecast.outlook_of(edition) {
    :unknown(doubt) => "{edition}: {doubt.name}"
    :expected(times) => "{edition}: {times.until_piece(1)} to {times.until_piece(edition.total)}"
  })

  said.push("lap of {forecast.lap else 0s}, silent: {forecast.is_link_silent}")
  said.push("last heard at {watch.timing.last_heard() else start}")
  said.sorted()
}

test "lines that are up to 10 s late give just the countdowns that they would in order" (
  totals: Totals,
  seed: u32,
) {
  var rng = random.new(seed), lines = List<LateLine>(), time = 0s
  (pace, loss, shrink) = ([100ms, 1s, 4s][rng.below(3)], rng.below(9), 1 + rng.below(5))
  for _ in 0..4 {
    for file, large in totals {
      (total, tag) = (large / shrink, rng.below(8) / 7)
      for piece in 1..=total {
        time += pace

        // A piece may be lost, or said again.
        for again in 0..if rng.below(10) < loss { 0 } else { 1 + rng.below(8) / 7 } {
          delay = [0s, 0s, 10s, 1ms * rng.below(10_000)][rng.below(4)]
          lines.push(LateLine {
            time: time + pace / 2 * again,
            piece: "{file} v{tag} {piece}/{total}",
            delay,
          })
        }
      }
    }
  }

  lines.sort_by(line => line.time + line.delay)
  lines.truncate(rng.below(lines.size + 1))
  now = if lines.last() is some(last) { last.time + last.delay } else { 0s }
  given_lap = if rng.below(2) == 0 { Lap.of(time / 4) } else { none }
  expect predictions(watch_after(lines, given_lap, 1 + rng.below(8)), now)
    == predictions(watch_after(lines.sorted_by(line => line.time), given_lap, 1000), now)
}

test "one pass starts no countdown, in whatever order its lines and their copies are written" (
  totals: Totals,
  seed: u32,
) {
  var rng = random.new(seed), lines = List<LateLine>(), time = 0s
  (pace, most_delay) = ([10ms, 1s, 8s][rng.below(3)], [2s, 10s, 1h][rng.below(3)])
  for file, large in totals {
    total = large / (1 + rng.below(5))
    for piece in 1..=total {
      time += pace
      for _ in 0..rng.below(4) {
        delay = most_delay * rng.below(101) / 100
        lines.push(LateLine { time, piece: "{file} v1 {piece}/{total}", delay })
      }
    }
  }

  lines.sort_by(line => line.time + line.delay)
  watch = watch_after(lines, [none, Lap.of(1s), Lap.of(time)][rng.below(3)])
  expect Forecast.new(watch, start + time).lap is none
  for index in 0..watch.transfers.size { expect not watch.timing.rhythm(index).has_gone_round() }
}

test "a line that's later than all those which are kept to be timed again does no harm" {
  total = 150_000
  edition = Edition { file: "a", tag: "v1", total }
  var watch = Watch.new()
  for slot in 0..total + 30_000 {
    piece = slot % total + 1
    if piece != 30 {
      watch.record(Arrival { time: start + 50us * slot, edition, piece })
    }

    if piece == total {
      watch.update_timing()
      watch.record(Arrival { time: start + 50us * 29, edition, piece: 30 })
    }
  }

  watch.update_timing()
  expect watch.has_completed(edition)
  expect Forecast.new(watch, start + 9s).lap == 50us * total
}
