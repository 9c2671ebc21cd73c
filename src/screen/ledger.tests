// Compares the screen and the request with a plain model, for generated lists.
import random
import system { FakeDisk }
import /src/logs { append, pieces_asked }
import /src/rhythm { Lap }
import ./desk { Desk, Length }

with Fs, Disk, FileInfo, FileControl = FakeDisk.new()

// A plain model of a delivery. An edition is its name and its total, as in ("a v1", 3), and `heard`
// has the piece on each of its lines.
type Ledger { listed: List<(Text, Int)>, heard: Map<(Text, Int), List<Int>> = Map() }

fn Ledger.count(self, edition: (Text, Int)) -> Int {
  if @heard.get(edition) is some(pieces) { Set.of(pieces).size } else { 0 }
}

fn Ledger.lacking(self, edition: (Text, Int)) -> List<Text> {
  (name, total) = edition
  is_cut_short = @heard.get(edition)?.size == 1
    and @heard.any(
      (other, _) => other.0 == name and other.1 > total and "{other.1}".starts_with("{total}")
    )
  List
    .filled_by(total, i => i + 1)
    .filter(piece => is_cut_short or @heard.get(edition)?.has(piece) != true)
    .map(piece => "{name} {piece}/{total}")
}

// Returns none if the row's last word depends on the loop.
fn Ledger.word(self, edition: (Text, Int)) -> Text? {
  if not @listed.has(edition) { return "not listed" }
  if @lacking(edition).is_empty() { return "✓ complete" }
  if @heard.has(edition) { return none }
  if @heard.any((other, _) => other.0 == edition.0) { "check total" } else { "not heard" }
}

fn expect_delivery(edit desk: Desk, ledger: Ledger) {
  unfinished = ledger.listed.filter(edition => not ledger.lacking(edition).is_empty())
  complete = ledger.listed.filter(edition => not unfinished.has(edition))
  order =
    unfinished + complete + ledger.heard.keys().filter(edition => not ledger.listed.has(edition))

  rows = desk.listed_files()
  expect rows.size == order.size
  for index, edition in order {
    rest = rows[index].strip_prefix("{edition.0} {ledger.count(edition)}/{edition.1} ")
    expect rest is not none
    if ledger.word(edition) is some(word) {
      expect rest == word
    } else {
      expect ["not listed", "✓ complete", "check total", "not heard"].all(other => rest != other)
    }
  }

  line = delivery_line_for(rows[..unfinished.size])
  expect desk.delivery() == "{complete.size} of {ledger.listed.size} complete, {line}"
  expect pieces_asked(desk.request().join("\n"))
    == ledger.listed.flat_map(edition => ledger.lacking(edition))
}

// Works the line out as the operator would, from the unfinished rows.
fn delivery_line_for(rows: [Text]) -> Text {
  times = rows.filter_map(row => row.words().last()).filter(word => word == "now" or word.has(':'))
  if times.size < rows.size {
    return "Delivery: no estimate for {(rows.size - times.size).with_noun("file")}"
  }

  if rows.is_empty() { return "Delivery complete" }
  clocks = times.filter(time => time != "now")
  longest = clocks.max_by(time => (time.size, time)) else return "Delivery due now"
  "Delivery in {longest}"
}

// Two of these have another's name and tag, and one of those could be a line that was cut short.
const sent_editions = [
  ("a v1", 3),
  ("a v1", 2),
  ("a v2", 3),
  ("b v1", 4),
  ("c v1", 10),
  ("c v1", 1),
]

type Slots = Int where 0 <= it <= 60

test "with any list, the screen and the request agree with a plain ledger" (
  slots: Slots,
  seed: u32,
  lap: Length,
) {
  var rng = random.new(seed), choices = sent_editions.map(((name, total)) => ("{name}", total))
  rng.shuffle(edit choices)
  playlist = choices[..1 + rng.below(6)].flat_map(
    edition => List.filled_by(edition.1, i => (edition, i + 1))
  )

  // The list is often just what's sent, but may have more or less.
  var wanted = copy choices[..1 + rng.below(6)]
  rng.shuffle(edit wanted)
  var ledger = Ledger { listed: Map.of_pairs(wanted).into_list() }

  append("log", "")
  list = ledger.listed.map(((name, total)) => "{name} {total}\n").join("")
  var desk = Desk.new(list: list, lap: each(none, Lap.of(1s * lap)))
  for slot in 0..slots {
    (edition, piece) = playlist[slot % playlist.size]
    desk.wait(1s)
    if rng.below(3) == 0 { continue }

    desk.receive(["{edition.0} {piece}/{edition.1}"])
    ledger.heard.get_or_insert(edition, []).push(piece)
    if rng.below(3) == 0 { expect_delivery(edit desk, ledger) }
  }

  expect_delivery(edit desk, ledger)
}
