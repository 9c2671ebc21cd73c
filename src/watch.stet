// All that the log has told us, edition by edition.
import ./arrival { Arrival, Edition, Piece }
import ./holes { Holes }
import ./rhythm { Lap, Rhythm, Sighting, max_lateness }

// Only this many lines are kept to be timed again, to bound the memory. On a link so fast that a
// late line belongs before them all, its rhythm sets it aside.
const max_recent = 100_000

// `repeats` counts the arrivals of pieces that were already here.
pub type Transfer {
  pub readonly holes: Holes,
  // Until its first line is timed, this has just a sighting at turn 0.
  pub readonly rhythm: Rhythm,
  pub readonly repeats: Size = 0,
  // The turn at which its first piece arrived.
  pub readonly first_turn: Size = 0,
  // The rhythm as it was before the watch's recent lines, if it has any of them.
  checkpoint: Box<Rhythm>? = none,
}
  claim if @rhythm.lap() is not none { @repeats > 0 }
  claim @rhythm.latest.piece <= @holes.total
  claim if @checkpoint is some(earlier) {
    (earlier.value.lap() is none or @repeats > 0) and earlier.value.latest.piece <= @holes.total
  }

// `index` is its edition's position in the watch's transfers.
data Line { index: Size, piece: Piece, time: Moment, era: Size }

pub type Watch {
  // In the order that they were first heard.
  pub readonly transfers: Map<Edition, Transfer>,
  // The loop's length, if the operator has said what it is.
  pub readonly given_lap: Lap?,
  // The time on the log's last piece that wasn't late.
  pub readonly last_heard: Moment? = none,
  // How many times the log's clock has been set back.
  era: Size = 0,
  // The lines that a late one could still come before. The first `timed_count` have been timed.
  recent: List<Line> = [],
  timed_count: Size = 0,
  // How many pieces arrived before those, counting repeats.
  turns: Size = 0,
  // For each file, the turn at which its newest edition was first heard.
  debuts: Map<Text, Size> = Map(),
  // What the lines of these editions would seem to name, if they were cut short.
  cut_forms: Set<Edition> = Set(),
  // Each file and tag that has been heard, whatever the total.
  tags: Set<(Text, Text)> = Set(),
}
  claim every edition, transfer in @transfers { transfer.holes.total == edition.total }
  claim every edition: Edition { @cut_forms.has(edition) == @has_longer_total(edition) }

pub spec fn Watch.has_longer_total(self, edition: Edition) -> Bool {
  any whole: Edition { @transfers.has(whole) and edition.is_cut_from(whole) }
}

// Whether the edition has been heard, and by more than one line that may have been cut short.
pub spec fn Watch.believes(self, edition: Edition) -> Bool {
  @transfers.get(edition) is some(transfer)
    and not (@progress(edition) == 1 and transfer.repeats == 0 and @has_longer_total(edition))
}

pub spec fn Watch.has_piece(self, edition: Edition, piece: Int) -> Bool {
  @transfers.get(edition) is some(transfer)
    and 1 <= piece <= edition.total
    and not transfer.holes.lacks(piece)
}

pub spec fn Watch.has_every_piece(self, edition: Edition) -> Bool {
  every piece in 1..=edition.total { @has_piece(edition, piece) }
}

pub spec fn Watch.is_complete(self, edition: Edition) -> Bool {
  @believes(edition) and @has_every_piece(edition)
}

pub spec fn Watch.is_missing(self, edition: Edition, piece: Int) -> Bool {
  @believes(edition) and 1 <= piece <= edition.total and not @has_piece(edition, piece)
}

// How many pieces the screen counts for an edition.
pub spec fn Watch.progress(self, edition: Edition) -> Int {
  if @transfers.get(edition) is some(transfer) { edition.total - transfer.holes.missing } else { 0 }
}

pub spec fn Watch.has_seen_repeat(self) -> Bool {
  any _, transfer in @transfers { transfer.repeats > 0 }
}

// The piece has been added to its own edition, and nothing else was gained or lost.
pub spec fn Watch.has_gained(self, earlier: Watch, arrival: Arrival) -> Bool {
  every edition: Edition {
    every piece: Int {
      @has_piece(edition, piece)
        == (earlier.has_piece(edition, piece)
          or (edition == arrival.edition and piece == arrival.piece))
    }
  }
}

spec fn Watch.has_same_pieces_at(self, index: Int, earlier: Watch) -> Bool {
  (now, then) = (@transfers.value_at(index), earlier.transfers.value_at(index))
  @transfers.key_at(index) == earlier.transfers.key_at(index)
    and identical(now.holes, then.holes)
    and now.repeats == then.repeats
}

pub fn Watch.new(given_lap: Lap? = none) -> Watch {
  claim result.transfers.is_empty() and result.given_lap == given_lap

  Watch { transfers: Map(), given_lap }
}

pub fn Watch.has(self, arrival: Arrival) -> Bool {
  claim result == @has_piece(arrival.edition, arrival.piece)

  transfer = @transfers.get(arrival.edition) else return false
  transfer.holes.coverage(arrival.piece, arrival.piece) is :whole
}

// The piece counts at once, but it isn't timed until `update_timing`.
pub fn Watch.record(edit self, arrival: Arrival) {
  claim @given_lap == old @given_lap
  claim @has_gained(old self, arrival)
  claim every edition: Edition {
    @transfers.has(edition) == ((old @transfers).has(edition) or edition == arrival.edition)
  }

  // A new piece advances its own edition by one, and a repeat advances nothing.
  spec is_new = not (old self).has_piece(arrival.edition, arrival.piece)
  claim every edition: Edition {
    @progress(edition)
      == (old self).progress(edition) + if is_new and edition == arrival.edition { 1 } else { 0 }
  }

  claim @has_seen_repeat() == ((old self).has_seen_repeat() or not is_new)

  // This very piece waits to be timed, at the log's time for it.
  claim @recent.last() is some(line)
    and @transfers.position(arrival.edition) == line.index
    and line.piece == arrival.piece
    and line.time == arrival.time

  index = @transfers.position(arrival.edition) else @transfers.size
  if index < @transfers.size {
    edit transfer = @transfers.value_at(index)
    if not transfer.holes.fill(arrival.piece) { transfer.repeats += 1 }
  } else {
    var holes = Holes.new(arrival.edition.total)
    _ = holes.fill(arrival.piece)
    untimed = Sighting { piece: arrival.piece, time: arrival.time, turn: 0 }
    @transfers[arrival.edition] = Transfer { holes, rhythm: Rhythm.new(holes.total, untimed) }
    @cut_forms.extend(arrival.edition.cut_forms())
    @tags.put((arrival.edition.file, arrival.edition.tag))
  }

  lateness = (@last_heard else arrival.time) - arrival.time
  if lateness > max_lateness { @era += 1 }
  if not (0s < lateness <= max_lateness) { @last_heard = arrival.time }
  @recent.push(Line { index, piece: arrival.piece, time: arrival.time, era: @era })
}

// Brings the rhythms and the replaced editions up to date with what has been recorded.
//
// Pieces are timed in the order that they arrived, which isn't always the order of their lines. So
// while a late line could still come before one, its effect is undone at the next update, and it's
// timed again.
pub fn Watch.update_timing(edit self) {
  // It changes no piece, no count of repeats and no given lap.
  claim @given_lap == old @given_lap and @transfers.size == old @transfers.size
  claim every index in 0..@transfers.size { @has_same_pieces_at(index, old self) }

  // No time or piece is made up.
  claim before Transfer.hear(_, seen, _, _) {
    any line in old @recent { line.piece == seen.piece and line.time == seen.time }
  }

  if @recent.size == @timed_count { return }
  for line in @recent[..@timed_count] { @transfers.value_at(line.index).rewind() }
  @recent.sort_by(line => (line.era, line.time))

  newest = @recent[@recent.size - 1]
  past =
    @recent.partition_point(line => line.era < newest.era or line.time < newest.time - max_lateness)
  settled = max(past, @recent.size - max_recent)
  for at, line in @recent {
    seen = Sighting { piece: line.piece, time: line.time, turn: @turns + at + 1 }
    is_debut = @transfers.value_at(line.index).hear(seen, at < settled, @given_lap)
    edition = @transfers.key_at(line.index)
    if is_debut and not @cut_forms.has(edition) { @debuts[edition.file] = seen.turn }
  }

  @recent.remove_range(0, settled)
  (@turns, @timed_count) = (@turns + settled, @recent.size)
}

// Returns true if this is the edition's first piece. Unless it's settled, `rewind` undoes it.
fn Transfer.hear(edit self, seen: Sighting, is_settled: Bool, given_lap: Lap?) -> Bool {
  require seen.piece <= @holes.total
  claim @rhythm.previous == seen

  if not is_settled and @checkpoint is none { @checkpoint = Box.of(@rhythm) }
  is_first = @rhythm.previous.turn == 0
  if is_first {
    (@rhythm, @first_turn) = (Rhythm.new(@holes.total, seen), seen.turn)
  } else {
    @rhythm.hear(seen, @repeats > 0, given_lap)
  }

  is_first
}

fn Transfer.rewind(edit self) {
  if @checkpoint.take() is some(earlier) { @rhythm = earlier.value }
}

// A receiver that dies in "1/12" may leave "1/1", and then begin a new line. That gives an edition
// which no other line names, beside one with a longer total.
pub fn Watch.is_cut_short(self, edition: Edition, transfer: Transfer) -> Bool {
  transfer.holes.missing == edition.total - 1 and transfer.repeats == 0 and @cut_forms.has(edition)
}

pub fn Watch.has_completed(self, edition: Edition) -> Bool {
  claim result == @is_complete(edition)

  @transfers.position(edition) is some(index) and @is_complete_at(index)
}

pub fn Watch.is_complete_at(self, index: Size) -> Bool {
  require index < @transfers.size
  claim result == @is_complete(@transfers.key_at(index))

  transfer = @transfers.value_at(index)
  transfer.holes.is_complete() and not @is_cut_short(@transfers.key_at(index), transfer)
}

pub fn Watch.has_heard_tag(self, file: Str, tag: Str) -> Bool { @tags.has((file, tag)) }

// Whether a new edition of this file has appeared since this one was last heard.
pub fn Watch.is_replaced(self, edition: Edition, rhythm: Rhythm) -> Bool {
  @debuts.get(edition.file) is some(debut) and debut > rhythm.previous.turn
}

pub proof fn complete_means_every_piece(watch: Watch, edition: Edition) {
  require watch.transfers.has(edition)

  claim watch.transfers[edition].holes.is_complete() == watch.has_every_piece(edition)
}
