// All that the log has told us, edition by edition.
import ./arrival { Arrival, Edition }
import ./holes { Holes }
import ./rhythm { Lap, Rhythm, Sighting }

// `repeats` counts the arrivals of pieces that were already here.
pub type Transfer {
  pub readonly holes: Holes,
  pub readonly rhythm: Rhythm,
  pub readonly repeats: Size = 0,
}
  claim if @rhythm.lap() is not none { @repeats > 0 }
  claim @rhythm.latest.piece <= @holes.total

pub type Watch {
  // In the order that they were first heard.
  pub readonly transfers: Map<Edition, Transfer>,
  // The loop's length, if the operator has said what it is.
  pub readonly given_lap: Lap?,
  // The time on the log's last piece.
  pub readonly last_heard: Moment? = none,
  // How many pieces have arrived, counting repeats.
  turns: Size = 0,
  // For each file, the turn at which its newest edition was first heard.
  debuts: Map<Text, Size> = Map(),
  // What the lines of these editions would seem to name, if they were cut short.
  cut_forms: Set<Edition> = Set(),
  // Each file and tag that has been heard, whatever the total.
  tags: Set<(Text, Text)> = Set(),
}
  claim every edition, transfer in @transfers { transfer.holes.total == edition.total }
  claim every edition: Edition { @cut_forms.has(edition) == @has_longer_total(edition) }

pub spec fn Watch.has_longer_total(self, edition: Edition) -> Bool {
  any whole: Edition { @transfers.has(whole) and edition.is_cut_from(whole) }
}

// Whether the edition has been heard, and by more than one line that may have been cut short.
pub spec fn Watch.believes(self, edition: Edition) -> Bool {
  @transfers.get(edition) is some(transfer)
    and not (@progress(edition) == 1 and transfer.repeats == 0 and @has_longer_total(edition))
}

pub spec fn Watch.has_piece(self, edition: Edition, piece: Int) -> Bool {
  @transfers.get(edition) is some(transfer)
    and 1 <= piece <= edition.total
    and not transfer.holes.lacks(piece)
}

pub spec fn Watch.has_every_piece(self, edition: Edition) -> Bool {
  every piece in 1..=edition.total { @has_piece(edition, piece) }
}

pub spec fn Watch.is_complete(self, edition: Edition) -> Bool {
  @believes(edition) and @has_every_piece(edition)
}

pub spec fn Watch.is_missing(self, edition: Edition, piece: Int) -> Bool {
  @believes(edition) and 1 <= piece <= edition.total and not @has_piece(edition, piece)
}

// How many pieces the screen counts for an edition.
pub spec fn Watch.progress(self, edition: Edition) -> Int {
  if @transfers.get(edition) is some(transfer) { edition.total - transfer.holes.missing } else { 0 }
}

pub spec fn Watch.has_seen_repeat(self) -> Bool {
  any _, transfer in @transfers { transfer.repeats > 0 }
}

// The piece has been added to its own edition, and nothing else was gained or lost.
pub spec fn Watch.has_gained(self, earlier: Watch, arrival: Arrival) -> Bool {
  every edition: Edition {
    every piece: Int {
      @has_piece(edition, piece)
        == (earlier.has_piece(edition, piece)
          or (edition == arrival.edition and piece == arrival.piece))
    }
  }
}

pub fn Watch.new(given_lap: Lap? = none) -> Watch {
  claim result.transfers.is_empty() and result.given_lap == given_lap

  Watch { transfers: Map(), given_lap }
}

pub fn Watch.has(self, arrival: Arrival) -> Bool {
  claim result == @has_piece(arrival.edition, arrival.piece)

  transfer = @transfers.get(arrival.edition) else return false
  transfer.holes.coverage(arrival.piece, arrival.piece) is :whole
}

pub fn Watch.record(edit self, arrival: Arrival) {
  claim @given_lap == old @given_lap
  claim @has_gained(old self, arrival)
  claim every edition: Edition {
    @transfers.has(edition) == ((old @transfers).has(edition) or edition == arrival.edition)
  }

  // A new piece advances its own edition by one, and a repeat advances nothing.
  spec is_new = not (old self).has_piece(arrival.edition, arrival.piece)
  claim every edition: Edition {
    @progress(edition)
      == (old self).progress(edition) + if is_new and edition == arrival.edition { 1 } else { 0 }
  }

  claim @has_seen_repeat() == ((old self).has_seen_repeat() or not is_new)

  // The edition's rhythm is told of this very piece, at the log's time for it.
  claim @transfers.get(arrival.edition) is some(transfer)
    and transfer.rhythm.previous.piece == arrival.piece
    and transfer.rhythm.previous.time == arrival.time

  @turns += 1
  @last_heard = arrival.time
  seen = Sighting { piece: arrival.piece, time: arrival.time, turn: @turns }
  if edit @transfers.get(arrival.edition) is some(transfer) {
    is_repeat = not transfer.holes.fill(arrival.piece)
    if is_repeat { transfer.repeats += 1 }
    transfer.rhythm.hear(seen, is_repeat, @given_lap)
  } else {
    var holes = Holes.new(arrival.edition.total)
    _ = holes.fill(arrival.piece)
    @transfers[arrival.edition] = Transfer { holes, rhythm: Rhythm.new(holes.total, seen) }
    if not @cut_forms.has(arrival.edition) { @debuts[arrival.edition.file] = @turns }
    @cut_forms.extend(arrival.edition.cut_forms())
    @tags.put((arrival.edition.file, arrival.edition.tag))
  }
}

// A receiver that dies in "1/12" may leave "1/1", and then begin a new line. That gives an edition
// which no other line names, beside one with a longer total.
pub fn Watch.is_cut_short(self, edition: Edition, transfer: Transfer) -> Bool {
  transfer.holes.missing == edition.total - 1 and transfer.repeats == 0 and @cut_forms.has(edition)
}

pub fn Watch.has_completed(self, edition: Edition) -> Bool {
  claim result == @is_complete(edition)

  @transfers.position(edition) is some(index) and @is_complete_at(index)
}

pub fn Watch.is_complete_at(self, index: Size) -> Bool {
  require index < @transfers.size
  claim result == @is_complete(@transfers.key_at(index))

  transfer = @transfers.value_at(index)
  transfer.holes.is_complete() and not @is_cut_short(@transfers.key_at(index), transfer)
}

pub fn Watch.has_heard_tag(self, file: Str, tag: Str) -> Bool { @tags.has((file, tag)) }

// Whether a new edition of this file has appeared since this one was last heard.
pub fn Watch.is_replaced(self, edition: Edition, rhythm: Rhythm) -> Bool {
  @debuts.get(edition.file) is some(debut) and debut > rhythm.previous.turn
}

pub proof fn complete_means_every_piece(watch: Watch, edition: Edition) {
  require watch.transfers.has(edition)

  claim watch.transfers[edition].holes.is_complete() == watch.has_every_piece(edition)
}
