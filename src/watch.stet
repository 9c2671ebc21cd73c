// Which pieces the log has told of, edition by edition. When they came is left to `Timing`.
import ./arrival { Arrival, Edition, Piece }
import ./holes { Holes }
import ./recent { Line }
import ./rhythm { Lap, Rhythm }
import ./timing { Timing }

// `repeats` counts the arrivals of pieces that were already here.
pub type Transfer { pub readonly holes: Holes, pub readonly repeats: Size = 0 }

// An edition of which nothing has arrived.
pub fn Transfer.new(total: Piece) -> Transfer { Transfer { holes: Holes.new(total) } }

pub type Watch {
  // In the order that they were first heard. The timing knows each by its position here.
  pub readonly transfers: Map<Edition, Transfer>,
  pub readonly timing: Timing,
  // For each file, the turn at which its newest edition was first heard.
  debuts: Map<Text, Size> = Map(),
  // No debut is later than this. An edition that has been heard since needn't be looked up there.
  last_debut: Size = 0,
  // What the lines of these editions would seem to name, if they were cut short.
  cut_forms: Set<Edition> = Set(),
  // Each file and tag that has been heard, whatever the total.
  tags: Set<(Text, Text)> = Set(),
}
  claim every edition, transfer in @transfers { transfer.holes.total == edition.total }
  claim every edition: Edition { @cut_forms.has(edition) == @has_longer_total(edition) }
  claim every _, debut in @debuts { debut <= @last_debut }
  claim @timing.size() == @transfers.size
  claim every index, entry in @transfers.entry_list() {
    @timing.total_at(index) == entry.key.total
      and @timing.has_repeats_at(index) == (entry.value.repeats > 0)
  }

pub spec fn Watch.has_longer_total(self, edition: Edition) -> Bool {
  any whole: Edition { @transfers.has(whole) and edition.is_cut_from(whole) }
}

// Whether the edition has been heard, and by more than one line that may have been cut short.
pub spec fn Watch.believes(self, edition: Edition) -> Bool {
  @transfers.get(edition) is some(transfer)
    and not (@progress(edition) == 1 and transfer.repeats == 0 and @has_longer_total(edition))
}

pub spec fn Watch.has_piece(self, edition: Edition, piece: Int) -> Bool {
  @transfers.get(edition) is some(transfer)
    and 1 <= piece <= edition.total
    and not transfer.holes.lacks(piece)
}

pub spec fn Watch.has_every_piece(self, edition: Edition) -> Bool {
  every piece in 1..=edition.total { @has_piece(edition, piece) }
}

pub spec fn Watch.is_complete(self, edition: Edition) -> Bool {
  @believes(edition) and @has_every_piece(edition)
}

pub spec fn Watch.is_missing(self, edition: Edition, piece: Int) -> Bool {
  @believes(edition) and 1 <= piece <= edition.total and not @has_piece(edition, piece)
}

// How many pieces the screen counts for an edition.
pub spec fn Watch.progress(self, edition: Edition) -> Int {
  if @transfers.get(edition) is some(transfer) { edition.total - transfer.holes.missing } else { 0 }
}

pub spec fn Watch.has_seen_repeat(self) -> Bool {
  any _, transfer in @transfers { transfer.repeats > 0 }
}

// Whether this line has been recorded, with its time.
pub spec fn Watch.has_line(self, arrival: Arrival) -> Bool {
  @transfers.position(arrival.edition) is some(index)
    and @timing.was_added(Line { index, piece: arrival.piece, time: arrival.time })
}

// Whether this line has reached the rhythm of the edition that it names.
pub spec fn Watch.has_timed(self, arrival: Arrival) -> Bool {
  @timing.is_up_to_date
    and @transfers.position(arrival.edition) is some(index)
    and any seen in @timing.rhythm(index).heard {
      seen.piece == arrival.piece and seen.time == arrival.time
    }
}

// The piece has been added to its own edition, and nothing else was gained or lost.
pub spec fn Watch.has_gained(self, earlier: Watch, arrival: Arrival) -> Bool {
  every edition: Edition {
    every piece: Int {
      @has_piece(edition, piece)
        == (earlier.has_piece(edition, piece)
          or (edition == arrival.edition and piece == arrival.piece))
    }
  }
}

pub fn Watch.new(given_lap: Lap? = none) -> Watch {
  claim result.transfers.is_empty() and result.timing.given_lap == given_lap

  Watch { transfers: Map(), timing: Timing.new(given_lap) }
}

pub fn Watch.has(self, arrival: Arrival) -> Bool {
  claim result == @has_piece(arrival.edition, arrival.piece)

  transfer = @transfers.get(arrival.edition) else return false
  transfer.holes.coverage(arrival.piece, arrival.piece) is :whole
}

// The piece counts at once, but it isn't timed until `update_timing`.
pub fn Watch.record(edit self, arrival: Arrival) {
  claim @timing.given_lap == old @timing.given_lap
  claim @has_gained(old self, arrival)
  claim every edition: Edition {
    @transfers.has(edition) == ((old @transfers).has(edition) or edition == arrival.edition)
  }

  // A new piece advances its own edition by one, and a repeat advances nothing.
  spec is_new = not (old self).has_piece(arrival.edition, arrival.piece)
  claim every edition: Edition {
    @progress(edition)
      == (old self).progress(edition) + if is_new and edition == arrival.edition { 1 } else { 0 }
  }

  claim @has_seen_repeat() == ((old self).has_seen_repeat() or not is_new)

  claim every line: Arrival {
    @has_line(line) == ((old self).has_line(line) or line == arrival)
  }

  edition = arrival.edition
  if @transfers.position(edition) is some(index) {
    edit transfer = @transfers.value_at(index)
    is_repeat = not transfer.holes.fill(arrival.piece)
    if is_repeat { transfer.repeats += 1 }
    @timing.add(Line { index, piece: arrival.piece, time: arrival.time }, is_repeat)
  } else {
    var transfer = Transfer.new(edition.total)
    _ = transfer.holes.fill(arrival.piece)
    @transfers[edition] = transfer
    @cut_forms.extend(edition.cut_forms())
    @tags.put((edition.file, edition.tag))
    @timing.add_first(edition.total, arrival.piece, arrival.time)
  }
}

// Brings the timing and the replaced editions up to date with what has been recorded.
pub fn Watch.update_timing(edit self) {
  // It changes no piece, no count of repeats and no given lap.
  claim identical(@transfers, old @transfers) and @timing.given_lap == old @timing.given_lap
  claim @timing.is_up_to_date

  // Every line that was ever recorded has reached its own edition's rhythm, and no other line has.
  claim every line: Arrival {
    @has_timed(line) == (old self).has_line(line) and @has_line(line) == (old self).has_line(line)
  }

  for index in @timing.update() {
    edition = @transfers.key_at(index)
    if @cut_forms.has(edition) { continue }
    debut = @timing.rhythm(index).first_turn
    (@debuts[edition.file], @last_debut) = (debut, max(@last_debut, debut))
  }
}

// A receiver that dies in "1/12" may leave "1/1", and then begin a new line. That gives an edition
// which no other line names, beside one with a longer total.
pub fn Watch.is_cut_short(self, edition: Edition, transfer: Transfer) -> Bool {
  transfer.holes.missing == edition.total - 1 and transfer.repeats == 0 and @cut_forms.has(edition)
}

pub fn Watch.has_completed(self, edition: Edition) -> Bool {
  claim result == @is_complete(edition)

  @transfers.position(edition) is some(index) and @is_complete_at(index)
}

pub fn Watch.is_complete_at(self, index: Size) -> Bool {
  require index < @transfers.size
  claim result == @is_complete(@transfers.key_at(index))

  transfer = @transfers.value_at(index)
  transfer.holes.is_complete() and not @is_cut_short(@transfers.key_at(index), transfer)
}

pub fn Watch.complete_count(self) -> Size {
  claim result == @transfers.entry_list().count(entry => @is_complete(entry.key))

  var count = 0
  for index in 0..@transfers.size {
    if @is_complete_at(index) { count += 1 }
  }

  count
}

// What has arrived of an edition. A listed one may not have been heard, and then it lacks every
// piece.
pub type Lookup = heard(read Transfer) | unheard(Transfer)

pub fn Watch.look_up(self, edition: Edition) -> Lookup {
  if @transfers.get(edition) is some(transfer) { return :heard(transfer) }
  :unheard(Transfer.new(edition.total))
}

pub fn Lookup.transfer(self) -> read Transfer {
  match self {
    :heard(transfer) => transfer
    :unheard(transfer) => transfer
  }
}

pub fn Watch.has_heard_tag(self, file: Str, tag: Str) -> Bool { @tags.has((file, tag)) }

// Whether a new edition of this file has appeared since this one was last heard.
pub fn Watch.is_replaced(self, edition: Edition, rhythm: Rhythm) -> Bool {
  claim result == (@debuts.get(edition.file) is some(debut) and debut > rhythm.previous.turn)

  turn = rhythm.previous.turn
  @last_debut > turn and @debuts.get(edition.file) is some(debut) and debut > turn
}

pub proof fn complete_means_every_piece(watch: Watch, edition: Edition) {
  require watch.transfers.has(edition)

  claim watch.transfers[edition].holes.is_complete() == watch.has_every_piece(edition)
}
