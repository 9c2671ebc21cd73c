// Times each edition's pieces, in the order that they arrived.
//
// A rhythm can't take back what it has heard. So it hears a line for good only once that's settled,
// and the lines after that are heard by a draft, which is made again at each update.
import ./arrival { Piece }
import ./recent { Line, Recent, has_line }
import ./rhythm { Lap, Rhythm, Sighting }

// One edition's timing.
type Track {
  total: Piece,
  has_repeats: Bool = false,
  // This shows that there's a rhythm after any update.
  first_line: ProofOnly<Line>,
  // It's none until one of the edition's lines is settled.
  settled: Rhythm? = none,
  // It's none unless the edition had unsettled lines at the last update.
  draft: Box<Rhythm>? = none,
}
  claim if @settled is some(rhythm) { @suits(rhythm) }
  claim if @draft is some(rhythm) { @suits(rhythm.value) }

spec fn Track.suits(self, rhythm: Rhythm) -> Bool {
  rhythm.total == @total
    and rhythm.latest.piece <= @total
    and (@has_repeats or not rhythm.has_gone_round())
}

spec fn Track.goes_by(self, given_lap: Lap?) -> Bool {
  (if @settled is some(rhythm) { rhythm.given_lap == given_lap })
    and if @draft is some(rhythm) { rhythm.value.given_lap == given_lap }
}

spec fn has_heard(rhythm: Rhythm, line: Line) -> Bool {
  any seen in rhythm.heard { seen.piece == line.piece and seen.time == line.time }
}

spec fn Track.has_timed(self, line: Line) -> Bool {
  @rhythm() is some(rhythm) and has_heard(rhythm, line)
}

spec fn Track.has_settled(self, line: Line) -> Bool {
  @settled is some(rhythm) and has_heard(rhythm, line)
}

spec fn Track.differs_only_in_rhythms(self, other: Track) -> Bool {
  @total == other.total and @has_repeats == other.has_repeats and @first_line == other.first_line
}

// The rhythm that has heard the most, which is the draft if there is one.
fn Track.rhythm(self) -> edit Rhythm? {
  if edit @draft is some(draft) { draft.value } else { @settled }
}

// Returns true if this is the edition's first piece.
fn Track.hear(edit self, seen: Sighting, is_settled: Bool, given_lap: Lap?) -> Bool {
  require seen.piece <= @total
  proved require not is_settled or @draft is none
  claim @differs_only_in_rhythms(old self)
  claim if (old self).goes_by(given_lap) { @goes_by(given_lap) }
  claim if is_settled { @draft is none } else { identical(@settled, old @settled) }
  claim every line: Line {
    @has_timed(line)
      == ((old self).has_timed(line) or (line.piece == seen.piece and line.time == seen.time))
  }

  if not is_settled and @draft is none and @settled is some(rhythm) { @draft = Box.of(rhythm) }
  has_repeats = @has_repeats
  if edit @rhythm() is some(rhythm) {
    rhythm.hear(seen, has_repeats)
    return false
  }

  first = Rhythm.new(@total, seen, given_lap)
  if is_settled { @settled = first } else { @draft = Box.of(first) }
  true
}

// An edition is known here by its index, which counts them in the order that they were added.
pub type Timing {
  // The loop's length, if the operator has said what it is.
  pub readonly given_lap: Lap?,
  // Every line that was added has been timed.
  pub readonly is_up_to_date: Bool = true,
  tracks: List<Track> = [],
  // The indexes of the tracks that have a draft.
  drafted: List<Size> = [],
  recent: Recent,
}
  claim @recent.last_heard is none or @tracks.size > 0
  claim every entry in @recent.entries {
    entry.line.index < @tracks.size and entry.line.piece <= @tracks[entry.line.index].total
  }
  claim every index, track in @tracks {
    track.goes_by(@given_lap)
      and (track.draft is none or @drafted.has(index))
      and track.first_line.index == index
      and @was_added(track.first_line)
  }

  // Each edition's rhythm has heard every line that was added for it, and no other.
  claim if @is_up_to_date {
    every line: Line {
      if line.index < @tracks.size { @tracks[line.index].has_timed(line) == @was_added(line) }
    }
  }

pub spec fn Timing.was_added(self, line: Line) -> Bool {
  @tracks.get(line.index) is some(track)
    and (track.has_settled(line) or has_line(@recent.entries, line))
}

pub fn Timing.new(given_lap: Lap?) -> Timing { Timing { given_lap, recent: Recent.new() } }

pub fn Timing.size(self) -> Size { @tracks.size }

pub spec fn Timing.total_at(self, index: Int) -> Int? { @tracks.get(index)?.total }

pub spec fn Timing.has_repeats_at(self, index: Int) -> Bool {
  @tracks.get(index) is some(track) and track.has_repeats
}

// Adds the first line of the next edition.
pub fn Timing.add_first(edit self, total: Piece, piece: Piece, time: Moment) {
  require piece <= total

  line = Line { index: @tracks.size, piece, time }
  @tracks.push(Track { total, first_line: proof_only(line) })
  @recent.add(line)
  @is_up_to_date = false
}

pub fn Timing.add(edit self, line: Line, is_repeat: Bool) {
  require line.index < @size(), line.piece <= @tracks[line.index].total

  if is_repeat { @tracks[line.index].has_repeats = true }
  @recent.add(line)
  @is_up_to_date = false
}

// Times the lines that were added. Returns the editions whose first piece is among those that it
// timed or timed again, in the order that they arrived.
pub fn Timing.update(edit self) -> List<Size> {
  claim @is_up_to_date and @given_lap == old @given_lap and @size() == (old self).size()
  claim every index in 0..@size() {
    @total_at(index) == (old self).total_at(index)
      and @has_repeats_at(index) == (old self).has_repeats_at(index)
  }

  claim every line: Line { @was_added(line) == (old self).was_added(line) }

  var newcomers = List<Size>()
  if @is_up_to_date { return newcomers }

  for index in @drafted { @tracks[index].draft = none }
  @drafted.clear()

  settled = @recent.put_in_order()
  for at, entry in @recent.entries {
    invariant every index, track in @tracks {
      track.differs_only_in_rhythms((old @tracks)[index])
        and track.goes_by(@given_lap)
        and (track.draft is none or (at > settled and @drafted.has(index)))
    }

    invariant every line: Line {
      if @tracks.get(line.index) is some(track) {
        was_settled = (old @tracks)[line.index].has_settled(line)
        track.has_timed(line) == (was_settled or has_line(@recent.entries[..at], line))
          and track.has_settled(line)
            == (was_settled or has_line(@recent.entries[..min(at, settled)], line))
      }
    }

    index = entry.line.index
    edit track = @tracks[index]
    is_settled = at < settled
    if not is_settled and track.draft is none { @drafted.push(index) }
    if track.hear(@recent.sighting_at(at), is_settled, @given_lap) { newcomers.push(index) }
  }

  @recent.drop_first(settled)
  @is_up_to_date = true
  newcomers
}

pub fn Timing.rhythm(self, index: Size) -> read Rhythm {
  require @is_up_to_date, index < @size()
  claim @total_at(index) == result.total and result.latest.piece <= result.total
  claim result.given_lap == @given_lap
  claim if result.has_gone_round() { @has_repeats_at(index) }
  claim every line: Line {
    if line.index == index { has_heard(result, line) == @was_added(line) }
  }

  @tracks[index].rhythm() else never
}

// When the last piece came.
pub fn Timing.last_heard(self) -> Moment? { @recent.last_heard }
