// Times each edition's pieces, in the order that they arrived.
//
// A rhythm can't take back what it has heard. So it hears a line for good only once that's settled,
// and the lines after that are heard by a draft, which is made again at each update.
import ./arrival { Piece }
import ./recent { Recent }
import ./rhythm { Lap, Rhythm, Sighting }

// One edition's timing.
type Track {
  total: Piece,
  has_repeats: Bool = false,
  // It's none until one of the edition's lines is settled.
  settled: Rhythm? = none,
  // It's none unless the edition had unsettled lines at the last update.
  draft: Box<Rhythm>? = none,
}
  claim if @settled is some(rhythm) { @suits(rhythm) }
  claim if @draft is some(rhythm) { @suits(rhythm.value) }

spec fn Track.suits(self, rhythm: Rhythm) -> Bool {
  rhythm.latest.piece <= @total and (@has_repeats or not rhythm.has_gone_round())
}

// The rhythm that has heard the most, which is the draft if there is one.
fn Track.rhythm(self) -> edit Rhythm? {
  if edit @draft is some(draft) { draft.value } else { @settled }
}

// Returns true if this is the edition's first piece.
fn Track.hear(edit self, seen: Sighting, is_settled: Bool, given_lap: Lap?) -> Bool {
  require seen.piece <= @total
  proved require not is_settled or @draft is none

  if not is_settled and @draft is none and @settled is some(rhythm) { @draft = Box.of(rhythm) }
  has_repeats = @has_repeats
  if edit @rhythm() is some(rhythm) {
    rhythm.hear(seen, has_repeats)
    return false
  }

  first = Rhythm.new(@total, seen, given_lap)
  if is_settled { @settled = first } else { @draft = Box.of(first) }
  true
}

// An edition is known here by its index, which counts them in the order that they were added.
pub type Timing {
  // The loop's length, if the operator has said what it is.
  pub readonly given_lap: Lap?,
  // Every line that was added has been timed.
  pub readonly is_up_to_date: Bool = true,
  tracks: List<Track> = [],
  // The indexes of the tracks that have a draft.
  drafted: List<Size> = [],
  recent: Recent,
}

pub fn Timing.new(given_lap: Lap?) -> Timing { Timing { given_lap, recent: Recent.new() } }

pub fn Timing.size(self) -> Size { @tracks.size }

pub spec fn Timing.total_at(self, index: Int) -> Int? { @tracks.get(index)?.total }

pub spec fn Timing.has_repeats_at(self, index: Int) -> Bool {
  @tracks.get(index) is some(track) and track.has_repeats
}

// Adds the first line of the next edition.
pub fn Timing.add_first(edit self, total: Piece, piece: Piece, time: Moment) {
  @tracks.push(Track { total })
  @recent.add(@tracks.size - 1, piece, time)
  @is_up_to_date = false
}

pub fn Timing.add(edit self, index: Size, piece: Piece, time: Moment, is_repeat: Bool) {
  if is_repeat { @tracks[index].has_repeats = true }
  @recent.add(index, piece, time)
  @is_up_to_date = false
}

// Times the lines that were added. Returns the editions whose first piece is among those that it
// timed or timed again, in the order that they arrived.
pub fn Timing.update(edit self) -> List<Size> {
  var newcomers = List<Size>()
  if @is_up_to_date { return newcomers }

  for index in @drafted { @tracks[index].draft = none }
  @drafted.clear()

  settled = @recent.put_in_order()
  for at, line in @recent.lines {
    edit track = @tracks[line.index]
    is_settled = at < settled
    if not is_settled and track.draft is none { @drafted.push(line.index) }
    if track.hear(@recent.sighting_at(at), is_settled, @given_lap) { newcomers.push(line.index) }
  }

  @recent.drop_first(settled)
  @is_up_to_date = true
  newcomers
}

pub fn Timing.rhythm(self, index: Size) -> read Rhythm {
  require @is_up_to_date

  @tracks[index].rhythm() else panic("every edition has had a line timed")
}

// When the last piece came.
pub fn Timing.last_heard(self) -> Moment? { @recent.last_heard }
