// Which pieces of one edition are still missing.
import sorted { SortedMap }
import ./arrival { Piece }

// A run of missing pieces, including both ends.
pub data Hole { first: Piece, last: Piece }

pub fn Hole.size(self) -> Int { @last - @first + 1 }

pub Hole is Shown {
  fn text(self) -> Text {
    if @first == @last { "{@first}" } else { "{@first}-{@last}" }
  }
}

// `runs` maps each hole's last piece to its first, so the memory goes by the number of holes, and
// not by a total that the log may have got wrong.
pub type Holes { pub readonly total: Piece, pub readonly missing: Int, runs: SortedMap<Int, Int> }
  claim @runs.is_valid()
  claim every run in @runs.entries() { 1 <= run.value <= run.key <= @total }

  // Holes never overlap or touch, so no shorter list of ranges covers the same pieces.
  claim every a in @runs.entries() {
    every b in @runs.entries() {
      if a.key < b.key { a.key + 1 < b.value }
    }
  }

  claim @missing == @runs.entries().sum(run => run.key - run.value + 1)

pub spec fn Holes.lacks(self, piece: Int) -> Bool {
  any run in @runs.entries() { run.value <= piece <= run.key }
}

pub fn Holes.new(total: Piece) -> Holes {
  claim result.total == total and result.missing == total
  claim every piece: Int { result.lacks(piece) == (1 <= piece <= total) }

  var runs: SortedMap<Int, Int> = SortedMap.new()
  _ = runs.put(total, 1)
  Holes { total, missing: total, runs }
}

// Notes that a piece has arrived, and returns false if it had arrived before.
pub fn Holes.fill(edit self, piece: Piece) -> Bool {
  claim result == (old self).lacks(piece)
  claim every other: Int {
    @lacks(other) == ((old self).lacks(other) and other != piece)
  }

  claim @missing == old @missing - if result { 1 } else { 0 }
  claim @total == old @total

  hole = @first_from(piece) else return false
  if piece < hole.first { return false }

  _ = @runs.remove(hole.last)
  prove @runs.entries().sum(run => run.key - run.value + 1)
    == @missing - (hole.last - hole.first + 1)
  prove every run in @runs.entries() { run.key + 1 < hole.first or hole.last + 1 < run.value }
  if piece < hole.last { _ = @runs.put(hole.last, piece + 1) }
  prove @runs.entries().sum(run => run.key - run.value + 1) == @missing - (piece - hole.first + 1)
  prove every run in @runs.entries() { run.key + 1 < hole.first or piece < run.value }
  if hole.first < piece { _ = @runs.put(piece - 1, hole.first) }
  @missing -= 1
  true
}

pub fn Holes.is_complete(self) -> Bool {
  claim result == every piece: Int { not @lacks(piece) }
  claim result == (@missing == 0)

  prove if @runs.entries().size > 0 { @lacks(@runs.entries()[0].key) }
  @runs.is_empty()
}

pub fn Holes.count(self) -> Size { @runs.size }

// Returns the hole that `piece` is in, or else the next one after it.
pub fn Holes.first_from(self, piece: Int) -> Hole? {
  claim if result is some(hole) {
    piece <= hole.last
      and any run in @runs.entries() { run.key == hole.last and run.value == hole.first }
  }

  claim every run in @runs.entries() {
    run.key < piece or (result is some(hole) and hole.last <= run.key)
  }

  claim if result is some(hole) {
    hole.first <= hole.last <= @total and every inside in hole.first..=hole.last { @lacks(inside) }
  }

  claim every other: Int {
    if piece <= other and @lacks(other) { result is some(hole) and hole.first <= other }
  }

  var later = @runs.iter().at_least(piece)
  run = try later.next()
  Hole { first: run.value, last: run.key }
}

pub fn Holes.last_missing_up_to(self, piece: Int) -> Piece? {
  claim if result is some(last) { last <= piece and @lacks(last) }
  claim every other: Int {
    if other <= piece and @lacks(other) { result is some(last) and other <= last }
  }

  if @first_from(piece) is some(hole) and hole.first <= piece { return piece }
  var earlier = @runs.iter().less_than(piece).descending()
  (try earlier.next()).key
}

pub type Coverage = whole | partial | absent

// Says how many of the pieces from `first` to `last` have arrived.
pub fn Holes.coverage(self, first: Int, last: Int) -> Coverage {
  require first <= last
  claim (result is :whole) == every piece in first..=last { not @lacks(piece) }

  hole = @first_from(first) else return :whole
  if hole.first > last { return :whole }
  if hole.first <= first and last <= hole.last { :absent } else { :partial }
}

pub fn Holes.list(self) -> List<Hole> {
  claim every piece: Int {
    @lacks(piece) == any hole in result { hole.first <= piece <= hole.last }
  }

  claim every i in 1..result.size { result[i - 1].last + 1 < result[i].first }

  proof @runs.is_ascending_when_valid()
  @runs.iter().map((last, first) => Hole { first, last })
}
