type SmallPiece = Int where 1 <= it <= 12

fn holes_after(total: Piece, pieces: [Piece]) -> Holes {
  var holes = Holes.new(total)
  for piece in pieces { _ = holes.fill(piece) }
  holes
}

test "a piece splits, shortens or closes a hole" {
  expect "{holes_after(9, []).list()}" == "[1-9]"
  expect "{holes_after(9, [5]).list()}" == "[1-4, 6-9]"
  expect "{holes_after(9, [5, 1, 9, 7]).list()}" == "[2-4, 6, 8]"
  expect "{holes_after(9, [5, 1, 9, 7, 6]).list()}" == "[2-4, 8]"
}

test "the largest total takes no room" {
  most = Int.max_value()
  holes = holes_after(most, [most, 1, most - 2])
  expect holes.missing == most - 3
  expect holes.list()
    == [Hole { first: 2, last: most - 3 }, Hole { first: most - 1, last: most - 1 }]
}

test "the holes agree with a plain set of the pieces that arrived" (pieces: List<SmallPiece>) {
  var holes = Holes.new(12), arrived = Set<Int>()
  for piece in pieces + List.filled_by(12, i => SmallPiece(i * 5 % 12 + 1)) {
    expect holes.fill(piece) == not arrived.has(piece)
    arrived.add(piece)
    expect holes.missing == 12 - arrived.size
    expect holes.is_complete() == (arrived.size == 12)
    for other in 1..=12 {
      expect holes.list().any(hole => hole.first <= other <= hole.last) == not arrived.has(other)
    }
  }
}
