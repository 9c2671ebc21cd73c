fn holes_lacking(total: Piece, missing: [Int]) -> Holes {
  var holes = Holes.new(total)
  for piece in 1..=total {
    if not missing.has(piece) { _ = holes.fill(piece) }
  }

  holes
}

fn strip(holes: Holes, columns: Int) -> Text {
  var frame = Frame.new((columns, 1))
  draw_strip(edit frame, holes)
  frame.text().trim_end()
}

fn map(holes: Holes, size: (Size, Size), chosen: Hole? = none, head: Int? = none) -> List<Text> {
  var frame = Frame.new(size)
  grid = Grid.fit(holes.total, size.0, size.1) else panic("it has no room")
  grid.draw(edit frame, holes, chosen, head)
  frame.text().trim_end().lines().map(line => copy line.trim_end())
}

test "a strip stretches a short edition and squeezes a long one" {
  expect strip(holes_lacking(3, [2]), 6) == "▇▇··▇▇"
  expect strip(holes_lacking(12, [4, 5, 6, 12]), 4) == "▇·▇▄"
}

test "a short edition has a wide cell for each piece" {
  expect map(holes_lacking(7, [2, 6]), (17, 2)) == ["1 ▇▇ ·· ▇▇ ▇▇ ▇▇", "6 ·· ▇▇"]
}

test "a long edition has several pieces in each cell" {
  expect map(holes_lacking(19, [3, 4, 7, 19]), (10, 2)) == [" 1 ▇·▇▄▇", "11 ▇▇▇▇·"]
}

test "the chosen hole and the sender's row are marked" {
  expect map(holes_lacking(19, [3, 4, 5, 19]), (10, 2), Hole { first: 3, last: 5 }, 12)
    == [" 1 ▇××▇▇", "11▸▇▇▇▇·"]
}

test "the largest total can be drawn" {
  var holes = Holes.new(Int.max_value())
  _ = holes.fill(Int.max_value())
  expect strip(holes, 3) == "··▄"
  expect map(holes, (25, 2))[1].ends_with(" ····▄")
}

type Total = Int where 1 <= it <= 300
type Columns = Int where 5 <= it <= 40
type Rows = Int where 1 <= it <= 6

test "one missing piece is never hidden" (total: Total, pick: u16, columns: Columns, rows: Rows) {
  holes = holes_lacking(total, [Int(pick) % total + 1])
  for drawn in [strip(holes, columns), map(holes, (columns, rows)).join("\n")] {
    expect drawn.contains("·") or drawn.contains("▄")
  }
}
