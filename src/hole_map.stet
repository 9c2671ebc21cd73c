// Draws an edition's holes. Each kind of cell has a glyph of its own, so the map doesn't need
// color.
import extra/tui { Frame, Run }
import ./arrival { Piece }
import ./holes { Coverage, Hole, Holes }
import ./look

// The most columns that a short edition's pieces are stretched to.
const widest_cell = 4

table mark_for(coverage: Coverage) -> Run {
  :whole   => Run { text: "▇", style: look.good }
  :partial => Run { text: "▄", style: look.warning }
  :absent  => Run { text: "·", style: look.bad }
}

const chosen_mark = Run { text: "×", style: look.chosen }

pub fn legend(pieces_per_cell: Piece) -> List<Run> {
  var runs: List<Run> = [mark_for(:whole), note(" here  ")]
  if pieces_per_cell > 1 { runs.extend([mark_for(:partial), note(" some  ")]) }
  runs + [
    mark_for(:absent),
    note(" missing  "),
    chosen_mark,
    note(" chosen  {pieces_per_cell} per cell"),
  ]
}

fn note(text: Str) -> Run { Run { text, style: look.muted } }

// Draws the whole edition on one row. Every piece is in at least one cell.
pub fn draw_strip(edit frame: Frame, holes: Holes) {
  for column in 0..frame.columns {
    before = holes.total.mul_div(column, frame.columns, :floor) else never
    through = holes.total.mul_div(column + 1, frame.columns, :floor) else never
    mark = mark_for(holes.coverage(before + 1, max(through, before + 1)))
    frame.put(column, 0, mark.text, mark.style)
  }
}

// How the pieces are laid out in rows. The gutter has the number of each row's first piece.
pub data Grid { gutter: Size, cell_width: Size, cells_per_row: Piece, pieces_per_cell: Piece }

// Returns none if there's no room for a single cell.
pub fn Grid.fit(total: Piece, columns: Size, rows: Size) -> Grid? {
  gutter = "{total}".size + 1
  room = columns - gutter
  if room < 1 or rows < 1 { return none }

  for cell_width in reverse 2..widest_cell + 1 {
    cells_per_row = round_count(room / cell_width)
    if cells_per_row * rows >= total {
      return Grid { gutter, cell_width, cells_per_row, pieces_per_cell: 1 }
    }
  }

  cells_per_row = round_count(room)
  Grid {
    gutter,
    cell_width: 1,
    cells_per_row,
    pieces_per_cell: total.ceil_div(cells_per_row * rows),
  }
}

// Rows of a round length are easier to count along.
fn round_count(cells: Size) -> Size {
  if cells < 5 { cells } else { cells - cells % 5 }
}

// `head` is the piece that the sender is at.
pub fn Grid.draw(self, edit frame: Frame, holes: Holes, chosen: Hole?, head: Int?) {
  for cell in 0..holes.total.ceil_div(@pieces_per_cell) {
    first = cell * @pieces_per_cell + 1
    last = first + min(@pieces_per_cell - 1, holes.total - first)
    (row, place) = (cell / @cells_per_row, cell % @cells_per_row)
    if place == 0 {
      frame.put(0, row, "{first}".pad_start(@gutter - 1), look.muted)
    }

    is_chosen = chosen is some(hole) and hole.first <= last and first <= hole.last
    mark = if is_chosen { chosen_mark } else { mark_for(holes.coverage(first, last)) }
    is_head = head is some(piece) and first <= piece <= last
    if is_head { frame.put(@gutter - 1, row, "▸", look.live) }

    // A wide cell ends in a gap, so that its pieces can be counted.
    text = mark.text.repeat(max(@cell_width - 1, 1))
    frame.put(
      @gutter + place * @cell_width,
      row,
      text,
      if is_head { look.live } else { mark.style },
    )
  }
}
