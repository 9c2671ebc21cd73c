// The lower half of the screen: one edition's map, and its holes with their countdowns.
import extra/term_ui as ui
import extra/tui { Frame }
import ./arrival { Piece }
import ./forecast { Forecast }
import ./hole_map { Grid }
import ./holes { Hole, Holes }
import ./look
import ./row_text
import ./rows { Row }
import ./timetable { Timetable }

// The chosen hole is the first from `place` on, so the choice moves along as holes are filled.
pub fn show(forecast: Forecast, row: Row, edit place: Piece?) {
  edition = row.edition
  lookup = forecast.watch.look_up(edition)
  holes = lookup.transfer().holes
  outlook = forecast.outlook_of(edition)
  timetable: Timetable? = if outlook is :expected(known) { known } else { none }

  chosen = if place is some(piece) { hole_from(holes, piece) } else { none }
  top = chosen else timetable?.next_hole(holes) else holes.first_from(1)
  if top is some(hole) { choose_hole(holes, hole, edit place) }

  ui.row(height: :fill, () => {
    ui.panel("{edition.file}, edition {edition.tag}", width: :fill, () => {
      ui.canvas((edit frame) => draw_map(edit frame, holes, chosen, timetable))
      for line in row_text.caption(lookup.transfer(), outlook, row.listing) {
        ui.label(line.text, style: line.style)
      }
    })

    // There's room for the longest range, so that the map keeps its shape as the list changes.
    ui.panel("Next chances", width: :fixed(max(2 * "{holes.total}".size + 12, 18)), () => {
      times = if row.listing is :not_listed { none } else { timetable }
      ui.with_size((_, rows) => {
        if top is some(hole) { hole_list(holes, hole, rows, chosen, times) }
      })
    })
  })
}

// Past the last hole, this goes round to the first.
fn hole_from(holes: Holes, piece: Piece) -> Hole? {
  holes.first_from(piece) else holes.first_from(1)
}

fn hole_after(holes: Holes, hole: Hole) -> Hole {
  next = hole_from(holes, if hole.last < holes.total { hole.last + 1 } else { 1 })
  next else panic("there's at least this hole")
}

// `top` is the hole at the top of the list.
fn choose_hole(holes: Holes, top: Hole, edit place: Piece?) {
  if ui.is_pressed(:right) {
    place = if place is none { top.first } else { hole_after(holes, top).first }
  }

  if ui.is_pressed(:left) {
    place = holes.last_missing_up_to(top.first - 1) else holes.last_missing_up_to(holes.total)
  }

  for tenths, digit in "0123456789".char_list() {
    if ui.is_pressed(:char(digit)) {
      place = (holes.total.mul_div(tenths, 10, :floor) else never) + 1
    }
  }
}

// The bottom row is the legend.
fn draw_map(edit frame: Frame, holes: Holes, chosen: Hole?, timetable: Timetable?) {
  rows = Size.of(frame.rows - 1) else return
  grid = Grid.fit(holes.total, frame.columns, rows) else return
  head = if timetable is some(known) and known.is_on_air() { some(known.passed()) } else { none }
  grid.draw(edit frame, holes, chosen, head)
  frame.put_row(0, rows, hole_map.legend(grid.pieces_per_cell))
}

fn hole_list(holes: Holes, top: Hole, rows: Size, chosen: Hole?, timetable: Timetable?) {
  var hole = top
  for _ in 0..min(rows, holes.count()) {
    ui.row(gap: 1, style: if hole == chosen { look.chosen } else { look.plain }, () => {
      ui.label("{hole}", width: :fill)
      if timetable is some(known) { ui.label(look.countdown(known.until_hole(hole))) }
    })

    hole = hole_after(holes, hole)
  }
}
