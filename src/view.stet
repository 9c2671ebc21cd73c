// What the screen shows, and what each key does.
import io
import extra/term_ui as ui
import extra/tui { Run, Style }
import ./app { App, Refusal }
import ./arrival { Edition, Piece }
import ./checklist { Checklist }
import ./detail
import ./forecast { Forecast }
import ./hole_map
import ./look
import ./row_text { completion_text, next_hole_text, pieces_text }
import ./rows { Row, in_order }
import ./watch { Watch }

const poll_interval = 200ms

// More than fit on one line of a wide terminal.
const turns_shown = 40

const shortcuts = [
  ("s", "save request"),
  ("q", "quit"),
  ("↑↓", "file"),
  ("←→", "hole"),
  ("0-9", "jump"),
  ("esc", "clear"),
]

// What the screen remembers.
pub data Cursor {
  edition: Edition? = none,  // the operator's choice, until which the top row is chosen
  piece: Piece? = none,      // where the chosen hole is, in that edition
  notice: Run? = none,       // how the last save went
}

// Reverse video would turn the selected row's map inside out, so that row is bold and has a
// pointer.
pub const theme = ui.Theme { selection: look.strong }

// A column is left out of a screen that's narrower than `shown_from`, to leave room for the names.
table Column | title: Str    | width: ui.Length | align: ui.Align | shown_from: Size {
  file       | "  File"      | :fill            | :left           | 0
  edition    | "Edition"     | :at_most(12)     | :left           | 0
  pieces     | "Pieces"      | :fit             | :right          | 0
  map        | "Map"         | :percent(20)     | :left           | 72
  next_hole  | "Next hole"   | :fit             | :right          | 60
  complete   | "Complete in" | :fit             | :right          | 0
}

// This runs again after every key or timer, so the state changes only inside handlers.
pub fn show(edit state: App, edit cursor: Cursor, now: Moment) {
  claim never uses look.countdown except [draw]

  if ui.every("poll", if state.reading is :behind { 1ms } else { poll_interval }) { state.poll() }
  if ui.is_pressed(:char('s')) { cursor.notice = save(edit state, now) }
  if ui.is_pressed(:escape) { cursor = Cursor { edition: cursor.edition } }
  if ui.is_pressed(:char('q')) { ui.quit() }
  draw(state, edit cursor, now)
}

fn draw(state: App, edit cursor: Cursor, now: Moment) {
  // No part of the screen writes a countdown until some piece has arrived twice.
  claim before look.countdown(_) { state.watch.has_seen_repeat() }

  forecast = Forecast.new(state.watch, now)
  checklist: Checklist? = if state.delivery is some(list) {
    Checklist.new(list, forecast)
  } else {
    none
  }

  header(forecast, checklist)
  loop_order(forecast)
  if checklist is some(known) {
    (text, style) = delivery_text(known)
    ui.label(text, style: style)
  }

  rows = in_order(state.watch, checklist)
  if rows.is_empty() {
    ui.panel("Files", height: :fill, () => {
      ui.text("No pieces yet in {state.logs.live_name.display()}.", style: look.muted)
    })
  } else {
    ui.with_size((width, height) => {
      row = rows[file_list(forecast, rows, edit cursor, width, height / 2)]
      detail.show(forecast, row, edit cursor.piece)
      if cursor.piece is not none { cursor.edition = row.edition }
    })
  }

  log_troubles(state)
  if cursor.notice is some(notice) { ui.text(notice.text, style: notice.style) }
  key_help()
}

fn key_help() {
  runs = shortcuts.flat_map(((key, action)) => {
    [Run { text: key, style: look.strong }, Run { text: " {action}  ", style: look.muted }]
  })

  ui.styled_text(runs, wraps: false)
}

fn save(edit state: App, now: Moment) -> Run {
  summary = state.save_request(now) catch e {
    reason: Text = match e {
      Refusal(refusal) => refusal.message
      io.Error(failure) => failure.unquoted()
    }

    return Run { text: "Not saved: {reason}", style: look.bad }
  }

  Run { text: "Saved a request for {summary} in {state.request_file.display()}", style: look.good }
}

fn header(forecast: Forecast, checklist: Checklist?) {
  ui.row(gap: 3, () => {
    ui.label("One Way Transfer Watch", style: look.strong, width: :fill)
    if forecast.watch.timing.last_heard() is some(time) and forecast.now - time >= 2s {
      ui.label("last piece {look.clock(forecast.now - time)} ago", style: look.muted)
    }

    if checklist is some(known) {
      ui.label(listed_count_text(known))
    } else {
      ui.label(complete_count_text(forecast.watch))
    }
  })
}

fn complete_count_text(watch: Watch) -> Text {
  spec whole = watch.transfers.entry_list().count(entry => watch.is_complete(entry.key))
  claim result == decimal(whole) + " of " + decimal(watch.transfers.size) + " complete"

  "{watch.complete_count()} of {watch.transfers.size} complete"
}

fn listed_count_text(checklist: Checklist) -> Text {
  spec listed = checklist.list.editions.keys()
  spec whole = listed.count(edition => checklist.forecast.watch.is_complete(edition))
  claim result == decimal(whole) + " of " + decimal(listed.size) + " complete"

  "{checklist.entries.count(entry => entry.is_complete)} of {checklist.entries.size} complete"
}

fn delivery_text(checklist: Checklist) -> (Text, Style) {
  claim (result.0 == "Delivery complete") == checklist.has_all_arrived()
  claim match checklist.estimate() {
    :complete => true
    :due_in(wait) => result.0
      == if wait > 0s { "Delivery in " + look.countdown(wait) } else { "Delivery due now" }
    :unknown(count) =>
      result.0.starts_with("Delivery: no estimate for " + decimal_with_commas(count) + " file")
  }

  match checklist.estimate() {
    :complete => ("Delivery complete", look.good)
    :due_in(wait) if wait > 0s => ("Delivery in {look.countdown(wait)}", look.strong)
    :due_in(_) => ("Delivery due now", look.strong)
    :unknown(count) =>
      ("Delivery: no estimate for {count.with_noun("file", "files")}", look.warning)
  }
}

fn loop_order(forecast: Forecast) {
  lap = forecast.lap else {
    if forecast.is_link_silent {
      return ui.label("Loop: the link is silent", style: look.warning)
    }

    return ui.label("Loop: waiting for it to repeat", style: look.muted)
  }

  mark = if forecast.watch.timing.given_lap is none { "" } else { " (given)" }
  var runs: List<Run> = [Run { text: "Loop of {look.clock((lap + 500ms).round_down(1s))}{mark}" }]
  for place, turn in forecast.order().first_items(turns_shown) {
    file = forecast.watch.transfers.key_at(turn.index).file
    runs.push(if place == 0 { Run { text: ": " } } else { Run { text: " → ", style: look.muted } })
    if turn.wait is some(wait) {
      runs.push(Run { text: file })
      runs.push(Run { text: " {look.countdown(wait)}", style: look.muted })
    } else {
      runs.push(Run { text: "{file} on air", style: look.live })
    }
  }

  ui.styled_text(runs, wraps: false)
}

// Returns the chosen row's position.
fn file_list(
  forecast: Forecast,
  rows: [Row],
  edit cursor: Cursor,
  width: Size,
  max_rows: Size,
) -> Size {
  shown = Column.all.filter(column => width >= column.shown_from)
  columns = shown.map(column => {
    ui.TableColumn { title: column.title, width: column.width, align: column.align }
  })

  var chosen = if cursor.edition is some(edition) {
    rows.find_where(row => row.edition == edition) else panic("an edition never loses its row")
  } else {
    0
  }

  // The table only reports a move, but Home or a click on the top row is a choice too.
  ui.intercept_keys(event => {
    if event is :key(:up | :down | :page_up | :page_down | :home | :end, :plain) {
      cursor.edition = rows[chosen].edition
    }

    false
  })

  // The border and the headings take three rows.
  ui.panel("Files", height: :fixed(min(rows.size + 3, max(max_rows, 4))), () => {
    selected = ui.table_list("files", columns, rows.size, chosen, (row, column) => {
      if row == chosen and ui.is_clicked() { cursor.edition = rows[row].edition }
      file_cell(forecast, rows[row], shown[column], row == chosen)
    })

    if selected != chosen {
      (chosen, cursor.edition, cursor.piece) = (selected, rows[selected].edition, none)
    }
  })

  chosen
}

fn file_cell(forecast: Forecast, row: Row, column: Column, is_selected: Bool) {
  edition = row.edition
  (text, style) = match column {
    :file => ("{if is_selected { "▸" } else { " " }} {edition.file}", look.plain)
    :edition => (edition.tag, look.muted)
    :pieces => (pieces_text(forecast.watch, edition), look.plain)
    :map => return small_map(forecast.watch, edition)
    :next_hole => (next_hole_text(forecast, row), look.plain)
    :complete => completion_text(forecast, row)
  }

  ui.label(text, style: style, align: column.align)
}

fn small_map(watch: Watch, edition: Edition) {
  lookup = watch.look_up(edition)
  holes = lookup.transfer().holes
  ui.canvas(height: :fixed(1), (edit frame) => hole_map.draw_strip(edit frame, holes))
}

fn log_troubles(state: App) {
  if state.reading is :behind { ui.label("Reading the log…", style: look.muted) }
  if state.log_trouble() is some(e) {
    ui.label("Waiting for the log: {e.unquoted()}", style: look.warning)
  }

  if state.skipped is some(skipped) {
    lines = skipped.count.with_noun("line", "lines")
    of_log = if state.logs.older_name_of(skipped.log) is some(name) { " of {name}" } else { "" }
    text = "Skipped {lines}. Line {skipped.line_number}{of_log}: {skipped.damage.message}"
    ui.label(text, style: look.warning)
  }
}
