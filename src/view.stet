// What the screen shows, and what each key does.
import io
import extra/term_ui as ui
import extra/tui { Style }
import ./app { App, Refusal }
import ./arrival { Edition }
import ./watch { Transfer }

const poll_interval = 200ms

const good = Style { color: :green }
const warning = Style { color: :yellow }
const muted = Style { dim: true }
const bad = Style { color: :red, bold: true }

// What the screen remembers. `file` is a position in the list of editions, and `notice` says how
// the last save went.
pub data Cursor { file: Size = 0, notice: tui.Run? = none }

table Column | title: Str | width: ui.Length | align: ui.Align {
  file       | "File"     | :fill            | :left
  edition    | "Edition"  | :at_most(12)     | :left
  pieces     | "Pieces"   | :fit             | :right
  complete   | "Complete" | :fixed(11)       | :right
}

// This runs again after every key or timer, so the state changes only inside handlers.
pub fn show(edit state: App, edit cursor: Cursor, now: Moment) {
  if ui.every("poll", if state.reading is :behind { 1ms } else { poll_interval }) { state.poll() }

  header(state)
  file_list(state, edit cursor)
  log_troubles(state)
  if cursor.notice is some(notice) { ui.text(notice.text, style: notice.style) }

  if ui.is_pressed(:char('s'), help: "save request") { cursor.notice = save(edit state, now) }
  if cursor.notice is not none and ui.is_pressed(:escape, help: "dismiss") { cursor.notice = none }
  if ui.is_pressed(:char('q'), help: "quit") { ui.quit() }
  ui.key_help()
}

fn save(edit state: App, now: Moment) -> tui.Run {
  summary = state.save_request(now) catch e {
    reason: Text = match e {
      Refusal(refusal) => refusal.message
      io.Error(failure) => failure.unquoted()
    }

    return tui.Run { text: "Not saved: {reason}", style: bad }
  }

  tui.Run { text: "Saved a request for {summary} in {state.request_file.display()}", style: good }
}

fn header(state: App) {
  transfers = state.watch.transfers
  complete = transfers.count((_, transfer) => transfer.holes.is_complete())
  ui.row(gap: 2, () => {
    ui.label("One Way Transfer Watch", style: Style { bold: true }, width: :fill)
    ui.label("{complete} of {transfers.size} complete")
  })
}

fn file_list(state: App, edit cursor: Cursor) {
  transfers = state.watch.transfers
  ui.panel("Files", height: :fill, () => {
    if transfers.is_empty() {
      return ui.text("No pieces yet in {state.log.display()}.", style: muted)
    }

    columns = Column.all.map(column => {
      ui.TableColumn { title: column.title, width: column.width, align: column.align }
    })

    cursor.file = ui.table_list("files", columns, transfers.size, cursor.file, (row, column) => {
      file_cell(transfers.key_at(row), transfers.value_at(row), Column.all[column])
    })
  })
}

fn file_cell(edition: Edition, transfer: Transfer, column: Column) {
  holes = transfer.holes
  (text, style) = match column {
    :file => (edition.file, Style {})
    :edition => (edition.tag, muted)
    :pieces => ("{holes.total - holes.missing}/{holes.total}", Style {})
    :complete => if holes.is_complete() { ("complete", good) } else { ("not yet", muted) }
  }

  ui.label(text, style: style, align: column.align)
}

fn log_troubles(state: App) {
  match state.reading {
    :up_to_date => {}
    :behind => ui.label("Reading the log…", style: muted)
    :stuck(e) => ui.label("Waiting for the log: {e.unquoted()}", style: warning)
  }

  if state.skipped is some(skipped) {
    lines = skipped.count.with_noun("line", "lines")
    ui.label(
      "Skipped {lines}. Line {skipped.line_number}: {skipped.damage.message}",
      style: warning,
    )
  }
}
