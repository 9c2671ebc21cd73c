// onewaywatch LOG [OLDER...] [--expect LIST] [--lap LENGTH] [--request FILE]
//
// Shows what has arrived over a one-way link, until the operator quits.
import cli
import io
import screen_io { ScreenIo }
import system
import terminal
import extra/term_ui as ui
import ./app { App, UnusableList }
import ./lap_length { LapLength }
import ./older { NotALog }
import ./view

// Nothing is written but the request, and that's only after its path was found not to be a log's
// or the list's, and to hold nothing but an earlier request.
claim never uses files except [files.read, io.save]

claim before io.save(path, _, _) inside app.App.save_request {
  app.App.check_apart_from_log(_, path) returned _
    and app.App.check_apart_from_list(_, path) returned _
    and app.check_replaceable(path) returned _
}

// Follows the log of a one-way link's receiver, and shows the holes in each file.
data Options {
  log: cli.File,
  older: List<cli.File>,  // rotated logs, whose pieces count too
  list: cli.File?,        // the editions that should arrive, as lines of FILE EDITION TOTAL
  lap: LapLength?,        // how long the sender's loop takes, as 80, 1:20 or 1:05:00
  request: cli.File?,     // where to save the resend request (default: resend-request.txt)
}

Options is cli.Cli {
  log as "LOG", older as "OLDER", list as "--expect LIST", lap as "--lap LENGTH"
}

// How long the program has to finish after a signal such as SIGTERM.
const time_to_stop = 5s

// Takes over the terminal, runs the view until it ends, and then puts the terminal back.
fn run_on_screen(edit state: App) -> ui.Ending {
  var cursor = view.Cursor {}
  (ending, received) = terminal.full_screen(time_to_stop, screen => with ScreenIo = screen.io() {
    // The state is too large to copy for each event, and the log can always rebuild it.
    options = ui.Options { theme: view.theme }
    ui.run_without_undo(options, (edit provider) => with ui.View = edit provider {
      view.show(edit state, edit cursor, Clock.now())
    })
  })

  // If a signal stopped the program, it exits by that signal once main has returned.
  if received is some(signal) { Signals.exit_with_signal(signal) }
  ending
}

fn main() -> u8 {
  options = cli.read<Options>("onewaywatch", reject_repeats: true) catch e { return cli.report(e) }
  request_file: Path = options.request?.path() else "resend-request.txt"
  older_names = options.older.map(file => file.path())
  list = options.list?.path()
  var state = App.new(
    options.log.path(),
    request_file,
    older_names,
    list,
    options.lap?.lap,
  ) catch e {
    return match e {
      io.Error(failure) => io.report(1, "onewaywatch: {failure}")
      NotALog(file) =>
        io.report(1, "onewaywatch: {file.name}: it has no sound line. Is it compressed?")
      UnusableList(bad) =>
        io.report(1, "onewaywatch: {bad.name}: {system.unquoted_line(bad.reason.text())}")
    }
  }

  state.poll()
  ending = run_on_screen(edit state) catch e {
    return io.report(1, "onewaywatch: can't use the terminal: {e}")
  }

  match ending {
    :quit => 0
    :interrupted => 130  // as a shell reports Ctrl-C
  }
}
