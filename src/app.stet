// The running program's state, and what it does with files. It knows nothing about the screen.
import io
import ./arrival { Damage }
import ./follower { Follower }
import ./watch { Watch }

// A long log is read a few chunks at a time, so that keys are answered meanwhile.
const chunks_per_poll = 16

pub type Reading = behind | up_to_date | stuck(io.Error)

// The lines that were skipped, and what was wrong with the last of them.
pub data Skipped { count: Size, line_number: Size, damage: Damage }

pub type App {
  pub readonly log: Path,
  pub readonly watch: Watch,
  pub readonly reading: Reading = :behind,
  pub readonly skipped: Skipped? = none,
  follower: Follower,
}

pub fn App.new(log: Path) -> App { App { log, watch: Watch.new(), follower: Follower.new() } }

// Takes in some of what has been added to the log.
pub fn App.poll(edit self) {
  @reading = :behind
  for _ in 0..chunks_per_poll {
    has_more = @follower.read_chunk(@log, (number, line) => {
      record_line(edit @watch, edit @skipped, number, line)
    }) catch e {
      @reading = :stuck(e)
      return
    }

    if not has_more {
      @reading = :up_to_date
      return
    }
  }
}

fn record_line(edit watch: Watch, edit skipped: Skipped?, line_number: Size, line: [u8]) {
  parsed = arrival.parse(line) catch damage {
    skipped = Skipped { count: (skipped?.count else 0) + 1, line_number, damage }
    return
  }

  if parsed is some(piece) { watch.record(piece) }
}
