// demo > demo.log
//
// Plays a sender on a lossy link, and prints the receiver's log as it happens.
import cli
import io
import tasks

// Prints the log of a made-up broadcast, for onewaywatch to follow.
data Options {
  laps: Laps = 8,         // how many times to go round
  loss: Percent = 8,      // the percentage of pieces to lose
  pace: Duration = 20ms,  // the time between pieces
}

Options is cli.Cli

type Laps = Int where it >= 1
type Percent = Int where 0 <= it <= 100

// Pieces are lost this many at a time, as they are when a receiver's buffer fills.
const burst = 4

// The sender's files in this lap. One of them gets a new edition in the third.
fn playlist(lap: Int) -> [(Str, Int); 4] {
  [
    ("gcc-13.2.tar.xz 9f3c2a", 520),
    (if lap < 3 { "virus-signatures.db 0107-a" } else { "virus-signatures.db 0107-b" }, 160),
    ("python-3.13.tgz 41be07", 280),
    ("manuals.zip c0de55", 40),
  ]
}

fn main() -> u8 {
  options = cli.read<Options>("demo") catch e { return cli.report(e) }
  var is_losing = false
  for lap in 1..=options.laps {
    for (edition, total) in playlist(lap) {
      for piece in 1..=total {
        if tasks.sleep(options.pace) is not :woke { return 1 }
        if piece == 1 or Random.below(burst) == 0 { is_losing = Random.below(100) < options.loss }
        if not is_losing { io.write_stdout("{Clock.now()} {edition} {piece}/{total}\n") }
      }
    }
  }

  0
}
