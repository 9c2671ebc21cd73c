// The styles and wording that the parts of the screen share.
import extra/tui { Style }

pub const plain = Style {}
pub const strong = Style { bold: true }
pub const muted = Style { dim: true }
pub const good = Style { color: :green }
pub const warning = Style { color: :yellow }
pub const bad = Style { color: :red, bold: true }
pub const chosen = Style { color: :magenta, bold: true }
pub const live = Style { color: :cyan, bold: true }

spec fn is_clock_for(text: [u8], seconds: Int) -> Bool {
  minutes = seconds / 60
  head = if minutes < 60 {
    signed_decimal(minutes)
  } else {
    decimal(minutes / 60) + ":" + zero_padded(minutes % 60, 2)
  }

  text == head + ":" + zero_padded(seconds % 60, 2)
}

// Rounds up, so that it reads "now" only once the time has come.
pub fn countdown(wait: Duration) -> Text {
  claim every seconds: u32 {
    if 1s * seconds < wait <= 1s * seconds + 1s { is_clock_for(result, seconds + 1) }
  }

  claim if wait > 0s { result.bytes.first() is some('0'..='9') } else { result == "now" }

  if wait > 0s { clock(wait.round_up(1s)) } else { "now" }
}

pub fn clock(time: Duration) -> Text {
  require time >= 0s
  claim is_clock_for(result, time.seconds())

  seconds = time.seconds()
  tail = (seconds % 60).zero_pad(2)
  if seconds < 3600 { return "{seconds / 60}:{tail}" }
  "{seconds / 3600}:{(seconds / 60 % 60).zero_pad(2)}:{tail}"
}

test countdown {
  0s        => "now"
  1ms       => "0:01"
  59500ms   => "1:00"
  3599s     => "59:59"
  26h + 61s => "26:01:01"
}
