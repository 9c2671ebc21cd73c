// All that an edition's row says, and the caption under its map.
import extra/tui { Run, Style }
import ./arrival { Edition }
import ./forecast { Doubt, Forecast, Outlook }
import ./holes { Holes }
import ./look
import ./rows { Listing, Row }
import ./watch { Transfer, Watch }

// What a row reads in place of a countdown.
table Word    | text: Str     | style: Style {
  complete    | "✓ complete"  | look.good
  not_listed  | "not listed"  | look.muted
  learning    | "learning"    | look.muted
  replaced    | "replaced"    | look.warning
  off_air     | "off air"     | look.warning
  check_clock | "check clock" | look.warning
  cut_short   | "cut short"   | look.warning
  not_heard   | "not heard"   | look.warning
  check_total | "check total" | look.warning
}

// Why a row has no countdown: its word, and the line that explains it in the caption.
data Remark { word: Word, reason: Run }

fn remark_on(doubt: Doubt, listing: Listing) -> Remark {
  match doubt {
    :no_repeat => aside(:learning, "No countdown until the loop has been seen to repeat.")
    :too_long => aside(:learning, "No countdown: it takes too long to fit in the loop.")
    :no_pace => aside(:learning, "No countdown until more of it has been heard.")
    :replaced => aside(:replaced, "No countdown: a newer edition has taken its place.")
    :off_air => aside(:off_air, "No countdown: it hasn't been heard for three laps.")
    :future_dated => aside(:check_clock, "No countdown: the log is dated in the future.")
    :not_heard => aside(:not_heard, "No countdown: none of its pieces has arrived.")
    :other_total => aside(:check_total, "No countdown: the log gives it another total.")
    :cut_short => {
      request = if listing is :listed { "Requested whole" } else { "Not requested" }
      Remark {
        word: :cut_short,
        reason: Run { text: "{request}: its only line seems to be cut short." },
      }
    }
  }
}

fn aside(word: Word, reason: Str) -> Remark {
  Remark { word, reason: Run { text: reason, style: look.muted } }
}

const not_listed = aside(:not_listed, "No countdown and no request: it isn't on the list.")

fn Word.shown(self) -> (Text, Style) { (@text, @style) }

pub fn pieces_text(watch: Watch, edition: Edition) -> Text {
  claim result == signed_decimal(watch.progress(edition)) + "/" + decimal(edition.total)

  lookup = watch.look_up(edition)
  missing = lookup.transfer().holes.missing
  "{edition.total - missing}/{edition.total}"
}

pub fn next_hole_text(forecast: Forecast, row: Row) -> Text {
  // It counts down to the missing piece that comes soonest.
  claim if row.listing is not :not_listed
      and forecast.outlook_of(row.edition) is :expected(timetable)
      and not forecast.watch.transfers[row.edition].holes.is_complete() {
    any wait: Duration {
      timetable.is_shortest_wait(forecast.watch.transfers[row.edition].holes, wait)
        and result == look.countdown(wait)
    }
  } else {
    result == ""
  }

  if row.listing is :not_listed { return "" }
  :expected(timetable) = forecast.outlook_of(row.edition) else return ""
  hole = timetable.next_hole(forecast.watch.transfers[row.edition].holes) else return ""
  look.countdown(timetable.until_hole(hole))
}

pub fn completion_text(forecast: Forecast, row: Row) -> (Text, Style) {
  spec is_wanted = row.listing is not :not_listed
  spec is_whole = forecast.watch.is_complete(row.edition)
  claim (result.0 == "✓ complete") == (is_wanted and is_whole)
  claim is_wanted or result.0 == "not listed"

  // It counts down to the missing piece that comes last.
  claim if is_wanted and forecast.outlook_of(row.edition) is :expected(timetable) and not is_whole {
    any wait: Duration {
      timetable.is_longest_wait(forecast.watch.transfers[row.edition].holes, wait)
        and result.0 == look.countdown(wait)
    }
  }

  if row.listing is :not_listed { return not_listed.word.shown() }
  if forecast.watch.has_completed(row.edition) { return Word.complete.shown() }

  match forecast.outlook_of(row.edition) {
    :unknown(doubt) => remark_on(doubt, row.listing).word.shown()
    :expected(timetable) => {
      holes = forecast.watch.transfers[row.edition].holes
      wait = timetable.until_complete(holes) else panic("an unfinished edition has a hole")
      (look.countdown(wait), look.strong)
    }
  }
}

// The lines under the map: what has arrived, and then why there's no countdown.
pub fn caption(transfer: Transfer, outlook: Outlook, listing: Listing) -> List<Run> {
  // A line that was cut short could seem to give every piece, so its pieces aren't believed.
  is_believed = outlook is not :unknown(:cut_short)
  is_complete = is_believed and transfer.holes.is_complete()

  var lines = List<Run>()
  if is_believed {
    lines.push(Run { text: tally(transfer.holes, transfer.repeats) })
  }

  if listing is :not_listed {
    lines.push(not_listed.reason)
  } else if outlook is :unknown(doubt) and not is_complete {
    lines.push(remark_on(doubt, listing).reason)
  }

  lines
}

fn tally(holes: Holes, repeats: Size) -> Text {
  claim result.starts_with(
    if holes.is_complete() {
      "Every piece is here"
    } else {
      decimal_with_commas(holes.missing) + " missing"
    }
  )

  state = if holes.is_complete() {
    "Every piece is here"
  } else {
    "{holes.missing.with_commas()} missing in {holes.count().with_noun("hole", "holes")}"
  }

  "{state}, {repeats.with_noun("repeat", "repeats")} ignored"
}
