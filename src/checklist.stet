// How far a delivery has got. Each listed edition is looked up just once for the whole screen,
// since that's most of the time that a long list takes to draw.
import ./arrival { Edition }
import ./delivery { Delivery }
import ./forecast { Forecast }

// `index` is the edition's position in the watch's transfers, or none if it hasn't been heard.
pub data Entry { edition: read Edition, index: Size?, is_complete: Bool }

pub type Checklist {
  pub readonly list: read Delivery,
  pub readonly forecast: read Forecast,
  // In the list's order.
  pub readonly entries: List<Entry>,
}

pub fn Checklist.new(list: Delivery, forecast: Forecast) -> Checklist {
  watch = forecast.watch
  var entries = List<Entry>()
  for edition in list.editions {
    index = watch.transfers.position(edition)
    entries.push(Entry {
      edition,
      index,
      is_complete: index is some(at) and watch.is_complete_at(at),
    })
  }

  Checklist { list, forecast, entries }
}

// `unknown` counts the unfinished editions that have no countdown.
pub type Estimate = complete | due_in(Duration) | unknown(Size)

pub fn Checklist.estimate(self) -> Estimate {
  var longest: Duration? = none, unknown = 0
  for entry in @entries {
    if entry.is_complete { continue }
    if entry.index is some(index) and @forecast.outlook(index) is :expected(timetable) {
      holes = @forecast.watch.transfers.value_at(index).holes
      wait = timetable.until_complete(holes) else panic("an unfinished edition has a hole")
      longest = max(wait, longest else wait)
    } else {
      unknown += 1
    }
  }

  if unknown > 0 { return :unknown(unknown) }
  if longest is some(wait) { :due_in(wait) } else { :complete }
}
