// How far a delivery has got. Each listed edition is looked up just once for the whole screen,
// since that's most of the time that a long list takes to draw.
import ./arrival { Edition }
import ./delivery { Delivery }
import ./forecast { Forecast }
import ./watch { Watch }

// `index` is the edition's position in the watch's transfers, or none if it hasn't been heard.
pub data Entry { edition: read Edition, index: Size?, is_complete: Bool }

spec fn Entry.describes(self, edition: Edition, watch: Watch) -> Bool {
  @edition == edition
    and @index == watch.transfers.position(edition)
    and @is_complete == watch.is_complete(edition)
}

pub type Checklist {
  pub readonly list: read Delivery,
  pub readonly forecast: read Forecast,
  // In the list's order.
  pub readonly entries: List<Entry>,
}
  claim @entries.size == @list.editions.size
  claim every at, entry in @entries {
    @list.editions.keys().get(at) is some(edition) and entry.describes(edition, @forecast.watch)
  }

pub fn Checklist.new(list: Delivery, forecast: Forecast) -> Checklist {
  claim identical(result.list, list) and identical(result.forecast, forecast)

  watch = forecast.watch
  var entries = List<Entry>()
  for edition in list.editions {
    index = watch.transfers.position(edition)
    entries.push(Entry {
      edition,
      index,
      is_complete: index is some(at) and watch.is_complete_at(at),
    })
  }

  Checklist { list, forecast, entries }
}

// `unknown` counts the unfinished editions that have no countdown.
pub type Estimate = complete | due_in(Duration) | unknown(Size)

pub spec fn Checklist.has_all_arrived(self) -> Bool {
  every edition in @list.editions.keys() { @forecast.watch.is_complete(edition) }
}

pub spec fn Checklist.lacks_countdown(self, edition: Edition) -> Bool {
  not @forecast.watch.is_complete(edition)
    and not (@forecast.watch.transfers.position(edition) is some(index)
      and @forecast.timing(index) is not none)
}

pub fn Checklist.estimate(self) -> Estimate {
  claim (result is :complete) == @has_all_arrived()

  // One unfinished edition without a countdown is enough to leave the delivery without one.
  spec listed = @list.editions.keys()
  spec in_doubt = listed.count(edition => @lacks_countdown(edition))
  claim if result is :unknown(count) { count == in_doubt and count > 0 } else { in_doubt == 0 }

  // No missing piece of a listed edition comes later than the delivery does, and one comes just
  // then.
  claim if result is :due_in(wait) {
    @forecast.watch.has_seen_repeat()
      and (every edition in listed {
        @forecast.watch.is_complete(edition) or @forecast.completes_within(edition, wait)
      })
      and any edition in listed { @forecast.completes_in(edition, wait) }
  }

  // It's much quicker to go through the transfers in their own order than in the list's.
  waits = List.filled_by(@forecast.watch.transfers.size, index => @forecast.until_complete(index))
  var longest: Duration? = none, unknown = 0
  for done, entry in @entries {
    invariant unknown == listed[..done].count(edition => @lacks_countdown(edition))
    invariant every edition in listed[..done] {
      @forecast.watch.is_complete(edition)
        or unknown > 0
        or (longest is some(wait) and @forecast.completes_within(edition, wait))
    }

    invariant if longest is some(wait) {
      @forecast.watch.has_seen_repeat() and any edition in listed[..done] {
        not @forecast.watch.is_complete(edition) and @forecast.completes_in(edition, wait)
      }
    }

    if entry.is_complete { continue }
    if entry.index is some(index) and waits[index] is some(wait) {
      longest = max(wait, longest else wait)
    } else {
      unknown += 1
    }
  }

  if unknown > 0 { return :unknown(unknown) }
  if longest is some(wait) { :due_in(wait) } else { :complete }
}
