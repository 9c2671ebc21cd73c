// Which editions have a row on the screen, and in what order.
import ./arrival { Edition }
import ./delivery { Delivery }
import ./watch { Watch }

pub type Listing = no_list | listed | not_listed

pub data Row { edition: read Edition, listing: Listing }

// With a list, its unfinished editions come first, then its complete ones, and then all the others.
pub fn in_order(watch: Watch, expected: Delivery?) -> List<Row> {
  var rows = List<Row>()
  list = expected else {
    for edition, _ in watch.transfers { rows.push(Row { edition, listing: :no_list }) }
    return rows
  }

  var complete = List<Row>()
  for edition in list.editions {
    row = Row { edition, listing: :listed }
    if watch.has_completed(edition) { complete.push(row) } else { rows.push(row) }
  }

  rows.append(complete)
  for edition, _ in watch.transfers {
    if not list.editions.has(edition) { rows.push(Row { edition, listing: :not_listed }) }
  }

  rows
}
