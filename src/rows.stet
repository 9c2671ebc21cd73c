// Which editions have a row on the screen, and in what order.
import ./arrival { Edition }
import ./checklist { Checklist }
import ./watch { Watch }

pub type Listing = no_list | listed | not_listed

pub data Row { edition: read Edition, listing: Listing }

// With a list, its unfinished editions come first, then its complete ones, and then all the others.
pub fn in_order(watch: Watch, checklist: Checklist?) -> List<Row> {
  var rows = List<Row>(), is_listed = List.filled(watch.transfers.size, false)
  if checklist is some(known) {
    var complete = List<Row>()
    for entry in known.entries {
      row = Row { edition: entry.edition, listing: :listed }
      if entry.is_complete { complete.push(row) } else { rows.push(row) }
      if entry.index is some(index) { is_listed[index] = true }
    }

    rows.append(complete)
  }

  listing = if checklist is none { Listing.no_list } else { :not_listed }
  for index in 0..watch.transfers.size {
    if not is_listed[index] {
      rows.push(Row { edition: watch.transfers.key_at(index), listing })
    }
  }

  rows
}
