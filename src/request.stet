// The resend request, which has a line of ranges for each unfinished edition:
//
//     gcc-13.tar.xz 9f3c2a 3,17-25,200/240
import ./arrival { Edition }
import ./holes { Hole }
import ./watch { Watch }

pub data Item { edition: Edition, holes: List<Hole> }

pub spec fn asks_for(items: [Item], edition: Edition, piece: Int) -> Bool {
  any item in items {
    item.edition == edition and any hole in item.holes { hole.first <= piece <= hole.last }
  }
}

pub fn items(watch: Watch) -> List<Item> {
  // It asks for every piece that's missing from an edition that was heard, and for nothing else.
  claim every edition: Edition {
    every piece: Int {
      asks_for(result, edition, piece)
        == (watch.transfers.has(edition)
          and 1 <= piece <= edition.total
          and not watch.has_piece(edition, piece))
    }
  }

  watch.transfers.filter_map((edition, transfer) => {
    if transfer.holes.is_complete() { none } else { Item { edition, holes: transfer.holes.list() } }
  })
}

// Says how much is asked for, as in "12 pieces of 2 files".
pub fn summary(items: [Item]) -> Text {
  // The totals come from the log, so their sum may not fit in an Int.
  var pieces = i128(0)
  for item in items {
    for hole in item.holes { pieces += hole.size() }
  }

  "{pieces} {if pieces == 1 { "piece" } else { "pieces" }} of {items.size.with_noun("file", "files")}"
}

// The last line shows whoever receives the request that none of it was cut off.
pub fn text(items: [Item], now: Moment) -> Text {
  var lines = "# resend request, {now}\n"
  for item in items {
    ranges = item.holes.map(hole => "{hole}").join(",")

    // A name such as #notes# is indented, or its line would be a comment.
    if item.edition.file.starts_with("#") { lines.add(" ") }
    lines.add("{item.edition.file} {item.edition.tag} {ranges}/{item.edition.total}\n")
  }

  lines + "# end, {summary(items)}\n"
}
