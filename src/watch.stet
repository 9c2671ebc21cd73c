// All that the log has told us, edition by edition.
import ./arrival { Arrival, Edition }
import ./holes { Holes }

// `repeats` counts the arrivals of pieces that were already here.
pub type Transfer { pub readonly holes: Holes, pub readonly repeats: Size = 0 }

// The editions are in the order that they were first heard.
pub type Watch { pub readonly transfers: Map<Edition, Transfer> }
  claim every edition, transfer in @transfers { transfer.holes.total == edition.total }

pub spec fn Watch.has_piece(self, edition: Edition, piece: Int) -> Bool {
  @transfers.get(edition) is some(transfer)
    and 1 <= piece <= edition.total
    and not transfer.holes.lacks(piece)
}

// How many pieces the screen counts for an edition.
pub spec fn Watch.progress(self, edition: Edition) -> Int {
  if @transfers.get(edition) is some(transfer) { edition.total - transfer.holes.missing } else { 0 }
}

pub fn Watch.new() -> Watch {
  claim result.transfers.is_empty()

  Watch { transfers: Map() }
}

pub fn Watch.record(edit self, arrival: Arrival) {
  // The piece is added to its own edition, and nothing else is gained or lost.
  claim every edition: Edition {
    every piece: Int {
      @has_piece(edition, piece)
        == ((old self).has_piece(edition, piece)
          or (edition == arrival.edition and piece == arrival.piece))
    }
  }

  // A new piece advances its own edition by one, and a repeat advances nothing.
  spec is_new = not (old self).has_piece(arrival.edition, arrival.piece)
  claim every edition: Edition {
    @progress(edition)
      == (old self).progress(edition) + if is_new and edition == arrival.edition { 1 } else { 0 }
  }

  edit transfer = @transfers.get_or_insert_by(arrival.edition, () => {
    Transfer { holes: Holes.new(arrival.edition.total) }
  })

  if not transfer.holes.fill(arrival.piece) { transfer.repeats += 1 }
}

pub proof fn complete_means_every_piece(watch: Watch, edition: Edition) {
  require watch.transfers.has(edition)

  claim watch.transfers[edition].holes.is_complete()
    == every piece in 1..=edition.total { watch.has_piece(edition, piece) }
}
