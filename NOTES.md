# Notes

## Open questions about the spec
- **What does the receiver's log look like?** The spec doesn't say, so this program defines it: one line for each piece, as `TIME FILE EDITION PIECE/TOTAL`. A receiver that writes something else needs a change to src/arrival.stet alone.
- **What does the sender's side want in a resend request?** The spec only says that it's compact and exact. It's plain text, with a line of ranges for each unfinished edition.
- **Should a request ask for an edition that a newer one has replaced?** The log can't show whether anyone still needs it, so the request includes it.

## Rules that must always hold
1. A file is called complete only when every piece of one edition has arrived. Pieces of different editions never add up.
2. A piece that arrives again never advances progress.
3. The resend request asks for every missing piece, and for nothing else.
4. No countdown appears before a repeat has been seen.
5. A damaged or half-written line of the log never counts as a piece.
6. The receiver's log is never changed.
