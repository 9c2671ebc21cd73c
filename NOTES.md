# Notes

## Open questions about the spec
- Does rule 11 cover a log that never had a sound line, and has been rotated twice and deleted? It's let go, unless it's the oldest that's followed, or an idle link would use up the open files. Only a receiver that's still writing to that deleted file would lose by it.

## Rules that must always hold
1. A file is called complete only when every piece of one edition has arrived. Pieces of different editions never add up.
2. A piece that arrives again never advances progress. Naming a log twice, or naming a copy of it, adds no progress and starts no countdown.
3. The resend request asks for every missing piece, and for nothing else. With a list, those are the missing pieces of the listed editions, heard or not. A piece that's on a sound line of any named log is never requested, unless its edition is listed and reads "cut short", since that line is in doubt.
4. No countdown appears before a repeat has been seen, in whatever order the lines are written.
5. A damaged or half-written line of the log never counts as a piece.
6. A save never changes a log, wherever that or its folder has gone. Nor does it change the list, or a file that holds anything but an earlier request.
7. "Delivery complete" appears only when every piece of every listed edition has arrived. No other edition stands in for one.
8. The delivery has no countdown unless every unfinished listed edition has one, and it's never shorter than any of theirs.
9. With `--lap`, every countdown goes by the given length, however long or short the laps in the log seem.
10. `--lap` never changes which pieces count, which files are complete, or what's requested.
11. A new log with no sound line never stops the old one's pieces from counting.

## Other rules
- An edition is a file's name, its tag and its total together. A line with another total gets a row of its own.
- A row reads "cut short" while just one line has named it, and its total is the first digits of another total for that name and tag. It isn't complete. It's requested whole if it's listed, and otherwise not at all. Such a total never replaces the longer one.
- A file of which no piece has arrived is neither shown nor requested, unless it's listed.
- An edition that isn't listed has no times beside its holes either. It can still make a listed one read "replaced" or "cut short".
- A key that chooses a file counts as a choice even if it stays on the top row, as Home does. Esc lets go of the hole, but not of the edition.
- A byte-order mark is ignored at the start of any line of the list, so lists can be joined. A comment there needn't be UTF-8.
- A line of the log counts only once its newline is written. A damaged line is skipped, and the screen shows how many were, and why the last was, with its log's name if that's an older one.
- The live log has to be a plain file. If it's missing or unreadable, the screen shows what has been read, says so and keeps trying.
- An older log stays open until the program quits, so lines that are added to it still count, even once it's renamed. If it's deleted, its space isn't freed until then, and the system's limit on open files is also the limit on older logs.
- Once an older log is named, logs that begin with the same sound line are taken for copies of one, and the lines that they share aren't counted as repeats. Damaged lines are counted in each. A file that holds a later part of another log isn't known for a copy, so its lines are repeats.
- An older log whose only line for a piece lacks its newline has no sound line, so the program doesn't start.
- A log that was moved aside is followed even while the new one can't be opened, though a save is then refused.
- When the log is rotated or emptied, the pieces that were already read still count, until the program quits. Lines that are wiped before they're read are lost, and so is a line that a rotation cuts in two, or a log that comes and goes between two looks, which are 200 ms apart. Zero bytes at the start of the log are ignored.
- A save replaces the earlier request whole, even when nothing is missing. It's refused until every log has been read to its end, and if the request's file is a log. That's both a name on the command line and any file that has been read under it, even an empty one.
- A save is refused at the list's name, even once the list has been moved or replaced, and wherever the file that was read has gone.
- A request that an editor has put a byte-order mark in front of isn't replaced.
- While neither the live log nor the request exists, and one of their names is a link, a save is refused, since the two may lead to one place.
- Otherwise a link to nothing doesn't stop a save, since nothing is replaced. The link stays, and the request is made where it leads, even at a name that an older log or the list has left.
- Late lines are timed in the order of their dates. That also decides which edition is "replaced" and when the last piece came, but rows keep the log's order.
- Only a repeat that shows the loop going round starts the countdowns. A piece that's said twice in a row, a copy within a second, and a file of one piece don't.
- The loop's line has no colon if nothing follows its length.
- `--lap` doesn't start the countdowns before a repeat, though "off air" and "the link is silent" don't wait for one. The loop's line reads "waiting for it to repeat" until there has been such a repeat. One is enough, even if its edition is later replaced or goes off air.
- Without `--lap`, a lap that becomes shorter, or up to half as long again, is learned at the next repeat. One that grows more has to happen twice, since an outage looks the same.
- A piece that returns in under four fifths of the time that its file takes doesn't set a lap, since the sender must have restarted. A later restart looks like a shorter loop, and without `--lap` can spoil the countdowns for two laps.
- A file that's unheard for three quarters of a lap in the middle of a pass is taken to have gone round, so that silence doesn't slow its pace. A given length counts for this from the log's first line.
- A file's countdowns run from its own last piece. If the loop is held up, as by a restart or a new file, they're early by that much until the file is heard again.
- A piece reads "now" for a second after it's due, and then counts down to the next lap.
- "The link is silent" takes the loop's place once no edition is going round, and nothing has been heard for three laps of the last one that was. With `--lap`, it's three of the given length, even if nothing has repeated.
- Countdowns go by this computer's clock, which has to agree with the log's. An unfinished edition shows a word instead when there's no countdown:
  - "learning": the loop's line reads "waiting for it to repeat", or else there's no pace to go by, or the edition takes too long to fit in the lap. The caption says which.
  - "replaced": a new edition of the file has appeared since this one was last heard.
  - "off air": it hasn't been heard for three laps. With `--lap`, that needs no repeat.
  - "check clock": its last piece is dated more than 2 s in the future.
