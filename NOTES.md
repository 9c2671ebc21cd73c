# Notes

## Rules that must always hold
1. A file is called complete only when every piece of one edition has arrived. Pieces of different editions never add up.
2. A piece that arrives again never advances progress. Naming a log twice, or naming a copy of it, adds no progress and starts no countdown.
3. The resend request asks for every missing piece, and for nothing else. With a list, those are the missing pieces of the listed editions, heard or not. A piece that's on a sound line of any named log is never requested, unless its edition is listed and reads "cut short", since that line is in doubt.
4. No countdown appears before a repeat has been seen, in whatever order the lines are written.
5. A damaged or half-written line of the log never counts as a piece.
6. A save never changes a log, wherever that or its folder has gone. Nor does it change the list, or a file that holds anything but an earlier request.
7. "Delivery complete" appears only when every piece of every listed edition has arrived. No other edition stands in for one.
8. The delivery has no countdown unless every unfinished listed edition has one, and it's never shorter than any of theirs.
9. With `--lap`, every countdown goes by the given length, however long or short the laps in the log seem.
10. `--lap` never changes which pieces count, which files are complete, or what's requested.
11. A new log with no sound line never stops the old one's pieces from counting. The one exception is an old log that never had a sound line itself, and has been rotated twice and deleted. That's let go, unless it's the oldest that's followed, or an idle link would use up the open files.

## Other rules

### Editions and rows
- An edition is a file's name, its tag and its total together. A line with another total gets a row of its own.
- A row reads "cut short" while just one line has named it, and its total is the first digits of another total for that name and tag. It isn't complete, it's requested only if it's listed, and it never replaces the edition with the longer total.
- An edition that isn't listed has no times beside its holes, but can make a listed one read "replaced" or "cut short".
- A key that chooses a file counts as a choice even if it stays on the top row, as Home does. Esc lets go of the hole, but not of the edition.

### Reading the logs and the list
- A line of a log counts only once its newline is written, so an older log whose only piece lacks one has no sound line. Zero bytes at the start of a log are ignored.
- The screen shows how many lines were skipped, and why the last was, with its log's name if that's an older one.
- The live log has to be a plain file. While it can't be opened, the screen says why, and the program keeps trying, and goes on following any log that was moved aside.
- When the log is rotated or emptied, the pieces that were already read still count. Lines that are wiped before they're read are lost, and so is a line that a rotation cuts in two, or a log that comes and goes between two looks, which are 200 ms apart.
- An older log stays open until the program quits, so lines that are added to it count, even once it's renamed. If it's deleted, its space isn't freed until then, and the system's limit on open files is also the limit on older logs.
- Once an older log is named, logs that begin with the same sound line are taken for copies of one, and the lines that they share aren't counted as repeats. Damaged lines are counted in each. A file that holds a later part of another log isn't known for a copy, so its lines are repeats.
- A byte-order mark is ignored at the start of any line of the list, so lists can be joined. A comment there needn't be UTF-8.

### Saving
- A save replaces the earlier request whole, even when nothing is missing.
- A save is refused:
  - until every log has been read to its end, and while whatever is at the live log's name can't be opened.
  - at the name of a log or the list, even once that has been moved or replaced, and at any file that has been read as one, even if it's empty, wherever it has gone.
  - while neither the live log nor the request exists, and one of their names is a link, since the two may lead to one place.
  - over a request that an editor has put a byte-order mark in front of.
- Any other link to nothing stays, and the request is made where it leads, even at a name that an older log or the list has left.

### The loop and the countdowns
- Late lines are timed in the order of their dates. That also decides which edition is "replaced" and when the last piece came, but rows keep the log's order.
- Only a repeat that shows the loop going round starts the countdowns. A piece that's said twice in a row, a copy within a second, and a file of one piece don't. Until then the loop's line reads "waiting for it to repeat". With `--lap`, one such repeat is enough, even if its edition is later replaced or goes off air.
- The loop's line has no colon if nothing follows its length.
- An edition's own lap is learned at its next repeat if it becomes shorter, or up to half as long again. One that grows more has to happen twice, since an outage looks the same.
- Without `--lap`, the loop's lap is that of the largest edition that has gone round, until that's replaced or off air. So the old lap is kept for three of its lengths after that edition leaves the loop, however often the others repeat.
- A piece that returns in under four fifths of the time that its file takes doesn't set a lap, since the sender must have restarted. A later restart looks like a shorter loop, and without `--lap` can spoil the countdowns for two laps.
- A file that's unheard for three quarters of a lap in the middle of a pass is taken to have gone round, and its pace is timed afresh from there. A given length counts for this from the log's first line. But if the loop has no better pace, the one across that silence is used, though it's too slow.
- A file's countdowns run from its own last piece. If the loop is held up, as by a restart or a new file, they're early by that much until the file is heard again.
- A piece reads "now" for a second after it's due, and then counts down to the next lap.
- "The link is silent" takes the loop's place once no edition is going round, and nothing has been heard for three laps of the last one that was. With `--lap`, it's three of the given length, even if nothing has repeated.
- An unfinished edition shows a word when it has no countdown:
  - "learning": the loop's line reads "waiting for it to repeat", or else there's no pace to go by, or the edition takes too long to fit in the lap. The caption says which.
  - "replaced": a new edition of the file has appeared since this one was last heard.
  - "off air": three laps have passed since its last piece, or the link is silent and it has no lap. That lap is the given one, which needs no repeat, or else the shorter of its own and the loop's, so it can be far less than the loop takes. A piece that's the same as the log's one before it doesn't count as heard, however much later it comes.
  - "check clock": its last piece is dated more than 2 s in the future.
