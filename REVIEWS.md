# Reviews

## 2027-01-08, of bd6ad3d
I ran the built program in tmux, and found five bugs. Below, times are seconds from the log's first line, and "at 725" means that the log was dated so that 725 is now.

### What I tried
These showed no bug:
- 300 random senders that lose up to nine pieces in ten and have an outage, each with the true `--lap`, a list, an older log and a copy of part of it. Every request was exact, and all 259 rows that had countdowns were right to the second.
- Odd and extreme lengths, names in other scripts, a leap second, time zones, the largest total, and screens from 1×1 to 300×100.
- A log that's joined from the others, a link or folder that's replaced while in use, and a log that appears late.
- Saving twice, into a folder that appears late, and over the log or the list by name or link. Giving a request as the log.
- Ten million lines. They took 2 s as 200 editions, and 23 s and 260 MB as 250,000 listed ones.

### Bugs, worst first
**1. A comment at the top of a new log loses the old log's last pieces, and they're requested.** Run `onewaywatch log` on a log that has `a v1 1/2`. Do `mv log log.1; echo "# rotated" > log`, as a rotator might before it tells the receiver. A second later, add `a v1 2/2` to log.1, and a second after that, `b v1 1/1` to log. Press `s`.
- Right: "2 of 2 complete" and a request for nothing, as happens if the new log starts empty. Comments are ignored, rule 3 asks only for missing pieces, and this isn't among the losses that NOTES.md lists.
- Got: "1 of 2 complete" and a request for `a v1 2/2`, with no warning.

**2. One resent piece spoils other files' countdowns for nearly two laps.** Files a to e have 4 pieces each, sent in turn, one every 10 s from 0, so the lap is 3:20. c's piece 2 is always lost, and so is a's piece 3 in the first three laps. The sender answers a request with one extra line, `a v1 3/4` at 580, and keeps to its schedule. There's no `--lap`.
- Right, at 725 and at 925: "Loop of 3:20: d on air → e 0:35 …" and 2:45 for c, as it says at 725 without the extra line. A resend is what the request is for, and there was no outage, restart or change to the loop. By 925 the loop has also gone round again.
- Got, both times: "Loop of 0:40: a on air → b on air → c on air → d on air", and 0:05 for c. It was already wrong at 625, and right again at 1005. With `--lap 200`, it's right at 725.

**3. A small file that goes twice in a lap, unevenly, has wrong countdowns or reads "off air" in every lap.** One piece goes each second: `i v1` (4 pieces), `i v1` again, and `big v1` (72), so the lap is 1:20. i's piece 3 is always lost. Both are listed, and there's no `--lap`.
- Right: "Delivery in 1:12" at 410, and "Delivery in 1:02" at 420. README.md assumes only that the largest file goes once in a lap, and five identical laps have been heard.
- Got: "Delivery due now" at 410. At 420, under "Loop of 1:20", i reads "off air" and "it hasn't been heard for three laps", 13 s after its last piece, and the delivery has no estimate.
- Likewise for i (4), a (16), i (4), big (56). At 430 it says "Delivery in 0:12", when the piece is 0:52 away.

**4. With the true `--lap`, a lap of silence still slows a file's pace.** `a v1` has 10 pieces, one a second, at the start of each 1:20 lap. The log has only piece 1 at 0, piece 10 at 89, and piece 1 at 160. Run it with `--lap 80` at 175.
- Right: "Next hole" is 1:06, or the row reads "learning". NOTES.md says that such a silence doesn't slow the pace, and that a given length counts for this from the first line.
- Got: "a on air", and "Next hole" 0:01.

**5. A file stays "off air" if the link comes back on the piece that it stopped on.** `a v1` has 3 pieces. The log has piece 2 at 0 and 80, and piece 3 at 10, 90 and 330. Run it with `--lap 80` at 345.
- Right: 0:45 for a. NOTES.md keeps "off air" for an edition that hasn't been heard for three laps.
- Got: "last piece 0:15 ago", yet its only file reads "off air" and "it hasn't been heard for three laps". So it does without `--lap`.

### For the owner to decide
I saw each of these. They're documented, or could be deliberate, but could hurt a user.
- **A cut line can read "✓ complete".** A lone `a v1 1/1`, cut from `1/12`, does so until a longer total is heard. Two such lines do so even then.
- **A save drops notes that were added to the request,** without a word.
- **A wrong `--lap` is never questioned.** `--lap 168:00:00` on the ticket's first log gives 167:59:45. With `--lap 30`, the caption says that the loop hasn't been seen to repeat, though it has.
- **`--lap` may never give a countdown.** With two files of one piece, and a third of which the same one piece always arrives, it's still "waiting for it to repeat" after five laps.
- **`onewaywatch log*` follows log.1 if log is away at the start,** as it may be just after a rotation. Pieces in the new log are then requested, with no warning. README.md recommends this form.
- **Two editions of a file that are both listed and both sent:** after the first lap, the earlier reads "replaced", so the delivery has no estimate.
- **Nothing can be requested until the live log exists,** even with a list. So if the receiver makes its log at the first piece, a delivery that's lost whole can't be asked for.
