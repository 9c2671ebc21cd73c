# Reviews
Bugs 1, 7 and 8 have since been fixed. So have three of the gaps: a second `--expect`, a deleted log that isn't reported, and the caption with too short a `--lap`.

## 2027-01-08, of bd6ad3d
I ran the built program in tmux, and found five bugs. Below, times are seconds from the log's first line, and "at 725" means that the log was dated so that 725 is now.

### What I tried
These showed no bug:
- 300 random senders that lose up to nine pieces in ten and have an outage, each with the true `--lap`, a list, an older log and a copy of part of it. Every request was exact, and all 259 rows that had countdowns were right to the second.
- Odd and extreme lengths, names in other scripts, a leap second, time zones, the largest total, and screens from 1×1 to 300×100.
- A log that's joined from the others, a link or folder that's replaced while in use, and a log that appears late.
- Saving twice, into a folder that appears late, and over the log or the list by name or link. Giving a request as the log.
- Ten million lines. They took 2 s as 200 editions, and 23 s and 260 MB as 250,000 listed ones.

### Bugs, worst first
**1. A comment at the top of a new log loses the old log's last pieces, and they're requested.** Run `onewaywatch log` on a log that has `a v1 1/2`. Do `mv log log.1; echo "# rotated" > log`, as a rotator might before it tells the receiver. A second later, add `a v1 2/2` to log.1, and a second after that, `b v1 1/1` to log. Press `s`.
- Right: "2 of 2 complete" and a request for nothing, as happens if the new log starts empty. Comments are ignored, rule 3 asks only for missing pieces, and this isn't among the losses that NOTES.md lists.
- Got: "1 of 2 complete" and a request for `a v1 2/2`, with no warning.

**2. One resent piece spoils other files' countdowns for nearly two laps.** Files a to e have 4 pieces each, sent in turn, one every 10 s from 0, so the lap is 3:20. c's piece 2 is always lost, and so is a's piece 3 in the first three laps. The sender answers a request with one extra line, `a v1 3/4` at 580, and keeps to its schedule. There's no `--lap`.
- Right, at 725 and at 925: "Loop of 3:20: d on air → e 0:35 …" and 2:45 for c, as it says at 725 without the extra line. A resend is what the request is for, and there was no outage, restart or change to the loop. By 925 the loop has also gone round again.
- Got, both times: "Loop of 0:40: a on air → b on air → c on air → d on air", and 0:05 for c. It was already wrong at 625, and right again at 1005. With `--lap 200`, it's right at 725.

**3. A small file that goes twice in a lap, unevenly, has wrong countdowns or reads "off air" in every lap.** One piece goes each second: `i v1` (4 pieces), `i v1` again, and `big v1` (72), so the lap is 1:20. i's piece 3 is always lost. Both are listed, and there's no `--lap`.
- Right: "Delivery in 1:12" at 410, and "Delivery in 1:02" at 420. README.md assumes only that the largest file goes once in a lap, and five identical laps have been heard.
- Got: "Delivery due now" at 410. At 420, under "Loop of 1:20", i reads "off air" and "it hasn't been heard for three laps", 13 s after its last piece, and the delivery has no estimate.
- Likewise for i (4), a (16), i (4), big (56). At 430 it says "Delivery in 0:12", when the piece is 0:52 away.

**4. With the true `--lap`, a lap of silence still slows a file's pace.** `a v1` has 10 pieces, one a second, at the start of each 1:20 lap. The log has only piece 1 at 0, piece 10 at 89, and piece 1 at 160. Run it with `--lap 80` at 175.
- Right: "Next hole" is 1:06, or the row reads "learning". NOTES.md says that such a silence doesn't slow the pace, and that a given length counts for this from the first line.
- Got: "a on air", and "Next hole" 0:01.

**5. A file stays "off air" if the link comes back on the piece that it stopped on.** `a v1` has 3 pieces. The log has piece 2 at 0 and 80, and piece 3 at 10, 90 and 330. Run it with `--lap 80` at 345.
- Right: 0:45 for a. NOTES.md keeps "off air" for an edition that hasn't been heard for three laps.
- Got: "last piece 0:15 ago", yet its only file reads "off air" and "it hasn't been heard for three laps". So it does without `--lap`.

### For the owner to decide
I saw each of these. They're documented, or could be deliberate, but could hurt a user.
- **A cut line can read "✓ complete".** A lone `a v1 1/1`, cut from `1/12`, does so until a longer total is heard. Two such lines do so even then.
- **A save drops notes that were added to the request,** without a word.
- **A wrong `--lap` is never questioned.** `--lap 168:00:00` on the ticket's first log gives 167:59:45. With `--lap 30`, the caption says that the loop hasn't been seen to repeat, though it has.
- **`--lap` may never give a countdown.** With two files of one piece, and a third of which the same one piece always arrives, it's still "waiting for it to repeat" after five laps.
- **`onewaywatch log*` follows log.1 if log is away at the start,** as it may be just after a rotation. Pieces in the new log are then requested, with no warning. README.md recommends this form.
- **Two editions of a file that are both listed and both sent:** after the first lap, the earlier reads "replaced", so the delivery has no estimate.
- **Nothing can be requested until the live log exists,** even with a list. So if the receiver makes its log at the first piece, a delivery that's lost whole can't be asked for.

## 2027-01-08, a second review, of 84661c1
The code is the same as above, so I looked elsewhere, and found four more bugs, numbered on from those. I ran the built program in tmux. Times are given as above, and one piece goes each second from 0, unless it says otherwise.

### What I tried
These showed no bug:
- 300 random steady senders without `--lap`, losing up to three pieces in ten. Some log whole seconds, rest between laps, send their files side by side or say each piece twice. "Complete in" was within 2 s in all 1,150 rows that I compared, which left out any with a piece due within 2 s of now.
- The keys, singly and in bursts, clicks and the wheel, four signals, a closed terminal, and input or output that isn't a terminal.
- Saving while the log grows by up to 160,000 lines a second, with a write that fails partway, to devices and odd paths, and after the folder of the request, the list or an older log has gone.
- Rotating five times by copying over a named older log and emptying the live one. A log's clock that steps an hour either way, two laps on.
- Names with joiners, wide spaces or control codes, a wide row below 3,000 narrow ones, and 50 MB of zeros inside a log.

### Bugs, worst first
**6. When the largest file leaves the loop, the old lap is kept for three of its lengths, however often the new loop goes round.** The sender does three laps of `a v1` (10 pieces) and `big v1` (590). From 1800 it sends just a and `b v1` (10), a lap of 0:20. From 3000, `b v2` (10) takes b v1's place, and its piece 5 is lost. The list is `b v2 10`, and there's no `--lap`.
- Right, at 3025: "Loop of 0:20" and "Delivery in 0:09", as it says with `--lap 20`, or if big was never sent. The new loop has gone round 61 times. NOTES.md says that a shorter lap is learned at the next repeat, and README.md allows wrong countdowns only until the loop has gone round again.
- Got: "Loop of 10:00: a on air → big on air → b 9:45" and "Delivery in 9:49". The lap was still 10:00 at 3595, and right at 3605.
- It also hits a file that has itself repeated, if the lap grows. Send three laps of a and `big v1` (90), and then a, `c v1` (70) and `d v1` (70), always losing a's piece 5. At 470 and 590 it says "Loop of 1:40", with 1:24 and 1:04 for a. Right is "Loop of 2:30", with 2:14 and 0:14. If big stays while the lap grows as much, it's right at 470.

**7. One line in each lap that's written a little late keeps the countdowns from ever starting.** `a v1` (100) has the loop to itself, and its piece 5 is always lost. Every line has its true time, but in each lap the line for piece 30 is written after those for 31 and 32, as a receiver with several threads might do.
- Right, at 1050: "Loop of 1:40" and 0:54. It says so if the lines are in order, or if the late one is dated when it's written. Ten laps have been heard, the pieces went in ascending order at an even pace, and the clocks agree.
- Got: "Loop: waiting for it to repeat" and "learning", with or without `--lap 100`.
- It was also still waiting after ten laps, in five runs of five, with 10,000 pieces at 100 a second and a random one line in 1,000 written 1.5 s late.

**8. No request can be saved once the live log's folder has gone.** Run `onewaywatch d/log` on a log with a missing piece. Once it's on the screen, do `mv d d.1` or `rm -r d`, and press `s`.
- Right: the request is saved, as it is when just the log is deleted, or the folder of an older log or the list. The log has been read to its end, and none of NOTES.md's reasons to refuse applies. After `rm -r d`, the screen has the only record of what's missing.
- Got: "Not saved: d/log: access is denied", though no permission is lacking, and nothing says that the log has gone. `mkdir d` lets the save through.

**9. If the log is replaced by a copy of itself, a replaced edition gets a countdown, and so does the delivery.** The sender does two laps of `a v1` (10) and `b v1` (70), losing a's piece 5. From 160, `a v2` takes a v1's place. The list is `a v1 10`. Run `onewaywatch log --expect list` at 200, and do `cp log t; mv t log`, as rsync or an editor would.
- Right: as before the copy, "replaced" and "Delivery: no estimate for 1 file". The log's bytes are the same, and a v1 hasn't been heard since v2 appeared. It stays right if an empty older log is named too.
- Got: "Delivery in 0:43" for a piece that won't come, and both editions in the loop's line. "9 repeats ignored" became 27.

### For the owner to decide
I saw each of these too.
- **A second `--expect` drops the first list without a word.** With `--expect l1 --expect l2`, it says "Delivery complete" and requests nothing, though nothing on l1 has arrived.
- **A small index that's sent between the files spoils the whole first lap.** Send `i` (2 pieces) before each of six files of 18, a lap of 2:00. At 110 it says "Loop of 0:20", two files read "off air", and the other four have 0:16 for pieces that are 0:56 to 1:56 away. It's right at 230. README.md allows one file's repeat to start every countdown.
- **A log that's padded with zeros and filled in place isn't followed,** as with a receiver that maps its log into memory. A piece that's written there after the start is requested, with no warning.
- **A live log that's deleted while in use isn't reported.** The countdowns go on. NOTES.md says that the screen tells of a missing log, but that holds only if it was never opened.
- **A live log whose lines end in CR alone reads "No pieces yet",** with no skipped lines, and the request asks for nothing.
- **One wrong date can swap the older logs.** If log.1's first line is dated 1970, as after a reboot, it's read before log.2, and an edition that's new in log.1 reads "replaced" by the older one.
- **Long names lose their ends in the list.** At 80 columns, two kernel packages both read `pool/main/l/li… sha256:9f3c…`, so each has to be chosen to tell which it is.
