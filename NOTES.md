# Notes

## Open questions
None.

## Rules that must always hold
1. Every dot of the pattern lands exactly once, in its proper place, even at the roll's two ends. So
   does every dot of every strip of a wall, dead or weak nozzles or not.
2. No ink lands anywhere else, on the paper or off it. That includes the gaps between strips, and
   whatever is past the wall's right edge.
3. A dead nozzle is never fired.
4. If some row of the roll has no healthy nozzle, the job is refused before anything is printed, even
   if that row is blank or in a gap. Dead nozzles stop a job for no other reason. A weak nozzle
   counts as healthy here, so weak ones never stop a job.
5. The report tells me what really landed, and never calls a spoiled roll good.
6. A longer roll, a larger wall or more strips take no more memory.
7. On a roll of ordinary width, a few hundred million dot positions take seconds at most. So does a
   wall of 4 m by 2.4 m, with or without a drop, and with overlaps of up to half a strip.
8. Cut from a perfect roll and hung in order, with their overlaps, the strips show the unbroken
   design over the whole wall, dot for dot at every seam.
9. A nozzle that the report counts as rested fired no drop in that job.
10. The teammates of a rested nozzle share its work as evenly as they would a dead one's.
11. A save that I stop in time leaves my old picture as it was, and no draft. Ctrl-C, SIGTERM or
    SIGHUP stops any job promptly, at any stage.
12. A pattern that's seen to change while it's read is never printed from that reading.
13. No value that I give is silently dropped.

## Other rules
- The design starts at the roll's first row and left edge, or at a wall's top left corner, and is cut
  off where that ends. Rows, dots, strips and nozzles are all counted from 0.
- With a pattern w wide and h high, the design at (x, y) is the pattern's dot in column x mod w and
  row (y − drop × floor(x / w)) mod h, taken from 0 to h − 1.
- Strip k shows the wall from x = k × (width − overlap), top row first, and there are as few strips as
  cover the wall. A dot that strips share is printed on each, and counted each time.
- A wall's roll has its strips in order, with a gap between neighbours and none at either end. It's
  woven, refused, reported on and saved like any other roll of that length.
- `--wall` takes only digits, with a small x between them.
- These exit with 2 and name the option, before the pattern is read or dead nozzles are looked at: a
  malformed or out-of-range value, a repeat of any option but a nozzle list, `--length` with `--wall`,
  `--overlap` or `--gap` without `--wall` (even at their defaults), and a wall whose roll would be over
  2^56 rows.
- The head may hang over the roll's ends, so the first and last rows are woven like any others.
- The printer may hold the pattern, so long as every pass is sent and simulated.
- A roll under 63 rows long isn't crossed by every nozzle, and the ones that miss it can't stop it.
- An empty list names no nozzle. A nozzle that's both weak and dead is simply dead.
- A weak nozzle is rested unless it crosses the roll and has no teammate that's neither dead nor weak.
  So one that misses a short roll always counts as rested. One that's kept at work never does, even
  if its rows are blank or the roll is too narrow for its turn to come.
- Clogs play no part in choosing who rests. A clogged nozzle does no harm while it's rested, and a
  clogged teammate loses the extra dots that it was given too.
- With any `--weak`, even an empty one, the report has `weak nozzles rested` straight after `passes`.
  A job with weak nozzles takes the same passes, and about as long as one with as many dead.
- A pattern file holds one picture. One with anything but blanks or P1 comments after it is refused.
- A P4 file with blanks after its rows is refused too if the rows start with what looks like a blank
  line, as when its header ends in CR LF. There's no telling which end has the spare bytes.
- A spoiled roll's picture is still saved. A refused job leaves `--out` alone, and `--out` may not
  be a pipe.
- A job with `--out` that's stopped says that the picture wasn't saved, whatever else went wrong. One
  that gets the signal after the swap prints its report, and then ends by that signal.
