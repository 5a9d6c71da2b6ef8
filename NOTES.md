# Notes

## Open questions
None.

## Rules that must always hold
1. Every dot of a plain roll or of a wall's strips lands exactly once, in its proper place, even at
   the roll's two ends, and with any dead or weak nozzles. No ink lands anywhere else: not in a gap,
   past the wall's right edge or off the paper.
2. Cut from a perfect roll and hung in order, with their overlaps, the strips show the unbroken
   design over the whole wall, dot for dot at every seam.
3. A dead nozzle is never fired, and nor is one that the report counts as rested. A rested nozzle's
   teammates share its work as evenly as they would a dead one's.
4. If some row of the roll has no healthy nozzle, the job is refused before anything is printed, even
   if that row is blank or in a gap. Dead nozzles stop a job for no other reason, and weak ones never do.
5. The report tells me what really landed, and never calls a spoiled roll good.
6. A longer roll, a larger wall or more strips take no more memory.
7. On a roll of ordinary width, a few hundred million dot positions take seconds at most, with every
   pass sent and simulated. So does a wall of 4 m by 2.4 m, with or without a drop, and with overlaps
   of up to half a strip.
8. Ctrl-C, SIGTERM or SIGHUP stops any job promptly, at any stage. A save that I stop in time leaves
   my old picture as it was, and no draft.
9. A pattern that's seen to change while it's read is never printed from that reading.
10. No value that I give is silently dropped.

## Other rules
### The design and walls
- The design starts at the roll's first row and left edge, or at a wall's top left corner, and is cut
  off where that ends. Rows, dots, strips and nozzles are all counted from 0.
- With a pattern w wide and h high, the design at (x, y) is the pattern's dot in column x mod w and
  row (y − drop × floor(x / w)) mod h, taken from 0 to h − 1.
- Strip k shows the wall from x = k × (width − overlap), top row first. A dot that strips share is
  printed on each, and counted each time.
- A wall's roll has its strips in order, with a gap between neighbours and none at either end. It's
  woven, refused, reported on and saved like any other roll of that length.

### Nozzles
- A roll under 63 rows long isn't crossed by every nozzle. Dead ones that miss it can't stop it, and
  weak ones that miss it count as rested.
- A weak nozzle that's kept at work doesn't count as rested even if its rows are blank, or the roll is
  too narrow for its turn to come.
- An empty list names no nozzle, but an empty `--weak` still adds its line to the report.
- Clogs play no part in choosing who rests. A clogged nozzle does no harm while it's rested, and a
  clogged teammate loses the extra dots that it was given too.
- A job with weak nozzles takes the same passes as one with as many dead, and about as long.

### Options and files
- These exit with 2 and name the option, before the pattern is read or dead nozzles are looked at: a
  malformed or out-of-range value, a repeat of any option but a nozzle list, `--length` with `--wall`,
  `--overlap` or `--gap` without `--wall` (even at their defaults), and a wall whose roll would be over
  2^56 rows. `--wall` takes only digits, with a small x between them.
- A pattern file holds one picture, so it's refused if anything but blanks or P1 comments follows that.
  A P4 file is refused even for blanks there, if its rows start with what looks like a blank line, as
  when its header ends in CR LF. There's no telling which end has the spare bytes.
- `--out` may not be a pipe.
- A job with `--out` that's stopped says that the picture wasn't saved, whatever else went wrong. One
  that gets the signal after the swap prints its report, and then ends by that signal.
