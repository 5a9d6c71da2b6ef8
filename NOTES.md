# Notes

## Open questions
- If a row has no healthy nozzle but is blank in the pattern, may the job go ahead? SPEC.md says
  "some row", so it's refused.
- Can the head hang over the roll's ends? It's taken that it can. So the first and last rows are
  woven like any others, and have as many nozzles to fall back on.
- May the printer hold the pattern, and be told which rows to play? SPEC.md leaves the firing format
  to the builder, so it's taken that it may. Every pass is still sent and simulated, even where the
  job repeats itself, since SPEC.md asks for a printer to be driven.
- Does "a few hundred million dot positions in seconds" cover any shape and any clogs? It's taken
  that it's about ordinary rolls. A ribbon 1 dot wide and 300 million long takes under a second, but
  about 2 with one nozzle clogged and 25 with all 252, since every spoiled row is drawn and compared.
  At 8 dots wide, as many positions take 3 seconds at worst.
- Is cleaning up after Ctrl-C worth its cost? It's taken that it is, since a draft can be gigabytes.
  Catching signals adds 1.5 MB to every job, and makes a large save about 60% slower.
- Should `--out roll.pbm > roll.pbm` be refused? It isn't. The picture replaces the report's file, so
  the report is lost, and the exit code doesn't say so.

## Rules that must always hold
1. Every dot of the pattern lands exactly once, in its proper place, even at the roll's two ends.
2. No ink lands anywhere else, on the paper or off it.
3. A dead nozzle is never fired.
4. If some row of the roll has no healthy nozzle, the job is refused before anything is printed.
   Dead nozzles stop a job for no other reason.
5. The report tells me what really landed, and never calls a spoiled roll good.
6. A longer roll takes no more memory, and a few hundred million dot positions take seconds at most.

## Other rules
- The pattern starts at the roll's first row and left edge, and is cut off where the roll ends. Rows,
  dots and nozzles are all counted from 0.
- A roll under 63 rows long isn't crossed by every nozzle, and the ones that miss it can't stop it.
- `--dead` and `--clogged` can be repeated, and their lists add up. An empty list names no nozzle.
- A pattern file holds one picture. One with anything but blanks or P1 comments after it is refused.
- A P4 file with blanks after its rows is refused too if the rows start with what looks like a blank
  line, as when its header ends in CR LF. There's no telling which end has the spare bytes.
- A pattern file that changes while it's read is read again, and refused if that happens three times.
- A spoiled roll's picture is still saved. A refused job leaves `--out` alone, and `--out` may not
  be the pattern or a pipe.
- Ctrl-C, SIGTERM or SIGHUP during a save removes the hidden draft beside `--out`. After SIGKILL, a
  second Ctrl-C or a disk that stalls for 5 seconds, it stays until that name is next saved.
