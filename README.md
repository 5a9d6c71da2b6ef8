# Wallpaper printhead driver

One blocked nozzle can leave a stripe down a whole roll of wallpaper. This command prevents that. It
takes a repeating dot pattern and a list of dead nozzles, drives a simulated printer so that other
nozzles print their dots, and reports what landed on the paper.

The printer's head has 252 nozzles, and sweeps across the paper in overlapping *passes*, so that four
different nozzles cross each row. Those four are a *team*, and they take turns along the row. When one
is dead, its *teammates* share its turns. A nozzle that isn't dead is *healthy*, and if some row has no
healthy nozzle, the job is refused before anything is printed.

## Printing a roll
From the top of the project, build the program and print a sample pattern with eight dead nozzles:

    stet build -o tmp/wallpaper
    tmp/wallpaper patterns/ogee.pbm --dead 3,17,40-45

That prints a standard roll, 53 cm by 10 m at 300 dots to the inch:

    roll: 6,260 dots wide, 118,700 long
    passes: 1,905
    dots in the pattern: 208,895,177
    dots landed in place: 208,895,177
    dots missing: 0
    stray dots: 0
    drops on top of another: 0
    drops off the paper: 0
    dead nozzle firings: 0
    result: perfect

This job is refused, since those four nozzles are the whole team that crosses row 40:

    tmp/wallpaper patterns/trellis.pbm --dead 7,70,133,196

A *clogged* nozzle gives no ink either, but the driver isn't told about it. To see the stripes that
the driver prevents, clog some nozzles and save a picture of the spoiled roll:

    tmp/wallpaper patterns/fans.pbm --width 800 --length 600 --clogged 17,80,143 --out tmp/roll.pbm

A *weak* nozzle still prints, but is better rested. List such nozzles with `--weak`, and their
teammates print their share. The report gains a line after `passes`, here `weak nozzles rested: 8`.

    tmp/wallpaper patterns/ogee.pbm --weak 3,17,40-45

If a team that crosses the roll has only weak and dead nozzles, none of them can take over. Its weak
ones then all keep working, so that the roll is still whole. They aren't counted as rested, and the
report doesn't name them.

To paper a wall, give its size in dots. This prints one roll of eight strips for 4 m by 2.4 m, with
blank gaps to cut along. They hang from left to right, sharing 1 cm at each seam, and every repeat is
65 rows lower than the one to its left. The report also gives the wall's size and the number of strips.

    tmp/wallpaper patterns/ogee.pbm --wall 47244x28350 --overlap 118 --drop 65

## Options and exit codes
| Argument | Meaning |
|-|-|
| `PATTERN` | One repeat of the design, of any size, as a PBM picture (P1 or P4). patterns/ has three. |
| `--width DOTS` | The roll's width, up to the carriage's 65,536 dots. The default is 6,260. |
| `--length ROWS` | A plain roll's length, up to 2^56 rows. The default is 118,700. It can't be used with `--wall`. |
| `--drop ROWS` | Sets each repeat this much lower than the one to its left, from 0 (the default) to 2^56. |
| `--wall WIDTHxHEIGHT` | Prints as few strips as cover this wall. Each side, and the roll, may be up to 2^56. |
| `--overlap DOTS` | What a wall's neighbouring strips share, from 0 (the default) to the width less 1. |
| `--gap ROWS` | The blank paper between a wall's strips, from 0 to 2^56. The default is 150. |
| `--dead LIST` | The dead nozzles, from 0 to 251. |
| `--weak LIST` | The nozzles to rest, where a teammate can cover. One that's also in `--dead` is just dead. |
| `--clogged LIST` | More dead nozzles, which the driver isn't told about. |
| `--out FILE` | Saves what landed as a PBM picture. |

The three nozzle lists can be repeated, and add up. Any other option is refused if it's given twice,
even with the same value.

The command exits with 0 for a perfect roll, 1 for a spoiled one, 2 for a bad option or pattern, 3 if
its output couldn't be written, and 4 if the job is refused. It exits with 101 after a panic, which is a
bug, or if `--help` couldn't be written, and with 102 if memory runs out, as a huge pattern can make it.

## How the printer works
- **Head** (src/head.stet). There are 252 nozzles, 5 rows apart, which take turns among four columns.
  The columns are 0, 11, 46 and 57 dots from the head's left side.
- **Weave** (src/weave.stet). The paper advances 63 rows after each pass, so four nozzles cross each
  row, one from each column. Passes go both ways, and each column waits until it's where the leading
  one was. The head hangs over the roll's ends, so the first and last rows are woven like any others.
- **Dead and weak nozzles** (src/plan.stet). A dead or rested nozzle's turns are dealt out to the
  teammates that are still working. That file starts with a list of the code's words for nozzles.
- **Design** (src/design.stet). What belongs on each row comes from the pattern and its drop
  (src/tiling.stet), and from where a wall's strips lie (src/wall.stet). It's worked out when needed.
- **Firing format** (src/device.stet). The printer has the design in its memory. A pass says which
  of its rows the nozzles play and how many ticks each column waits. It also gives each nozzle a
  64-bit word, with the positions along the row, modulo 64, at which it may fire.

src/driver.stet sends every pass, src/simulator.stet turns each into ink, and src/inspector.stet
checks the rows once they've left the head. src/paper.stet holds a row as one word, which says where
it has the design's dots. Only a row that gets misplaced or doubled ink is held dot by dot.

The command starts in src/main.stet. It reads the options (src/options.stet) and the pattern
(src/pattern_file.stet), runs the job (src/job.stet), and saves any picture (src/saving.stet).

## Speed and memory
These were measured by hand, on one core of a shared machine whose times vary twofold. Printing
takes time by the row, whatever the width, and saving goes at the disk's speed. But clogs make a wide
roll slower, since each spoiled row is drawn and compared. Memory is about 2.1 MB plus a bit for each
dot of the pattern, however long the roll or large the wall.

A 4 m wall takes seconds at most with overlaps of up to half a strip. With more, it needs so many strips
that it can take minutes.

With a drop or a wall, counting the dots also draws one repeat's height of each strip. A pattern under
64 dots wide is then first widened, to be drawn a word at a time, which takes up to 24 bytes for each
of its rows.

| Roll | Dot positions | Time | Peak memory |
|-|-:|-:|-:|
| Standard | 743 million | 0.002 s | 2.1 MB |
| 50 times as long | 37 billion | 0.02 s | 2.1 MB |
| The same, of a 6,260 by 7,560 pattern | 37 billion | 0.03 s | 8.5 MB |
| 10 rolls of that pattern, read from P1 and saved (929 MB) | 7.4 billion | 0.9 s | 8.5 MB |
| 65,536 by 1,000,000 | 66 billion | 0.005 s | 2.1 MB |
| 1 by 300,000,000, the slowest shape | 300 million | 0.8 s | 2.1 MB |
| Standard, with every nozzle clogged | 743 million | 0.2 s | 2.1 MB |
| 1 by 300,000,000, with every nozzle clogged | 300 million | 25 s | 2.1 MB |
| A wall of 4 m by 2.4 m, with a drop | 1.4 billion | under 0.01 s | 2.1 MB |
| The same, saved (178 MB) | 1.4 billion | 0.4 s | 2.4 MB |
| The same, of a 1 by 30,011 pattern, with every nozzle clogged | 1.4 billion | 2.4 s | 2.8 MB |
| A wall 1,000 times as wide | 1.3 trillion | 1.1 s | 2.1 MB |

## What's proved
`stet prove` proves these for every roll, wall, pattern, drop and set of dead, weak and clogged nozzles.
The longer proofs are in src/proofs/. Any nozzle that isn't in `--dead` counts as healthy, even a weak
or clogged one.
- **Dead nozzles.** The driver takes as dead just the nozzles in the `--dead` lists, and never fires
  one.
- **Weak nozzles.** A weak nozzle that isn't dead is rested just when it has a teammate that's neither
  dead nor weak, or never crosses the roll. No other nozzle is rested. A rested nozzle never fires, and
  its work is shared out exactly as if it were dead. The report is given that same set of nozzles.
- **Refusals.** A job with a row that no healthy nozzle crosses is never accepted. Dead nozzles get a
  job refused for no other reason, and a refused job prints and saves nothing.
- **Every dot is fired once, in its place.** The printer gets every pass, in order, with the paper fed
  to match. Each dot of the roll, even at its two ends, goes to one nozzle in one pass, which fires when
  it's right over that dot. A nozzle that's off the end of the roll never fires.
- **The simulator.** Whatever a pass tells it to fire, it adds just the ink that following each drop
  would (src/jet.stet). It counts every drop that lands on another, misses the paper, or is asked of a
  dead or clogged nozzle.
- **The design.** Each row has the pattern's dots, repeated with the drop that was asked for, and no
  others. The printer and the inspector get their rows from the same code, so it's this proof that
  vouches for them, and not a run's `result: perfect`.
- **Walls.** There are as few strips as cover the wall, and the roll is just as long as they and their
  gaps need. Each strip has the part of the one unbroken design where it hangs, so neighbours match at
  every seam. The design has no dots in a gap or past the wall's edge.
- **The report's counts.** Dots in the pattern, missing dots and stray dots are what a count of every
  position on the roll would give. A roll is perfect just when it has no missing or stray dots, no drops
  on top of another or off the paper, and no dead nozzle firings. A job that has started only exits with
  0 if its roll is perfect.
- **The picture.** It's drawn in bands of 1,260 rows. In a band, each row is drawn once, in order, with
  just the ink that's on it. It's saved in blocks to a hidden *draft*, which only takes the file's place
  once it's synced to the disk. The step that writes its last block does so before the sync.
- **Stopping.** The draft only takes the file's place if the watch for signals, which lasts until the
  sync has ended, reports none. That the watch sees every signal is only tested.
- **Memory for saving.** Between writes, at most one block of the picture is kept waiting. A block is
  set to 128 KB.

### Where the proofs stop
- They start from the pattern and the options as they were read, and end at the report's numbers and
  the rows that are drawn for the picture.
- If `--out` is /dev/null, or no draft can be started for it, it's left to Stet's library. What's said
  here of drafts and blocks doesn't cover that.
- They don't rule out a panic, or say how long a job takes.
- They take as given the head's measurements and motion in src/head.stet, and the order in which dots
  and nozzles are stored as bits.

## What's only tested
`stet test --scripts` runs the tests in src/ and the scripts in test/. No proof covers these:
- The head's measurements and the order of the bits are right. Tests follow each drop on a slow, plain
  printer that has its own, and a script compares full-size rolls and walls byte for byte with its own
  tiling.
- A job with no clogs ends as perfect. The driver, the simulator and the counts are each proved, but no
  claim joins the three.
- Patterns, options and nozzle lists are read correctly. That includes which options may go together,
  that a repeated one is refused, and that a good job isn't turned away as bad input.
- A pattern that's overwritten while it's read is printed as one whole version, or refused.
- Teammates share the work evenly, to within one position in every 64 along a row. A test tries every
  mix of dead and weak nozzles in one team that can still print.
- The report's text is right. That includes the number of rested nozzles, the dots landed in place, the
  place of the first flaw and the `result` line.
- A perfect roll exits with 0, and each failure has the right code.
- The picture's header and every band reach the file, and it's saved whole or not at all.
- A stopped job keeps the old picture, leaves no draft and says so. A test sends a signal before each
  file operation, and others limit how long any stage computes without looking for one.
- A save removes the drafts of killed saves, and spares those of running ones.
- A whole job's memory stays flat. Tests print millions of rows, and walls of over 150,000 strips,
  under a limit of 512 KB, with and without clogs. That leaves out reading the pattern and writing the
  file.
- Jobs are quick. The script only fails if a roll or a wall takes 30 seconds.

## What's checked on every run
The program panics if one of these isn't so:
- The carriage goes each way in turn.
- Ink only lands on the 2,515 rows of paper near the head. With that check, it's proved that no more
  rows than those are held dot by dot.
- A draft of the picture has the size that its header gives.

## Saving, and stopping a save
The picture is written to a hidden draft beside `--out`, and swapped in once it's whole. `--out` can't
be the pattern, but it can replace a file that the report is sent to, or that the pattern is piped from.
If the disk fails just after the swap, "wasn't saved" may be said with the new picture in place.

Ctrl-C, SIGTERM or SIGHUP at any time before the swap keeps the old file, removes the draft, says that
the picture wasn't saved, prints no report, and ends the program by that signal. The swap takes about
0.1 ms, and a signal is too late once it has begun.

SIGKILL, a crash, a power cut, a second Ctrl-C or a disk that stalls for 5 seconds can leave the draft.
The next save to that name removes all such drafts, and leaves those of saves that are still running.
But some can stay:
- on a disk without file locks, where there's no telling whether their save is running
- if they're another user's, and you may not open or remove them
- on a system without /proc, or if over 100 saves to one name ran at once

Then wait until no save to that name is running, and delete them yourself. For roll.pbm they're
`.roll.pbm.*.saving~`, in the same folder. If `--out` is a link, they go by the file that it leads to.

## Reading a pattern
A P4 file's rows start straight after the first blank that follows its height, even if they look like a
comment.

A pattern file has to read the same twice running, by a 64-bit checksum, and keep its size and time
meanwhile. After three failed tries it's refused, with exit code 2. A writer that pauses halfway looks
finished, so what it has written by then can still be printed. To rule that out, write a new file and
rename it over the old one. A pipe is read once.
