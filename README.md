# Wallpaper printhead driver

Prints a repeating dot pattern on a simulated wallpaper printer, works around dead nozzles, and
reports what landed on the paper.

    stet build -o tmp/wallpaper
    tmp/wallpaper patterns/ogee.pbm --dead 3,17,40-45

That prints a standard roll, 53 cm by 10 m at 300 dots to the inch:

    roll: 6,260 dots wide, 118,700 long
    passes: 1,905
    dots in the pattern: 208,895,177
    dots landed in place: 208,895,177
    dots missing: 0
    stray dots: 0
    drops on top of another: 0
    drops off the paper: 0
    dead nozzle firings: 0
    result: perfect

To see the stripes that the driver prevents, clog some nozzles without telling it, and save a picture.
The second job here is refused, since those four nozzles are the only ones that cross row 40.

    tmp/wallpaper patterns/fans.pbm --width 800 --length 600 --clogged 17,80,143 --out tmp/roll.pbm
    tmp/wallpaper patterns/trellis.pbm --dead 7,70,133,196

| Argument | Meaning |
|-|-|
| `PATTERN` | One repeat of the design, of any size, as a PBM picture (P1 or P4). patterns/ has three. |
| `--width DOTS` | The roll's width, up to the carriage's 65,536 dots. |
| `--length ROWS` | The roll's length, up to 2^56 rows. |
| `--dead LIST` | The dead nozzles, from 0 to 251. |
| `--clogged LIST` | More dead nozzles, which the driver isn't told about. |
| `--out FILE` | Saves what landed as a PBM picture. |

It exits with 0 for a perfect roll, 1 for a spoiled one, 2 for a bad option or pattern, 3 if its
output couldn't be written, and 4 if the job is refused.

## The printer
- **Head** (src/head.stet). There are 252 nozzles, 5 rows apart, which take turns among four columns.
  The columns are 0, 11, 46 and 57 dots from the head's left side.
- **Weave** (src/weave.stet). The paper advances 63 rows after each pass, so four nozzles cross each
  row, one from each column. Passes go both ways, and each column waits until it's where the leading
  one was.
- **Dead nozzles** (src/plan.stet). A row's four nozzles take turns along it, and a dead one's turns
  are dealt out to the healthy ones.
- **Firing format** (src/device.stet). The printer has the pattern in its memory. A pass says which
  of its rows the nozzles play and how many ticks each column waits. It also gives each nozzle a
  64-bit word, with the positions along the row, modulo 64, at which it may fire.

src/driver.stet sends every pass, src/simulator.stet turns each into ink, and src/inspector.stet
checks the rows once they've left the head. src/paper.stet holds a row as one word, which says where
it has the pattern's dots. Only a row that gets misplaced or doubled ink is held dot by dot.

## Speed and memory
These were measured by hand, on one core of a shared machine whose times vary twofold. Printing
takes time by the row, whatever the width, and saving goes at the disk's speed. Memory is about
0.6 MB plus a bit for each dot of the pattern, however long the roll.

| Roll | Dot positions | Time | Peak memory |
|-|-:|-:|-:|
| Standard | 743 million | 0.002 s | 0.6 MB |
| 50 times as long | 37 billion | 0.02 s | 0.6 MB |
| The same, of a 6,260 by 7,560 design | 37 billion | 0.03 s | 6.5 MB |
| 10 rolls of that design, read from P1 and saved (929 MB) | 7.4 billion | 0.9 s | 6.5 MB |
| 65,536 by 1,000,000 | 66 billion | 0.005 s | 0.6 MB |
| 1 by 300,000,000, the slowest shape | 300 million | 0.8 s | 0.6 MB |
| Standard, with every nozzle clogged | 743 million | 0.2 s | 0.6 MB |

## What's checked
**Proved,** for every roll and every set of dead nozzles:
- No pass that the driver sends lets a dead nozzle fire anywhere.
- An accepted job's plan gives every position on the roll, including its two ends, to exactly one
  nozzle in exactly one pass, and that nozzle is healthy. So a job with a row that no healthy nozzle
  crosses is never accepted.
- A job is only refused for its dead nozzles if the roll has such a row.
- With the delay that's worked out for a column, it's over each dot as it plays it, in either
  direction.

**Only tested:**
- That the passes follow the plan and use those delays, so that every dot lands once and no ink lands
  elsewhere. Tests follow each drop on a slow, plain printer, and a script compares full-size rolls
  byte for byte with its own tiling.
- The simulator, the inspector, tiling and counting the pattern's dots, and reading patterns, each
  against a plain version.
- Reading nozzle lists, the report's text, and saving a picture whole or not at all.

**Checked on every run:** each row got all of its own dots of the pattern and no others, and every
doubled, spilled or misfired drop is counted. Any such fault spoils the roll. The printer and the
inspector tile the pattern with the same code, so a run doesn't check the tiling.
