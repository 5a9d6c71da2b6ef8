#!/usr/bin/env python3
# Prints full-size rolls with the built program, $PROGRAM, and compares each saved picture, byte for
# byte, with a tiling that's made here.
import os
import random
import subprocess
from pathlib import Path

PATTERNS = Path(__file__).resolve().parent.parent / "patterns"

# This only catches a gross slowdown, since a roll should take well under a second.
TIME_LIMIT_SECONDS = 30


def packed(digits):
    padded = digits + "0" * (-len(digits) % 8)
    return int(padded, 2).to_bytes(len(padded) // 8, "big")


def run(pattern, *options):
    return subprocess.run(
        [os.environ["PROGRAM"], pattern, *options, "--out=roll.pbm"],
        check=True, stdout=subprocess.PIPE, text=True, timeout=TIME_LIMIT_SECONDS,
    ).stdout


def check(pattern, rows, width, length, dead, *options):
    report = run(pattern, f"--width={width}", f"--length={length}", f"--dead={dead}", *options)
    tiled = [(row * (width // len(row) + 1))[:width] for row in rows]
    expected = [packed(row) for row in tiled]
    with open("roll.pbm", "rb") as picture:
        assert picture.readline() + picture.readline() == b"P4\n%d %d\n" % (width, length)
        for row in range(length):
            wanted = expected[row % len(rows)]
            assert picture.read(len(wanted)) == wanted, f"{pattern}: row {row} is wrong"
        assert picture.read() == b""
    os.remove("roll.pbm")

    counts = [row.count("1") for row in tiled]
    dots = sum(counts[row % len(rows)] for row in range(length))
    assert f"dots landed in place: {dots:,}\n" in report, report
    assert report.endswith("result: perfect\n"), report


def check_wall(pattern, rows, drop, overlap):
    """Cuts up the roll for a wall of 4 m by 2.4 m, and compares each strip with the whole design."""
    wall_width, height, width, gap = 47_244, 28_350, 6260, 150
    options = [f"--wall={wall_width}x{height}", f"--drop={drop}", f"--overlap={overlap}"]
    report = run(pattern, *options, "--dead=3,17,40-45")

    # Moving a row down by the drop moves it one repeat to the right, which saves drawing most rows.
    repeat_width, design = len(rows[0]), {}
    repeats = -(-wall_width // repeat_width)
    for start in range(len(rows)):
        if start in design:
            continue
        y, digits = start, "".join(rows[(start - drop * i) % len(rows)] for i in range(repeats))
        line = int(digits, 2)
        while y not in design:
            design[y] = line >> (len(digits) - wall_width)
            y = (y + drop) % len(rows)
            line = int(rows[y], 2) << (len(digits) - repeat_width) | line >> repeat_width

    row_size, dots = (width + 7) // 8, 0
    with open("roll.pbm", "rb") as picture:
        assert picture.readline() + picture.readline() == b"P4\n6260 227850\n"
        for strip in range(8):
            if strip > 0:
                assert not any(picture.read(gap * row_size)), f"{pattern}: a gap has ink"
            right = strip * (width - overlap) + width
            for y in range(height):
                shown = (design[y % len(rows)] << right >> wall_width) & ((1 << width) - 1)
                wanted = (shown << -width % 8).to_bytes(row_size, "big")
                assert picture.read(row_size) == wanted, f"{pattern}: strip {strip}, row {y}"
                dots += shown.bit_count()
        assert picture.read() == b""
    os.remove("roll.pbm")

    assert f"dots landed in place: {dots:,}\n" in report, report
    assert report.endswith("result: perfect\n"), report


def check_sample(name, width, length, dead, *options):
    path = PATTERNS / f"{name}.pbm"
    check(path, path.read_text().splitlines()[3:], width, length, dead, *options)


check_sample("ogee", 6260, 118_700, "3,17,40-45")  # A standard roll.
check_sample("fans", 65_536, 5000, "0-188")  # The widest, with one nozzle left in each team.
check_sample("trellis", 3, 1_000_000, "")  # A long ribbon.

# Twelve teams have to keep their weak nozzles at work. The other weak ones are clogged, so a single
# drop that was asked of them would be missing.
check_sample("ogee", 6260, 118_700, "3,17", "--weak=0-200", "--clogged=12-62,75-125,138-188")

# A mural whose one repeat is wider than the roll, printed by a single column of nozzles.
rng = random.Random(1)
mural = [f"{rng.getrandbits(7001):07001b}" for _ in range(3001)]
Path("mural.pbm").write_bytes(b"P4 7001 3001\n" + b"".join(map(packed, mural)))
check("mural.pbm", mural, 6260, 50_000, ",".join(str(n) for n in range(252) if n % 4 != 1))

# A pattern that's just as wide as the roll, so that its rows are saved as they are, in each of the
# usual layouts of a P1 file.
panel = [row[:6260] for row in mural[:1001]]
for text in (
    "\n".join(panel),
    "\n".join(row[at:at + 70] for row in panel for at in range(0, 6260, 70)),
    "\r\n".join(map(" ".join, panel)),
):
    Path("panel.pbm").write_bytes(b"P1\n6260 1001\n" + text.encode())
    check("panel.pbm", panel, 6260, 10_000, "3,17,40-45,80,143,200,251")

ogee = (PATTERNS / "ogee.pbm").read_text().splitlines()[3:]
check_wall(PATTERNS / "ogee.pbm", ogee, drop=0, overlap=0)
check_wall(PATTERNS / "ogee.pbm", ogee, drop=len(ogee) // 2, overlap=118)
check_wall("mural.pbm", mural, drop=2**56, overlap=118)

# The slowest kind of wall: each dot is in another repeat, and no row is like another.
thread = [str(rng.getrandbits(1)) for _ in range(30_011)]
Path("thread.pbm").write_text("P1 1 30011 " + "".join(thread))
check_wall("thread.pbm", thread, drop=7777, overlap=118)
