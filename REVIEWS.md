# Reviews
The four bugs below have been fixed, and the owner has settled each question. README.md has the answers.

## 2027-01-06, at bb0bcd9
Two bugs, both against lines of NOTES.md. None in the weave, `--weak`, walls or the report.

### Tried
- About 11,000 random jobs against a separate Python model, comparing each report, exit code and
  picture byte for byte. They mixed P1 and P4, drops, walls, rolls under 63 rows, and dead, weak and
  clogged nozzles from none to all. Every one matched.
- Odd nozzle lists, options at and past their limits, and patterns that were cut short, doubled,
  commented, piped, linked, renamed over or rewritten while in use.
- `--out` as the pattern, a link, a pipe, a device and a bad path. Two saves to one name at once, and
  signals during a save, ignored or not.
- Speed and memory, up to 2 billion rows and a 47,244 by 28,350 design. `--weak` was about as fast as
  `--dead` or faster, and a small pattern's jobs stayed at 2.3 MB.

### Bug 1: a pattern that's overwritten in place can print as a mix of old and new, called perfect
**Input.** This flips a pattern between all blank and all ink while the job reads it:

    import mmap, subprocess
    head, n = b'P4 6256 7560\n', 782 * 7560
    open('p.pbm', 'wb').write(head + bytes(n))
    with open('p.pbm', 'r+b') as f, mmap.mmap(f.fileno(), 0) as m:
        m[len(head):] = b'\xff' * n
        job = subprocess.Popen('tmp/main p.pbm --width 6256 --length 7560'.split())
        while job.poll() is None:
            for byte in b'\x00', b'\xff': m[len(head):] = byte * n

**Right answer.** NOTES.md says that a pattern that changes while it's read is read again, and refused
the third time. So it's exit 2, or a whole picture's count: 0 or 47,295,360 dots.

**What it did.** All 20 runs gave some other count, such as `dots in the pattern: 13,217,152`, with
`result: perfect` and no warning.

It doesn't take a memory map. With the all-ink file, and one ordinary `write` of the blank one over it
(opened as `r+b`) within 2 ms of the job's start, 21 of 1,500 jobs printed a mix, such as 524,184 dots,
and exited with 0. Writers that empty the file first, or rename a new one over it, gave no mix in 20
tries each.

### Bug 2: one Ctrl-C late in a large wall's save leaves the hidden draft behind
**Input.** A wall 127 m wide, with a pattern as high as the wall:

    { printf 'P4 65 28350\n'; head -c 255150 /dev/zero; } > tall.pbm
    tmp/main tall.pbm --wall 1500000x28350 --drop 1 --out o.pbm

Send one SIGINT just after the draft has stopped growing, which was about 16 s in.
`--wall 10000x28350 --width 1` does the same with a smaller file (285 MB), on SIGINT or SIGTERM.

**Right answer.** The job stops and the draft is removed. NOTES.md only lets it stay after SIGKILL, a
second Ctrl-C or a stalled disk, and there was none of those.

**What it did.** It ran on for 5 s, printed `stopped: the grace period after a signal ran out`, and left
5.4 GB in `.o.pbm.<hex>.saving~`. The old `o.pbm` was kept. A signal halfway through the narrow wall
cleaned up at once, and a plain roll of 5.4 GB and the 4 m wall left no draft.

### For the owner to decide
- **A weak nozzle that can't be rested works on without a warning** (NOTES.md's open question). With
  `--dead 70,133,196 --weak 7`, nozzle 7 prints every dot of its rows, four times its usual share. The
  only sign is `weak nozzles rested: 0`, and with a longer list nothing says which ones still work.
  Should the report name them?
- **A huge overlap can make a 4 m wall take minutes,** though rule 7 says seconds. With a 6,260 by 7,560
  pattern, `--wall 47244x28350 --overlap 6259` took 170 s for its 40,985 strips, where a plain roll that
  long takes 2 s. An overlap of 6,200 took 3 s, and half a strip 0.08 s. Nobody would hang that wall, so
  I don't count it as a bug. Should rule 7 say "with an ordinary overlap"?
- **`--out log >> log` loses the report and the log, and exits with 0.** NOTES.md allows this.
- **A P4 header with a comment after its height can be printed as dots.** `P4\n8 16 # pinstripe\n` and
  then 16 bytes of 0x20 is meant as a stripe of 16 dots. At `--width 8 --length 16` it prints 46, as
  perfect. The format does put the rows right after the first blank, and the real rows pass as the
  trailing blanks that NOTES.md allows. Should a P4 file with spare bytes always be refused?

## 2027-01-06, second review, at b3ca3f2
Two more bugs, both in stopping a save. None in what's printed or reported. The code hasn't changed
since the review above, so its bugs are still open.

### Tried
- About 6,000 large jobs against a separate Python model, comparing exit codes, dot counts and whole
  pictures. They had patterns up to 70,001 wide, P1 comments of up to 300 KB, pipes fed in odd pieces,
  drops up to 2^56, rolls up to 65,536 wide, and dead, weak and clogged nozzles. Every one matched.
- Pictures that end on a block of 128 KB or on 64 MB, or a byte either side, and a picture printed again
  as a pattern.
- Signals at random moments in 4,000 small saves and 180 large ones. Sixteen saves to one name at once.
  The draft or its folder removed or moved during a save, and failed writes, syncs and renames.
- `--out` through chains of links, hard links and file descriptors, and with very long or non-UTF-8
  names. Closed and full standard output, and odd spellings of numbers.
- Memory and time with patterns of 167 MB, 400 million dots wide and 30 million rows high.

### Bug 3: Ctrl-C in the later part of an ordinary save still replaces the old picture
**Input.** This saves ten standard rolls over an old file, and interrupts once the draft is full size:

    import glob, os, signal, subprocess, time
    open('o.pbm', 'w').write('old')
    job = subprocess.Popen('tmp/main patterns/ogee.pbm --length 1187000 --out o.pbm'.split())
    while not any(os.path.getsize(f) == 929_421_016 for f in glob.glob('.o.pbm.*')): time.sleep(0.002)
    time.sleep(0.1)
    job.send_signal(signal.SIGINT)
    print(os.path.getsize('o.pbm'), job.wait(), os.path.getsize('o.pbm'))

**Right answer.** `3 -2 3`. NOTES.md says that Ctrl-C, SIGTERM or SIGHUP during a save removes the draft,
so the old picture should stay. It does when `--out` is a link to the same file.

**What it did.** `3 -2 929421016`, in 10 of 10 runs. The old file was still there after the signal, and
was replaced about half a second later (1.2 s for a 2.3 GB picture). The job printed `result: perfect`
and then ended by the signal, just as one does that kept the old picture. The new picture is whole, but
someone who hits Ctrl-C on seeing that they gave the wrong `--out` loses that file.

It isn't a narrow window. These are the three signals sent at random moments, counting only runs in
which the old file was still there once the signal had been sent:

| Job | Old file lost | The same, through a link |
|-|-:|-:|
| `--length 1187000` | 26 of 45 | 0 of 45 |
| `--wall 47244x28350 --drop 65` | 12 of 43 | 0 of 40 |

### Bug 4: the draft of a killed save that overlapped another isn't removed by later saves
**Input.** This writes a few GB:

    for i in 1 2; do
      timeout -s KILL 1 tmp/main patterns/ogee.pbm --length 100000000 --out o.pbm &
    done; wait
    tmp/main patterns/ogee.pbm --length 10 --out o.pbm

**Right answer.** Only `o.pbm` is left. NOTES.md says that after SIGKILL a draft "stays until that name
is next saved".

**What it did.** It removed one draft, and left 2 GB in `.o.pbm.<hex>-2.saving~`, which a further save
didn't remove either. Twelve killed saves left eleven drafts. It's the same through a link. A killed
save that ran alone was cleaned up.

### For the owner to decide
- **A repeated `--wall` or `--out` silently takes the last.** `--wall 100x20 --wall 200x20` prints only
  the second wall, though repeated nozzle lists add up. The earlier value isn't even checked, so
  `--wall junk --wall 10x2` prints, where NOTES.md has a malformed value exit with 2. Should a repeat
  be refused?
- **"The picture wasn't saved" can be said after the old one has been replaced.** With a disk error
  injected into the folder's sync, it exits with 3 and says that, but the new picture is in place.
  Should the message say so?
- **A pattern that's piped in can be overwritten.** `cat p.pbm | tmp/main /dev/stdin --out p.pbm`
  replaces it and exits with 0. The program can't know where a pipe's bytes came from, and
  `< p.pbm` is refused. Should NOTES.md mention it?
- **Two exit codes aren't in README.md.** A pattern file that's larger than memory (a sparse one of
  100 GB) ends with a stack trace and 102, and `--help` to a full disk exits with 101, not 3.
