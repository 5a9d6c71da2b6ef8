#!/usr/bin/env python3
# Stops real saves by the built program, $PROGRAM, with signals. It runs in an empty folder.
import os
import signal
import subprocess
import time
from pathlib import Path

OGEE = Path(__file__).resolve().parent.parent / "patterns" / "ogee.pbm"
PICTURE = Path("saves/roll.pbm")
OLD = b"an older picture"


def start(pattern, options, out=PICTURE):
    PICTURE.parent.mkdir(exist_ok=True)
    PICTURE.write_bytes(OLD)
    return subprocess.Popen(
        [os.environ["PROGRAM"], pattern, *options.split(), f"--out={out}"],
        stdout=subprocess.PIPE, stderr=subprocess.PIPE, text=True,
        preexec_fn=heed_signals,
    )


def heed_signals():
    """A job would go on ignoring any signal that this script was started to ignore."""
    for kind in signal.SIGINT, signal.SIGTERM, signal.SIGHUP:
        signal.signal(kind, signal.SIG_DFL)


def drafts():
    return list(PICTURE.parent.glob(".*"))


def wait_until(job, is_ready):
    while not is_ready():
        assert job.poll() is None, f"{job.args} ended too soon: {job.communicate()}"
        time.sleep(0.001)


def bytes_written(job):
    return int(Path(f"/proc/{job.pid}/io").read_text().split("wchar:")[1].split()[0])


def stop(job, kind):
    """Returns False if the picture had been replaced already. The job is held still to tell."""
    os.kill(job.pid, signal.SIGSTOP)
    os.waitid(os.P_PID, job.pid, os.WSTOPPED | os.WEXITED | os.WNOWAIT)
    is_in_time = PICTURE.stat().st_size == len(OLD)
    os.kill(job.pid, kind)
    os.kill(job.pid, signal.SIGCONT)
    report, errors = job.communicate()
    assert os.listdir(PICTURE.parent) == [PICTURE.name], f"{job.args} left a draft"
    if is_in_time:
        assert PICTURE.stat().st_size == len(OLD), f"{job.args} replaced the old picture"
        assert (job.returncode, report) == (-kind, ""), (job.args, job.returncode, report)
        assert errors == f'wallpaper: the picture wasn\'t saved: "{PICTURE}": it was stopped\n', errors
    return is_in_time


def seconds_to_sync(size):
    with open("synced", "wb", buffering=0) as file:
        file.write(bytes(size))
        began = time.monotonic()
        os.fsync(file.fileno())
        return time.monotonic() - began


# Every byte has been written, and the job is waiting for the disk. A disk in memory has no such
# stage, and the signal would come just as the picture is swapped.
SIZE = 783 * 237_400
if seconds_to_sync(SIZE) > 0.02:
    for kind in signal.SIGINT, signal.SIGTERM, signal.SIGHUP:
        job = start(OGEE, "--length 237400")
        wait_until(job, lambda: PICTURE.stat().st_size > len(OLD) or bytes_written(job) >= SIZE)
        stop(job, kind)

# All but the last block has been written, and this wall's dots take far longer to count.
Path("tall.pbm").write_bytes(b"P4 65 28350\n" + bytes(9 * 28_350))
job = start("tall.pbm", "--wall 10000x28350 --width 1 --drop 1")
wait_until(job, lambda: bytes_written(job) >= 10_000 * 28_500 - 150 - (128 << 10))
time.sleep(0.2)
sent = time.monotonic()
assert stop(job, signal.SIGINT) and time.monotonic() - sent < 4, "the count wasn't stopped"

# Four saves overlap, and three are killed. The next removes their drafts, and spares the other's.
os.symlink(PICTURE, "link")
for out in PICTURE, "link", os.fsdecode(b"saves/not UTF-8 \xff"), "saves/" + "long" * 63:
    jobs = []
    try:
        for _ in range(4):
            job = start(OGEE, "--width 1 --length 100000000000 --clogged 0-251", out)
            jobs.append(job)
            wait_until(job, lambda: len(drafts()) == len(jobs))
        running = jobs[2]
        for job in jobs[0], jobs[1], jobs[3]:
            job.kill()
            job.wait()
        assert start(OGEE, "--length 10", out).wait() == 0
        [draft] = drafts()
        assert draft.resolve() in [fd.resolve() for fd in Path(f"/proc/{running.pid}/fd").iterdir()]
    finally:
        for job in jobs:
            job.kill()
            job.wait()
    assert start(OGEE, "--length 10", out).wait() == 0
    assert drafts() == []
