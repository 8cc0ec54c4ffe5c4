#!/usr/bin/env python3
"""Runs $PROGRAM on a drop folder that takes $LISTING_SECONDS to list, with 16 steps in that time.
strace slows the listings down, since a simulated disk can't hold up just those."""
import concurrent.futures, os, pathlib, shutil, signal, subprocess, time
from rig import Plant, date, reading

LISTING = float(os.environ.get("LISTING_SECONDS", 8))
STEP = LISTING / 16

# A small folder is listed in two calls.
STRACE = f"""strace -f --seccomp-bpf -o /dev/null -e trace=getdents64
  -e inject=getdents64:delay_enter={round(LISTING / 2 * 1e6)}""".split()


def start_slowed(plant, rate, max_step):
    """Starts the program on a pump at `rate`, whose readings stopped an hour ago."""
    long_ago = date(age=3600).isoformat()
    plant.leave_command(rate, latest_reading=long_ago, received_at=long_ago)
    slowed = [*STRACE, "-P", plant.drop.resolve()]
    plant.start(under=slowed, max_step=max_step, step_every=f"{round(STEP * 1000)}ms")


def check_start():
    with Plant("start") as plant:
        start_slowed(plant, 100, max_step=10)
        deadline = time.monotonic() + 40 * STEP

        # That's seven steps, and at least two seconds to spare for a busy machine.
        plant.wait_for_rate(30, limit=7 * STEP + max(2 * STEP, 2))

        while plant.rate() == 30:
            assert time.monotonic() < deadline, "no reading was used"
            plant.report(date().isoformat(), 110)
            time.sleep(2 * STEP)


# Each of these gives the program a reason to list the folder, with a reading that it can only find
# that way.
def replace(plant):
    new = plant.home / "new"
    new.mkdir()
    (new / "reading").write_text(reading(120))
    plant.drop.rename(plant.home / "old")
    new.rename(plant.drop)


def remove_and_restore(plant):
    plant.drop.rename(plant.home / "away")
    plant.wait_for_log("can't watch", limit=LISTING)
    (plant.home / "away/reading").write_text(reading(120))
    (plant.home / "away").rename(plant.drop)


def flood(plant):
    plant.signal_all(signal.SIGSTOP)
    files = [plant.drop / ".a", plant.drop / ".b"]
    for i in range(int(pathlib.Path("/proc/sys/fs/inotify/max_queued_events").read_text()) + 1000):
        files[i % 2].touch()
    plant.report("reading", 120)
    plant.signal_all(signal.SIGCONT)


def check_listing(cause, is_during_another):
    """Whatever calls for a listing, and whenever, steps keep their pace and the listing counts."""
    with Plant(f"{cause.__name__}-{is_during_another}") as plant:
        start_slowed(plant, 120, max_step=1)
        if is_during_another:
            plant.wait_until(lambda: plant.rate() <= 110, "the steps were put off", LISTING)
        else:
            plant.wait_for_log("watching", limit=3 * LISTING)

        cause(plant)
        deadline = time.monotonic() + 3 * LISTING
        while not plant.has_logged("reading accepted"):
            assert time.monotonic() < deadline, f"{plant.home}: the reading was never found"
            rate = plant.rate()
            has_moved_on = lambda: plant.rate() < rate or plant.has_logged("reading accepted")
            plant.wait_until(has_moved_on, "a step was put off", STEP + 2)


if not shutil.which("strace") or subprocess.run([*STRACE, "true"]).returncode != 0:
    pathlib.Path(os.environ["SKIP_FILE"]).write_text("strace can't run here\n")
else:
    with concurrent.futures.ThreadPoolExecutor(7) as pool:
        checks = [pool.submit(check_start)] + [
            pool.submit(check_listing, cause, is_during_another)
            for cause in [replace, remove_and_restore, flood]
            for is_during_another in [False, True]
        ]
    failures = [repr(check.exception()) for check in checks if check.exception()]
    assert not failures, "\n".join(failures)
