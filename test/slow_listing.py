#!/usr/bin/env python3
"""Runs $PROGRAM on a drop folder that takes $LISTING_SECONDS to list, with 16 steps in that time.
strace slows the listings down, since a simulated disk can't hold up just those."""
import concurrent.futures, datetime, json, os, pathlib, shutil, signal, subprocess, time, zlib

LISTING = float(os.environ.get("LISTING_SECONDS", 8))
STEP = LISTING / 16

OPTIONS = f"""--readings drop --pump pump --setpoint 30 --ratio 10 --stroke-mg 10 --min-rate 5
  --max-rate 120 --safe-rate 30 --step-every {round(STEP * 1000)}ms""".split()

# A small folder is listed in two calls.
STRACE = f"""strace -f --seccomp-bpf -o /dev/null -e trace=getdents64
  -e inject=getdents64:delay_enter={round(LISTING / 2 * 1e6)}""".split()


def date(age=0):
    now = datetime.datetime.now(datetime.timezone.utc)
    return (now - datetime.timedelta(seconds=age)).isoformat()


def report(file, rate):
    body = f"time={date()}\noxygen_ppb={rate}\nresidual_ppm=30\nflow_m3h=60\n"
    file.write_text(f"{body}crc32={zlib.crc32(body.encode()):08x}\n")


class Plant:
    """Runs the program on a pump at `rate`, whose readings stopped an hour ago."""

    def __init__(self, name, rate, max_step=10):
        self.home, self.max_step = pathlib.Path(name), max_step
        self.drop, self.command = self.home / "drop", self.home / "pump/command.json"
        for folder in [self.drop, self.command.parent]:
            folder.mkdir(parents=True)
        times = {"latest_reading": date(3600), "received_at": date(3600)}
        self.command.write_text(json.dumps({"strokes_per_minute": rate, **times}))

    def __enter__(self):
        with open(self.home / "log", "w") as log:
            slowed = [*STRACE, "-P", self.drop.resolve(), os.environ["PROGRAM"]]
            arguments = [*slowed, *OPTIONS, "--max-step", str(self.max_step)]
            self.group = subprocess.Popen(arguments, cwd=self.home, stderr=log, process_group=0)
        self.began = time.monotonic()
        return self

    def __exit__(self, *_):
        os.killpg(self.group.pid, signal.SIGKILL)
        self.group.wait()

    def rate(self):
        return json.loads(self.command.read_text())["strokes_per_minute"]

    def has_logged(self, text):
        return text in (self.home / "log").read_text()

    def age(self):
        return time.monotonic() - self.began

    def wait_until(self, test, limit, complaint):
        deadline = time.monotonic() + limit
        while not test():
            assert time.monotonic() < deadline, f"{self.home}: {complaint}, at {self.rate()}"
            time.sleep(0.02)


def check_start():
    with Plant("start", 100) as plant:
        # That's seven steps, and at least two seconds to spare for a busy machine.
        limit = 7 * STEP + max(2 * STEP, 2)
        plant.wait_until(lambda: plant.rate() == 30, limit, "the safe rate was put off")

        while plant.rate() == 30:
            assert plant.age() < 40 * STEP, "no reading was used"
            report(plant.drop / date(), 110)
            time.sleep(2 * STEP)


# Each of these gives the program a reason to list the folder, with a reading that it can only find
# that way.
def replace(plant):
    new = plant.home / "new"
    new.mkdir()
    report(new / "reading", 120)
    plant.drop.rename(plant.home / "old")
    new.rename(plant.drop)


def remove_and_restore(plant):
    plant.drop.rename(plant.home / "away")
    plant.wait_until(lambda: plant.has_logged("can't watch"), LISTING, "the loss wasn't logged")
    report(plant.home / "away/reading", 120)
    (plant.home / "away").rename(plant.drop)


def flood(plant):
    os.killpg(plant.group.pid, signal.SIGSTOP)
    files = [plant.drop / ".a", plant.drop / ".b"]
    for i in range(int(pathlib.Path("/proc/sys/fs/inotify/max_queued_events").read_text()) + 1000):
        files[i % 2].touch()
    report(plant.drop / "reading", 120)
    os.killpg(plant.group.pid, signal.SIGCONT)


def check_listing(cause, is_during_another):
    """Whatever calls for a listing, and whenever, steps keep their pace and the listing counts."""
    with Plant(f"{cause.__name__}-{is_during_another}", 120, max_step=1) as plant:
        if is_during_another:
            plant.wait_until(lambda: plant.rate() <= 110, LISTING, "the steps were put off")
        else:
            plant.wait_until(lambda: plant.has_logged("watching"), 3 * LISTING, "it never watched")

        cause(plant)
        deadline = plant.age() + 3 * LISTING
        while not plant.has_logged("reading accepted"):
            assert plant.age() < deadline, f"{plant.home}: the reading was never found"
            rate = plant.rate()
            has_moved_on = lambda: plant.rate() < rate or plant.has_logged("reading accepted")
            plant.wait_until(has_moved_on, STEP + 2, "a step was put off")


if not shutil.which("strace") or subprocess.run([*STRACE, "true"]).returncode != 0:
    pathlib.Path(os.environ["SKIP_FILE"]).write_text("strace can't run here\n")
else:
    with concurrent.futures.ThreadPoolExecutor(7) as pool:
        checks = [pool.submit(check_start)] + [
            pool.submit(check_listing, cause, is_during_another)
            for cause in [replace, remove_and_restore, flood]
            for is_during_another in [False, True]
        ]
    failures = [repr(check.exception()) for check in checks if check.exception()]
    assert not failures, "\n".join(failures)
