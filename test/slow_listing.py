#!/usr/bin/env python3
"""Runs $PROGRAM on a drop folder that takes $LISTING_SECONDS to list, with 16 steps in that time.
strace slows the listings down, since a simulated disk can't hold up just those."""
import datetime, json, os, pathlib, shutil, signal, subprocess, time, zlib

LISTING = float(os.environ.get("LISTING_SECONDS", 8))
STEP = LISTING / 16

OPTIONS = f"""--readings drop --pump pump --setpoint 30 --ratio 10 --stroke-mg 10 --min-rate 5
  --max-rate 120 --safe-rate 30 --max-step 10 --step-every {round(STEP * 1000)}ms""".split()

# A small folder is listed in two calls.
STRACE = f"""strace -f --seccomp-bpf -o /dev/null -e trace=getdents64
  -e inject=getdents64:delay_enter={round(LISTING / 2 * 1e6)}""".split()


def date(age=0):
    now = datetime.datetime.now(datetime.timezone.utc)
    return (now - datetime.timedelta(seconds=age)).isoformat()


def report(file, rate):
    body = f"time={date()}\noxygen_ppb={rate}\nresidual_ppm=30\nflow_m3h=60\n"
    file.write_text(f"{body}crc32={zlib.crc32(body.encode()):08x}\n")


class Plant:
    """Runs the program on a pump at `rate`, whose readings stopped an hour ago."""

    def __init__(self, name, rate):
        self.home = pathlib.Path(name)
        self.drop, self.command = self.home / "drop", self.home / "pump/command.json"
        for folder in [self.drop, self.command.parent]:
            folder.mkdir(parents=True)
        times = {"latest_reading": date(3600), "received_at": date(3600)}
        self.command.write_text(json.dumps({"strokes_per_minute": rate, **times}))

    def __enter__(self):
        with open(self.home / "log", "w") as log:
            arguments = [*STRACE, os.environ["PROGRAM"], *OPTIONS]
            self.group = subprocess.Popen(arguments, cwd=self.home, stderr=log, process_group=0)
        self.began = time.monotonic()
        return self

    def __exit__(self, *_):
        os.killpg(self.group.pid, signal.SIGKILL)
        self.group.wait()

    def rate(self):
        return json.loads(self.command.read_text())["strokes_per_minute"]

    def age(self):
        return time.monotonic() - self.began

    def wait_until(self, test, limit, complaint):
        deadline = time.monotonic() + limit
        while not test():
            assert time.monotonic() < deadline, f"{self.home}: {complaint}, at {self.rate()}"
            time.sleep(0.02)


def check_start():
    with Plant("start", 100) as plant:
        # That's seven steps, and at least two seconds to spare for a busy machine.
        limit = 7 * STEP + max(2 * STEP, 2)
        plant.wait_until(lambda: plant.rate() == 30, limit, "the safe rate was put off")

        while plant.rate() == 30:
            assert plant.age() < 40 * STEP, "no reading was used"
            report(plant.drop / date(), 110)
            time.sleep(2 * STEP)


if not shutil.which("strace") or subprocess.run([*STRACE, "true"]).returncode != 0:
    pathlib.Path(os.environ["SKIP_FILE"]).write_text("strace can't run here\n")
else:
    check_start()
