"""What the scripts here and in slow/ share. Each runs the built program, $PROGRAM, and starts in an
empty folder."""
import contextlib, datetime, json, os, pathlib, signal, subprocess, time, zlib

# With these, a reading calls for one stroke a minute for each ppb of oxygen.
OPTIONS = {
    "readings": "drop",
    "pump": "pump",
    "setpoint": 30,
    "ratio": 10,
    "stroke_mg": 10,
    "min_rate": 5,
    "max_rate": 120,
    "safe_rate": 30,
    "max_step": 10,
}


def date(age=0):
    """Returns the time `age` seconds ago."""
    return datetime.datetime.now(datetime.timezone.utc) - datetime.timedelta(seconds=age)


def reading(oxygen, taken=None):
    """Returns a reading's file, dated now by default. zlib is the reference for its checksum."""
    stamp = (taken or date()).isoformat()
    body = f"time={stamp}\noxygen_ppb={oxygen}\nresidual_ppm=30\nflow_m3h=60\n"
    return f"{body}crc32={zlib.crc32(body.encode()):08x}\n"


class Plant:
    """A drop folder, a pump's folder and a log, all in `home`. Each wait lasts at most `patience`
    seconds. Use it in a `with`, which kills whatever is still running at the end."""

    def __init__(self, home=".", patience=30):
        self.home, self.patience, self.program = pathlib.Path(home), patience, None
        self.drop, self.pump, self.log = self.home / "drop", self.home / "pump", self.home / "log"
        self.command = self.pump / "command.json"
        self.drop.mkdir(parents=True)
        self.pump.mkdir()

    def __enter__(self):
        return self

    def __exit__(self, *_):
        if self.program:
            with contextlib.suppress(ProcessLookupError):
                self.signal_all(signal.SIGKILL)
            self.program.wait()

    def start(self, under=(), stderr=None, prepare=None, **changes):
        """Starts the program with OPTIONS, and any `changes` to them. `under` is a command to run
        it with, `stderr` takes the place of a new log, and `prepare` runs first in its process."""
        arguments = [*under, os.environ["PROGRAM"]]
        for name, value in (OPTIONS | changes).items():
            arguments += ["--" + name.replace("_", "-"), str(value)]
        with open(self.log, "w") if stderr is None else contextlib.nullcontext(stderr) as log:
            self.program = subprocess.Popen(
                arguments, cwd=self.home, stderr=log, preexec_fn=prepare, process_group=0
            )

    def stop(self, by=signal.SIGTERM):
        """Returns the exit code, which is minus the signal if that killed it."""
        self.program.send_signal(by)
        return self.program.wait()

    def signal_all(self, number):
        """Signals the program, and whatever it runs under."""
        os.killpg(self.program.pid, number)

    def leave_command(self, rate, **fields):
        self.command.write_text(json.dumps({"strokes_per_minute": rate, **fields}))

    def report(self, name, oxygen):
        (self.drop / name).write_text(reading(oxygen))

    def rate(self):
        return json.loads(self.command.read_text())["strokes_per_minute"]

    def has_logged(self, text):
        return text.encode() in self.log.read_bytes()

    def wait_until(self, test, complaint, limit=None):
        deadline = time.monotonic() + (limit or self.patience)
        while not test():
            assert time.monotonic() < deadline, self.describe(complaint)
            time.sleep(0.01)

    def wait_for_rate(self, rate, limit=None):
        has_reached = lambda: self.command.exists() and self.rate() == rate
        self.wait_until(has_reached, f"the rate never reached {rate}", limit)

    def wait_for_log(self, text, limit=None):
        self.wait_until(lambda: self.has_logged(text), f"the log never had {text}", limit)

    def describe(self, complaint):
        """Returns the complaint, followed by the command and the end of the log."""
        lines = [f"{self.home}: {complaint}"]
        for file in filter(pathlib.Path.exists, [self.command, self.log]):
            lines += file.read_text(errors="replace").splitlines()[-10:]
        return "\n".join(lines)
