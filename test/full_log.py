#!/usr/bin/env python3
"""Runs $PROGRAM with a log that can't be written for a while, as on a disk that's full."""
import json, os, pathlib, resource, signal, subprocess, time

OPTIONS = """--readings drop --pump pump --setpoint 30 --stroke-mg 10 --min-rate 5 --max-rate 120
  --safe-rate 30 --max-step 10 --step-every 50ms""".split()

# The limit applies to every file, so the log starts out larger than those in the pump's folder.
PADDING = " " * 200


def limit_file_size(size, process_id=0):
    resource.prlimit(process_id, resource.RLIMIT_FSIZE, (size, resource.RLIM_INFINITY))


def check_log(room):
    """The log fills up after `room` bytes, and gets more room once the pump has taken its steps."""
    home = pathlib.Path(str(room))
    for folder in ["drop", "pump"]:
        (home / folder).mkdir(parents=True)
    command = home / "pump/command.json"
    command.write_text('{"strokes_per_minute":50}')

    def prepare():
        signal.signal(signal.SIGXFSZ, signal.SIG_IGN)
        limit_file_size(len(PADDING) + room)

    (home / "log").write_text(PADDING)
    with open(home / "log", "a") as log:
        arguments = [os.environ["PROGRAM"], *OPTIONS]
        program = subprocess.Popen(arguments, cwd=home, stderr=log, preexec_fn=prepare)
    try:
        deadline = time.monotonic() + 30
        while json.loads(command.read_text())["strokes_per_minute"] != 30:
            assert time.monotonic() < deadline, "the rate never reached 30"
            time.sleep(0.02)
        limit_file_size(resource.RLIM_INFINITY, program.pid)
    finally:
        program.terminate()
        assert program.wait() == 0

    # The line that was cut off is written again, in full.
    text = (home / "log").read_text().removeprefix(PADDING)
    start = text.rfind("\n", 0, room) + 1
    assert text[room:].startswith("\n" + text[start:room]), (room, text)

    messages = [json.loads(line)["msg"] for line in (text[:start] + text[room + 1 :]).splitlines()]
    assert messages == [
        "started",
        "watching for readings",
        "readings are stale",
        "moving to the safe rate",
        "step capped",
        "moving to the safe rate",
        "stopped",
    ], (room, messages)


# The disk may fill at any point in a line. The steps' lines come to about 550 bytes.
for room in range(30, 520, 17):
    check_log(room)
