#!/usr/bin/env python3
"""Runs $PROGRAM with a log that can't be written for a while, as on a disk that's full."""
import json, resource, signal
from rig import Plant

# The limit applies to every file, so the log starts out larger than those in the pump's folder.
PADDING = " " * 200


def limit_file_size(size, process_id=0):
    resource.prlimit(process_id, resource.RLIMIT_FSIZE, (size, resource.RLIM_INFINITY))


def check_log(room):
    """The log fills up after `room` bytes, and gets more room once the pump has taken its steps."""

    def prepare():
        signal.signal(signal.SIGXFSZ, signal.SIG_IGN)
        limit_file_size(len(PADDING) + room)

    with Plant(str(room)) as plant:
        plant.leave_command(50)
        plant.log.write_text(PADDING)
        with open(plant.log, "a") as log:
            plant.start(stderr=log, prepare=prepare, step_every="50ms")
        plant.wait_for_rate(30)

        # A development build logs a notice of its own if a signal comes between a step's two saves.
        last_step = plant.pump / ".last-step.json"
        is_saved = lambda: json.loads(last_step.read_text())["command"]["strokes_per_minute"] == 30
        plant.wait_until(is_saved, "the last step's time was never saved")

        limit_file_size(resource.RLIM_INFINITY, plant.program.pid)
        assert plant.stop() == 0

    # The line that was cut off is written again, in full.
    text = plant.log.read_text().removeprefix(PADDING)
    start = text.rfind("\n", 0, room) + 1
    assert text[room:].startswith("\n" + text[start:room]), (room, text)

    messages = [json.loads(line)["msg"] for line in (text[:start] + text[room + 1 :]).splitlines()]
    assert messages == [
        "started",
        "watching for readings",
        "readings are stale",
        "moving to the safe rate",
        "step capped",
        "moving to the safe rate",
        "stopped",
    ], (room, messages)


# The disk may fill at any point in a line. The steps' lines come to about 550 bytes.
for room in range(30, 520, 17):
    check_log(room)
