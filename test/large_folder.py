#!/usr/bin/env python3
"""Starts $PROGRAM on a folder of old readings, and then drops more at once than Linux will queue
events for. Either way it has to find the newest. FILES=525600 is a year of one a minute."""
import datetime, os, signal
from rig import Plant, date, reading

FILES = int(os.environ.get("FILES", 20000))


def drop_many(plant, count, age, rate):
    """Writes readings a microsecond apart, from `age` seconds ago. The last calls for `rate`."""
    first = date(age)
    for i in range(count):
        taken = first + datetime.timedelta(microseconds=i)
        (plant.drop / f"{rate}-{i}").write_text(reading(rate if i == count - 1 else 30, taken))


with Plant(patience=60) as plant:
    drop_many(plant, FILES, age=86400, rate=100)
    drop_many(plant, 1, age=1, rate=33)
    plant.start(step_every="50ms")
    plant.wait_for_rate(33)
    plant.wait_for_log(f'"count":"{FILES}"')

    plant.signal_all(signal.SIGSTOP)
    drop_many(plant, 20000, age=0, rate=36)
    plant.signal_all(signal.SIGCONT)
    plant.wait_for_rate(36)
