#!/usr/bin/env python3
"""Starts $PROGRAM on a year of old readings, one a minute. While they're looked through, a reading
that lands a second after a step has to make the next. Start it in an empty folder."""
import pathlib, sys, time

sys.path.append(str(pathlib.Path(__file__).resolve().parents[1] / "test"))
from rig import Plant, date, reading

with Plant() as plant:
    old = reading(100, date(age=86400))
    for i in range(525_600):
        (plant.drop / f"old{i}").write_text(old)

    plant.start(gain=0.1, max_step=200)
    time.sleep(5)
    for rate in [40, 50, 60]:
        time.sleep(1)
        assert not plant.has_logged("old readings skipped"), "the look was over too soon to tell"
        plant.report(f"new{rate}", rate)
        plant.wait_for_rate(rate, limit=4.5)
