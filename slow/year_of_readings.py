#!/usr/bin/env python3
"""Starts $PROGRAM on a year of old readings, one a minute. While they're looked through, a reading
that lands a second after a step has to make the next. Start it in an empty folder."""
import datetime, json, os, pathlib, subprocess, time, zlib

OPTIONS = """--readings drop --pump pump --setpoint 30 --ratio 10 --gain 0.1 --stroke-mg 10
  --min-rate 5 --max-rate 120 --safe-rate 30 --max-step 200""".split()


def reading(rate, age):
    taken = datetime.datetime.now(datetime.timezone.utc) - datetime.timedelta(seconds=age)
    body = f"time={taken.isoformat()}\noxygen_ppb={rate}\nresidual_ppm=30\nflow_m3h=60\n"
    return f"{body}crc32={zlib.crc32(body.encode()):08x}\n"


drop, command, log = map(pathlib.Path, ["drop", "pump/command.json", "log"])
drop.mkdir()
command.parent.mkdir()
old = reading(100, 86400)
for i in range(525_600):
    (drop / f"old{i}").write_text(old)

program = subprocess.Popen([os.environ["PROGRAM"], *OPTIONS], stderr=log.open("w"))
try:
    time.sleep(5)
    for rate in [40, 50, 60]:
        time.sleep(1)
        assert "old readings skipped" not in log.read_text(), "the look was over too soon to tell"
        (drop / f"new{rate}").write_text(reading(rate, 0))
        dropped = time.monotonic()
        while json.loads(command.read_text())["strokes_per_minute"] != rate:
            assert time.monotonic() - dropped < 4.5, f"the reading for {rate} missed its step"
            time.sleep(0.01)
finally:
    program.terminate()
    program.wait()
