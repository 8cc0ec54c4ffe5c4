#!/usr/bin/env python3
"""Runs $PROGRAM with its log in the drop folder. Once the readings stop, so must the log."""
import datetime, json, os, pathlib, resource, signal, subprocess, time, zlib

PROGRAM = """"$PROGRAM" --readings drop --pump pump --setpoint 30 --ratio 10 --gain 0.1 \\
  --stroke-mg 10 --min-rate 5 --max-rate 120 --safe-rate 30 --max-step 10 --step-every 100ms"""

ADD_EACH_LINE = """while read -r line; do printf '%s\\n' "$line" >> drop/log; done"""


def limit_file_size():
    resource.setrlimit(resource.RLIMIT_FSIZE, (50 << 20, 50 << 20))


def check(name, command):
    home = pathlib.Path(name)
    for folder in ["drop", "pump"]:
        (home / folder).mkdir(parents=True)
    log = home / "drop/log"

    group = subprocess.Popen(
        command, shell=True, cwd=home, process_group=0, preexec_fn=limit_file_size
    )
    try:
        for i in range(20):
            now = datetime.datetime.now(datetime.timezone.utc).isoformat()
            body = f"time={now}\noxygen_ppb=40\nresidual_ppm=30\nflow_m3h=60\n"
            (home / f"drop/{i}").write_text(f"{body}crc32={zlib.crc32(body.encode()):08x}\n")
            time.sleep(0.1)

        time.sleep(1)
        size = log.stat().st_size
        time.sleep(1)
        assert log.stat().st_size == size, f"{name}: the log grew from {size} bytes"
        assert log.read_text().count("too large") == 1, name
        assert json.loads((home / "pump/command.json").read_text())["strokes_per_minute"] == 40
        assert group.poll() is None, f"{name}: the program stopped"
    finally:
        os.killpg(group.pid, signal.SIGKILL)
        group.wait()


check("appended", f"{PROGRAM} 2>> drop/log")
check("piped", f"{PROGRAM} 2>&1 | {ADD_EACH_LINE}")

# Some kernels report writes to a named pipe, and all report its close.
check(
    "named pipe",
    f"mkfifo drop/pipe; cat <> drop/pipe >> drop/log & "
    f"{PROGRAM} 2>&1 | {ADD_EACH_LINE.replace('drop/log', 'drop/pipe')}",
)
