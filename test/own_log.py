#!/usr/bin/env python3
"""Runs $PROGRAM with its log in the drop folder. Once the readings stop, so must the log."""
import resource, time
from rig import Plant

ADD_EACH_LINE = """while read -r line; do printf '%s\\n' "$line" >> drop/log; done"""


def limit_file_size():
    resource.setrlimit(resource.RLIMIT_FSIZE, (50 << 20, 50 << 20))


def check(name, shell_line):
    """In `shell_line`, "$@" is the program and its options."""
    with Plant(name) as plant:
        shell = ["sh", "-c", shell_line, "sh"]
        plant.start(under=shell, prepare=limit_file_size, gain=0.1, step_every="100ms")
        for i in range(20):
            plant.report(str(i), 40)
            time.sleep(0.1)

        log = plant.drop / "log"
        time.sleep(1)
        size = log.stat().st_size
        time.sleep(1)
        assert log.stat().st_size == size, f"{name}: the log grew from {size} bytes"
        assert log.read_text().count("too large") == 1, name
        assert plant.rate() == 40
        assert plant.program.poll() is None, f"{name}: the program stopped"


check("appended", '"$@" 2>> drop/log')
check("piped", f'"$@" 2>&1 | {ADD_EACH_LINE}')

# Some kernels report writes to a named pipe, and all report its close.
check(
    "named pipe",
    "mkfifo drop/pipe; cat <> drop/pipe >> drop/log & "
    f'"$@" 2>&1 | {ADD_EACH_LINE.replace("drop/log", "drop/pipe")}',
)
