#!/usr/bin/env python3
"""Runs $PROGRAM with a log that nobody reads. Bad files fill that log, and the rate still has to
go to the safe rate. A supervisor gives a program a pipe or, as journald does, a socket."""
import json, os, socket
from rig import Plant

# Their lines come to about 2 MB, which is more than the program keeps.
BAD_FILES = 6000


def start_amid_bad_files(plant, program_end, count):
    for i in range(count):
        (plant.drop / f"{i:0200}").touch()

    # The timeout keeps a read of the log from waiting forever.
    timeout = ["timeout", "-s", "KILL", "100"]
    plant.start(under=timeout, stderr=program_end, step_every="50ms", stale_after="3s")
    os.close(program_end)
    plant.wait_for_rate(30)


def move_rate_to(plant, rate):
    plant.report("good", rate)
    plant.wait_for_rate(rate)


def check_steps(name, log_end, program_end):
    with Plant(name) as plant:
        start_amid_bad_files(plant, program_end, BAD_FILES)
        move_rate_to(plant, 38)
        plant.wait_for_rate(30)

        # A reader that comes back gets whole lines, and is told of the rest.
        with open(log_end) as log:
            skipped = 0
            while not (message := json.loads(log.readline())["msg"]).endswith("lines were lost"):
                skipped += message == "reading skipped"
            lost = int(message.split()[0])
            assert 2000 < skipped < BAD_FILES < skipped + lost, (skipped, lost)

            move_rate_to(plant, 36)
            assert "rate computed" in (json.loads(line)["msg"] for line in log)

        # Nor does it matter if the reader has gone for good.
        move_rate_to(plant, 34)
        plant.wait_for_rate(30)
        plant.stop()


def check_stop(name, reader_returns):
    """At a signal, it waits a little for the reader, but not forever."""
    log_end, program_end = os.pipe()
    with Plant(name) as plant, open(log_end) as log:
        start_amid_bad_files(plant, program_end, 700)  # Their lines fill a pipe three times over.
        move_rate_to(plant, 38)
        plant.program.terminate()
        if reader_returns:
            assert json.loads(log.readlines()[-1])["msg"] == "stopped"
        assert plant.program.wait() == 0


check_steps("pipe", *os.pipe())
check_steps("socket", *(end.detach() for end in socket.socketpair()))
check_stop("late", reader_returns=True)
check_stop("never", reader_returns=False)
