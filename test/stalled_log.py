#!/usr/bin/env python3
"""Runs $PROGRAM with a log that nobody reads. Bad files fill that log, and the rate still has to
go to the safe rate. A supervisor gives a program a pipe or, as journald does, a socket."""
import datetime, json, os, pathlib, socket, subprocess, time, zlib

OPTIONS = """--readings drop --pump pump --setpoint 30 --ratio 10 --stroke-mg 10 --min-rate 5
  --max-rate 120 --safe-rate 30 --max-step 10 --step-every 50ms --stale-after 3s""".split()

# Their lines come to about 2 MB, which is more than the program keeps.
BAD_FILES = 6000


def wait_for_rate(home, rate):
    command = home / "pump/command.json"
    for _ in range(600):
        if command.exists() and json.loads(command.read_text())["strokes_per_minute"] == rate:
            return
        time.sleep(0.05)
    raise SystemExit(f"{home}: the rate never reached {rate}")


def report(home, rate):
    now = datetime.datetime.now(datetime.timezone.utc).isoformat()
    body = f"time={now}\noxygen_ppb={rate}\nresidual_ppm=30\nflow_m3h=60\n"
    (home / "drop/good").write_text(f"{body}crc32={zlib.crc32(body.encode()):08x}\n")
    wait_for_rate(home, rate)


def start(home, program_end, bad_files):
    for folder in ["drop", "pump"]:
        (home / folder).mkdir(parents=True)
    for i in range(bad_files):
        (home / f"drop/{i:0200}").touch()

    # The timeout keeps a read of the log from waiting forever.
    command = ["timeout", "-s", "KILL", "100", os.environ["PROGRAM"], *OPTIONS]
    program = subprocess.Popen(command, cwd=home, stderr=program_end)
    os.close(program_end)
    return program


def check_steps(home, log_end, program_end):
    program = start(home, program_end, BAD_FILES)
    try:
        wait_for_rate(home, 30)
        report(home, 38)
        wait_for_rate(home, 30)

        # A reader that comes back gets whole lines, and is told of the rest.
        with open(log_end) as log:
            skipped = 0
            while not (message := json.loads(log.readline())["msg"]).endswith("lines were lost"):
                skipped += message == "reading skipped"
            assert 2000 < skipped < BAD_FILES < skipped + int(message.split()[0]), (skipped, message)

            report(home, 36)
            assert "rate computed" in (json.loads(line)["msg"] for line in log)

        # Nor does it matter if the reader has gone for good.
        report(home, 34)
        wait_for_rate(home, 30)
    finally:
        program.terminate()
        program.wait()


def check_stop(home, reader_returns):
    """At a signal, it waits a little for the reader, but not forever."""
    log_end, program_end = os.pipe()
    program = start(home, program_end, 700)  # Their lines fill a pipe three times over.
    try:
        wait_for_rate(home, 30)
        report(home, 38)
    finally:
        program.terminate()

    with open(log_end) as log:
        if reader_returns:
            assert json.loads(log.readlines()[-1])["msg"] == "stopped"
        assert program.wait() == 0


check_steps(pathlib.Path("pipe"), *os.pipe())
check_steps(pathlib.Path("socket"), *(end.detach() for end in socket.socketpair()))
check_stop(pathlib.Path("late"), reader_returns=True)
check_stop(pathlib.Path("never"), reader_returns=False)
