#!/usr/bin/env python3
"""Runs $PROGRAM with real files and signals. Each check carries on from where the last left off."""
import fcntl, os, shutil, signal, subprocess, time
from rig import Plant, reading


def start(plant, **changes):
    plant.start(step_every="50ms", **changes)
    plant.wait_for_log("watching")


def kill(plant):
    assert plant.stop(by=signal.SIGKILL) == -signal.SIGKILL


def check_deliveries(plant):
    """A file may be written in place, renamed in or linked in."""
    start(plant)
    plant.wait_for_rate(30)
    plant.report("plain", 31)
    plant.wait_for_rate(31)
    assert '"strokes_per_minute":31.0' in plant.command.read_text()

    hidden = plant.drop / ".new"
    plant.report(hidden.name, 32)
    hidden.rename(plant.drop / "renamed")
    plant.wait_for_rate(32)

    plant.report(hidden.name, 33)
    os.link(hidden, plant.drop / "linked")
    hidden.unlink()
    plant.wait_for_rate(33)


def check_slow_writer(plant):
    """A slow writer's file is used once it's whole, even while it's still open."""
    whole = reading(34).encode()
    with open(plant.drop / "slow", "wb", buffering=0) as file:
        file.write(whole[:70])
        time.sleep(0.3)
        assert plant.rate() == 33
        file.write(whole[70:])
        plant.wait_for_rate(34)
    time.sleep(0.2)
    assert not plant.has_logged('"slow","reason"'), plant.describe("the file was warned of")


def check_stray_files(plant):
    """Files that aren't readings are skipped."""
    whole = reading(100)
    (plant.home / "whole").write_text(whole)
    (plant.drop / "abandoned").write_text(whole[:70])
    (plant.drop / "symlink").symlink_to("../whole")
    os.mkfifo(plant.drop / "pipe")
    with open(plant.drop / "huge", "wb") as file:
        file.truncate(10 << 30)
    (plant.drop / os.fsdecode(b"odd\n\xff")).write_text("junk\n")

    for name in ["abandoned", "symlink", "pipe", "huge", "odd"]:
        plant.wait_for_log(f'"file":"{name}')
    time.sleep(0.2)
    assert plant.rate() == 34


def check_new_drop_folder(plant):
    """The folder may be removed, or moved aside."""
    shutil.rmtree(plant.drop)
    plant.drop.mkdir()
    plant.report("after-removal", 35)
    plant.wait_for_rate(35)

    plant.drop.rename(plant.home / "archive")
    plant.drop.mkdir()
    plant.report("after-move", 36)
    plant.wait_for_rate(36)


def check_new_pump_folder(plant):
    """The pump's folder may be replaced, even by one that has the old lock file."""
    old = plant.pump.rename(plant.home / "old-pump")
    plant.pump.mkdir()
    for name in [".lock", "command.json"]:
        (old / name).rename(plant.pump / name)
    plant.report("after-replacement", 37)
    plant.wait_for_rate(37)
    assert subprocess.run(["flock", "-n", plant.pump, "true"]).returncode == 1, "it isn't locked"


def check_kill(plant):
    """After a kill, it carries on from the same rate, and goes safe without readings."""
    kill(plant)
    start(plant, stale_after="1s")
    assert plant.has_logged('"msg":"started","rate":"37.0"')
    plant.wait_for_rate(30)
    assert not plant.has_logged("rate computed"), plant.describe("a reading was used again")


def check_lease(plant):
    """A file that its writer has leased, as Samba does, holds up neither readings nor steps."""
    plant.report("before-lease", 37)
    plant.wait_for_rate(37)

    # The file is never closed, so the later checks start with it in the folder.
    signal.signal(signal.SIGIO, signal.SIG_IGN)
    file = os.open(plant.home / "leased", os.O_WRONLY | os.O_CREAT)
    fcntl.fcntl(file, fcntl.F_SETLEASE, fcntl.F_WRLCK)
    (plant.home / "leased").rename(plant.drop / "leased")

    plant.wait_for_log('"file":"leased"')
    plant.wait_for_rate(30)
    plant.report("after-lease", 38)
    plant.wait_for_rate(38)
    assert plant.stop() == 0


def check_trim(plant):
    """A trim is learned, kept through a kill, and dosed."""
    # With such a gap, a millisecond is enough to reach the limit.
    options = {"setpoint": 1000000, "gain": 0, "trim_limit": 0.01}
    start(plant, **options, trim_gain=10)
    plant.report("far-below-setpoint", 36)
    plant.wait_for_log('"msg":"trim is at its limit","trim":"0.010000000"')
    is_saved = lambda: '"trim_mg_l":0.010000000' in plant.command.read_text()
    plant.wait_until(is_saved, "the trim was never saved")

    kill(plant)
    start(plant, **options)
    plant.report("trimmed", 34)
    plant.wait_for_rate(35)
    assert plant.stop() == 0


def check_ceiling(plant):
    """The largest oxygen is cut to the ceiling on the dose."""
    start(plant, setpoint=1000000, gain=0, max_dose=0.4)
    plant.report("air-leak", 1000000)
    plant.wait_for_log('"level":"warn","msg":"dose is limited","dose":"10000.000000000"')
    assert plant.has_logged('"wanted":"40.0"')
    plant.wait_for_rate(40)
    assert plant.stop() == 0


def check_short_runs(plant):
    """Runs that are each shorter than a step still reach the safe rate."""
    plant.leave_command(50)
    (plant.home / "empty").mkdir()

    def is_safe_after_short_run():
        plant.start(readings="empty", step_every="1s")
        time.sleep(0.3)
        kill(plant)
        return plant.rate() == 30

    plant.wait_until(is_safe_after_short_run, "the rate never reached 30", limit=60)


with Plant(patience=10) as plant:
    check_deliveries(plant)
    check_slow_writer(plant)
    check_stray_files(plant)
    check_new_drop_folder(plant)
    check_new_pump_folder(plant)
    check_kill(plant)
    check_lease(plant)
    check_trim(plant)
    check_ceiling(plant)
    check_short_runs(plant)
