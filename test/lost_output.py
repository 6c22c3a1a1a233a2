#!/usr/bin/env python3
# Runs the built program with output that's full, closed or stuck.
import contextlib
import os
import re
import resource
import signal
import time

from rig import NEW_MOTOR, OVERSPEED, RANGE, Drive, Hold, old_motor
from rig import ended_by, expect_ending, expect_writes, finish, run_cases, start

LOST = "the output can't be written"
FIRST_REPORT = "motor_type: was 1, now reads 3\n  rated_speed changed too: was 1490, now reads 990\n"


def wait_until(condition):
    deadline = time.monotonic() + 30
    while not condition():
        assert time.monotonic() < deadline
        time.sleep(0.01)


def fill(pipe):
    """Leaves no room in a pipe, as if its reader had stopped reading."""
    writer = os.open(f"/proc/self/fd/{pipe}", os.O_WRONLY | os.O_NONBLOCK)
    with contextlib.suppress(BlockingIOError):
        while True:
            os.write(writer, b"x")
    os.close(writer)


def stall_after(count):
    """Starts a run whose output is no longer read once it has made `count` writes."""
    _, pipe = os.pipe()

    def stall(drive):
        if len(drive.writes) == count:
            fill(pipe)

    drive = Drive(on_write=stall)
    stall(drive)
    return start(RANGE, drive, "--timeout", "3s", stdout=pipe), drive


def log_to_small_disk(room):
    """Starts a run whose output fails after `room` bytes, on a drive that needs a new plan."""

    def side_effects(drive):
        if len(drive.writes) == 1:
            drive.values.update(rated_speed=990, max_speed=1000, fan_speed=0)
        elif len(drive.writes) == 3:
            drive.values.update(fan_speed="auto")

    def limit_files():
        signal.signal(signal.SIGXFSZ, signal.SIG_IGN)
        resource.setrlimit(resource.RLIMIT_FSIZE, (room, room))

    settings = "set motor_type = 3\nset max_speed = 1780\nset accel_time = 45\n"
    drive = Drive(on_write=side_effects)
    drive.values = dict(motor_type=1, max_speed=1780, accel_time=30, rated_speed=1490, fan_speed=7)
    with open("log", "w") as log:
        return start(settings, drive, stdout=log, preexec_fn=limit_files), drive


def test_nothing_is_written_if_the_output_is_full():
    drive = Drive()
    with open("/dev/full", "w") as full:
        finish(start(RANGE, drive, stdout=full), 3, LOST)
    expect_writes(drive, [])


def test_nothing_is_written_if_the_reader_has_already_ended():
    reader, pipe = os.pipe()
    os.close(reader)
    drive = old_motor()
    expect_ending(start(NEW_MOTOR, drive, stdout=pipe), 3, LOST)
    expect_writes(drive, [])


def test_each_signal_ends_a_run_that_nobody_is_reading_whichever_line_is_held_up():
    # Each run takes three timeouts to end, so they go side by side.
    stalled = [
        (*stall_after(count), sign, count)
        for sign in [signal.SIGINT, signal.SIGTERM, signal.SIGHUP, signal.SIGTSTP]
        for count in range(3)
    ]
    for run, drive, sign, count in stalled:
        wait_until(lambda: drive.listings > count)
        run.send_signal(sign)
    for run, drive, sign, count in stalled:
        finish(run, ended_by(sign), LOST)
        expect_writes(drive, ["high=20", "low=10"][:count])


def test_a_report_goes_to_standard_error_if_the_output_is_stuck():
    _, pipe = os.pipe()
    drive = old_motor(lambda: fill(pipe))
    run = start(NEW_MOTOR, drive, "--timeout", "1s", stdout=pipe)
    wait_until(lambda: drive.listings == 2)
    run.send_signal(signal.SIGTERM)
    expect_ending(run, -signal.SIGTERM, LOST + OVERSPEED, FIRST_REPORT)
    expect_writes(drive, ["motor_type=3"])


def test_a_signal_still_ends_the_run_if_standard_error_is_stuck_too():
    _, pipe = os.pipe()
    drive = old_motor(lambda: fill(pipe))
    run = start(NEW_MOTOR, drive, "--timeout", "1s", stdout=pipe, stderr=pipe)
    wait_until(lambda: drive.listings == 2)
    run.send_signal(signal.SIGTERM)
    assert run.wait(30) == -signal.SIGTERM
    expect_writes(drive, ["motor_type=3"])


def test_a_report_goes_to_standard_error_if_the_reader_ends_with_or_without_ctrl_c():
    report = FIRST_REPORT + "  fan_speed changed too: was 7, now reads 0\n"
    for code in [-signal.SIGINT, 3]:
        reader, pipe = os.pipe()
        hold = Hold()
        drive = old_motor(hold)
        drive.values.update(fan_speed=7)
        run = start(NEW_MOTOR, drive, "--timeout", "3s", stdout=pipe)
        hold.wait()
        drive.values.update(fan_speed=0)
        os.close(reader)
        if code == -signal.SIGINT:
            hold.signal_meanwhile(run, signal.SIGINT)
        else:
            hold.release()
        expect_ending(run, code, LOST + OVERSPEED, report)
        expect_writes(drive, ["motor_type=3"])


def test_at_whichever_byte_the_output_is_lost_each_whole_report_is_in_it_or_on_standard_error():
    finish(log_to_small_disk(10_000)[0], 0)
    with open("log") as log:
        whole = log.read()
    reports = list(re.finditer(r"^\w+: was .*\n(  .*\n)*", whole, re.MULTILINE))
    assert len(reports) == 3 and "New plan:" in whole, whole
    for room in range(len(whole)):
        run, drive = log_to_small_disk(room)
        due = [found for found in reports if found.start() <= room]
        expect_ending(run, 3, LOST, "".join(found[0] for found in due if found.end() > room))
        with open("log") as log:
            assert log.read() == whole[:room] and len(drive.writes) == len(due), (room, drive.writes)
        drive.unplug()


run_cases(globals())
