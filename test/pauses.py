#!/usr/bin/env python3
# Holds up the built program's output for longer than its timeout, as Ctrl-S does.
import os
import signal
import termios
import threading
import time

from rig import Drive, expect_ending, expect_writes, finish, run_cases, start

SPEEDS = "set accel_time = 45\nset min_speed = 1550\nwatch max_speed\nlimit min_speed <= max_speed\n"
CHANGED = " changed while the output was held up"


class PausedDrive(Drive):
    """Stops its run's terminal for 3 s after one listing, and meanwhile is changed at the keypad."""

    def __init__(self, pauses_after, **keypad):
        super().__init__()
        self.values = dict(accel_time=30, min_speed=900, max_speed=1780, fan_speed=1)
        self.pauses_after, self.keypad = pauses_after, keypad
        self.paused = threading.Event()
        self.screen, self.output = os.openpty()

    def apply(self, settings):
        return start(settings, self, "--timeout", "1s", stdout=self.output)

    def answer(self, words):
        lines = super().answer(words)
        if words == ["list"] and self.listings == self.pauses_after:
            termios.tcflow(self.output, termios.TCOOFF)
            threading.Timer(3, self.go_on).start()
            self.paused.set()
        return lines

    def go_on(self):
        self.values.update(self.keypad)
        termios.tcflow(self.output, termios.TCOON)

    def printed(self):
        shown = b""
        while not shown.endswith(b"The drive matches the file.\r\n"):
            shown += os.read(self.screen, 4096)
        return shown


def test_a_change_while_the_plan_is_held_up_stops_the_first_write():
    drive = PausedDrive(1, max_speed=1000, accel_time=20)
    expect_ending(drive.apply(SPEEDS), 1, "accel_time, max_speed" + CHANGED)
    expect_writes(drive, [])


def test_a_change_while_a_report_is_held_up_stops_the_next_write():
    for max_speed, ending in [(1000, ""), (800, ", and the drive breaks min_speed <= max_speed")]:
        drive = PausedDrive(2, max_speed=max_speed)
        expect_ending(drive.apply(SPEEDS), 1, "max_speed" + CHANGED + ending)
        expect_writes(drive, ["accel_time=45"])


def test_a_change_that_is_not_in_the_file_only_costs_a_reading():
    harmless, unpaused = PausedDrive(1, fan_speed=2), PausedDrive(None)
    for drive, listings in [(harmless, 4), (unpaused, 3)]:
        finish(drive.apply(SPEEDS), 0)
        expect_writes(drive, ["accel_time=45", "min_speed=1550"])
        assert drive.listings == listings, drive.listings
    assert harmless.printed() == unpaused.printed()


def test_a_signal_during_a_pause_does_not_skip_the_reading():
    for b, message in [(9, "b" + CHANGED), (1, "interrupted before the next change")]:
        drive = PausedDrive(1, b=b)
        drive.values = dict(a=1, b=1)
        run = drive.apply("set a = 2\nset b = 2\n")
        assert drive.paused.wait(30)
        time.sleep(2)
        run.send_signal(signal.SIGINT)
        expect_ending(run, -signal.SIGINT, message)
        expect_writes(drive, [])


run_cases(globals())
