#!/usr/bin/env python3
# Sends signals to the built program while it waits for the drive.
import signal

from rig import NEW_MOTOR, OVERSPEED, RANGE, Drive, Hold, old_motor
from rig import ended_by, expect_ending, expect_writes, finish, run_cases, start

INTERRUPTED = "interrupted before the next change"


def hang_up_during_first_write(handling):
    """Starts a run that inherits this handling of SIGHUP, and sends it one."""
    hold = Hold()
    drive = Drive(on_write=hold)
    drive.values = dict(a=1, b=1)
    settings = "set a = 2\nset b = 2\n"
    run = start(settings, drive, preexec_fn=lambda: signal.signal(signal.SIGHUP, handling))
    hold.signal_meanwhile(run, signal.SIGHUP)
    return run, drive


def test_the_change_in_hand_is_read_back_and_the_next_run_does_the_rest():
    for sign in [signal.SIGINT, signal.SIGTERM, signal.SIGTSTP]:
        hold = Hold()
        drive = Drive(on_write=hold)
        run = start(RANGE, drive)
        hold.signal_meanwhile(run, sign)
        out = finish(run, ended_by(sign), INTERRUPTED)
        assert out.endswith("high: was 2, now reads 20\n"), out
        expect_writes(drive, ["high=20"])
        finish(start(RANGE, drive), 0)
        expect_writes(drive, ["high=20", "low=10"])


def test_a_signal_while_the_motor_is_asked_about_is_in_time_to_stop_the_write():
    drive = Drive()
    drive.on_status = hold = Hold()
    run = start(RANGE, drive)
    hold.signal_meanwhile(run, signal.SIGINT)
    finish(run, -signal.SIGINT, INTERRUPTED)
    expect_writes(drive, [])


def test_a_broken_limit_is_named_after_a_signal():
    hold = Hold()
    drive = old_motor(hold)
    run = start(NEW_MOTOR, drive)
    hold.signal_meanwhile(run, signal.SIGINT)
    expect_ending(run, -signal.SIGINT, INTERRUPTED + OVERSPEED)
    expect_writes(drive, ["motor_type=3"])


def test_a_hangup_ends_the_run_between_changes():
    run, drive = hang_up_during_first_write(signal.SIG_DFL)
    expect_ending(run, -signal.SIGHUP, INTERRUPTED)
    expect_writes(drive, ["a=2"])


def test_a_hangup_is_ignored_under_nohup():
    run, drive = hang_up_during_first_write(signal.SIG_IGN)
    finish(run, 0)
    expect_writes(drive, ["a=2", "b=2"])


run_cases(globals())
