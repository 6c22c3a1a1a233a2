#!/usr/bin/env python3
# Runs the built program on a console that's shared, noisy or dead, and on drives that surprise it.
import signal
import time

from rig import NEW_MOTOR, OVERSPEED, RANGE, Drive, Hold, old_motor
from rig import expect_ending, expect_writes, finish, run_cases, start

SILENT = "the drive didn't answer in time"


def test_a_half_typed_command_is_not_run_and_a_second_run_writes_nothing():
    drive = Drive(line=b"set low 99")
    finish(start(RANGE, drive), 0)
    finish(start(RANGE, drive), 0)
    expect_writes(drive, ["high=20", "low=10"])


def test_a_second_run_is_kept_out_while_the_first_has_the_console():
    hold = Hold()
    drive = Drive(on_write=hold)
    first = start(RANGE, drive)
    hold.wait()
    finish(start(RANGE, drive), 3, "another program is using it")
    hold.release()
    finish(first, 0)
    expect_writes(drive, ["high=20", "low=10"])


def test_the_answer_to_a_killed_run_does_not_confuse_the_next():
    hold = Hold()
    drive = Drive(on_write=hold)
    killed = start(RANGE, drive)
    hold.wait()
    killed.kill()
    finish(killed, -signal.SIGKILL)
    run = start(RANGE, drive)
    time.sleep(0.5)
    hold.release()
    finish(run, 0)
    expect_writes(drive, ["high=20", "low=10"])


def test_a_drive_that_hangs():
    run = start(RANGE, Drive(on_write=Hold()), "--timeout", "3s")
    finish(run, 3, "high may have been written, but " + SILENT)


def test_a_drive_that_is_unplugged():
    drive = Drive(on_write=lambda drive: setattr(drive, "is_unplugged", True))
    finish(start(RANGE, drive), 3, "high may have been written, but the console was closed")


def test_a_command_whose_echo_is_wrong_is_never_entered():
    drive = Drive(echo=lambda line: b"9" if line == b"set high 2" else line[-1:])
    finish(start(RANGE, drive), 3, "`set high 20` was echoed as `set high 9")
    expect_writes(drive, [])


def test_a_command_is_not_left_typed_if_its_enter_is_lost_or_heard_as_a_digit():
    for command, line, heard, message in [
        ("apply", b"set high 20", b"5", "high may have been written, but " + SILENT),
        ("apply", b"set high 20", b"", "high may have been written, but " + SILENT),
        ("plan", b"list", b"", SILENT),
    ]:
        drive = Drive()
        drive.mishear(line, b"\r", heard)
        expect_ending(start(RANGE, drive, "--timeout", "1s", command=command), 3, message)
        assert drive.left_typed() == b"", drive.line
        expect_writes(drive, [])


def test_a_motor_that_starts_partway_or_is_running_holds_back_what_needs_a_stop():
    settings = "set low = 10, needs stop\nset high = 20\nlimit low <= high\n"
    drive = Drive(on_write=lambda drive: setattr(drive, "motor", "running"))
    for _ in range(2):
        finish(start(settings, drive), 1, "the motor has to be stopped to change low")
        expect_writes(drive, ["high=20"])
    drive.motor = "stopped"
    finish(start(settings, drive), 0)
    expect_writes(drive, ["high=20", "low=10"])


def test_a_broken_limit_is_named_if_the_next_write_is_refused():
    drive = old_motor()
    drive.locked = "accel_time"
    expect_ending(start(NEW_MOTOR, drive), 1, "the drive refused accel_time: locked" + OVERSPEED)


def test_a_broken_limit_is_named_if_the_next_write_is_garbled():
    message = (
        "accel_time may have been written, but the console is garbled: "
        "`set accel_time 45` was echoed as `set axcel_time 45`"
    )
    for rated_speed, ending in [(990, OVERSPEED), (1490, "")]:
        drive = old_motor(lambda: drive.values.update(rated_speed=rated_speed))
        drive.mishear(b"set a", b"c", b"x")
        drive.echo = lambda line: (  # The second write's echo comes in one piece.
            line[-1:] if not line.startswith(b"set a") else line[4:] if line.endswith(b"45") else b""
        )
        expect_ending(start(NEW_MOTOR, drive, "--timeout", "1s"), 3, message + ending)
        expect_writes(drive, ["motor_type=3"])


def test_a_broken_limit_is_named_if_the_drive_stops_hearing():
    message = "accel_time may have been written, but " + SILENT + OVERSPEED

    # It stops as the second write is typed, at its Enter, or at the listing after it.
    for writes, line in [(1, b"set acc"), (1, b"set accel_time 45"), (2, b"list")]:
        drive = old_motor()
        drive.hear = lambda typed, key: b"" if (len(drive.writes), typed) == (writes, line) else key
        expect_ending(start(NEW_MOTOR, drive, "--timeout", "1s"), 3, message)
        assert len(drive.writes) == writes, drive.writes


def test_a_listing_that_shows_a_word_for_a_setting_is_still_the_read_back():
    report = "reads 3\n  rated_speed changed too: was 1490, now reads "
    for name, ending, side_effects in [
        ("accel_time", OVERSPEED, "990\n  accel_time changed too: was 30, now reads nothing\n"),
        ("rated_speed", "", "nothing\n"),
    ]:
        drive = old_motor(lambda: drive.values.update({name: "auto"}))
        message = f"the drive shows no number for {name}{ending}"
        out = expect_ending(start(NEW_MOTOR, drive), 1, message)
        assert out.endswith(report + side_effects), out
        expect_writes(drive, ["motor_type=3"])


def test_a_reading_may_spell_its_number_in_other_ways():
    for listed in ["45.000", "45.0000000", "+45", "4.5e1"]:
        drive = Drive()
        drive.values = dict(a=listed)
        assert finish(start("set a = 45\n", drive), 0) == "The drive matches the file.\n"
        expect_writes(drive, [])


def test_a_reading_with_a_seventh_decimal_or_a_unit_is_no_number():
    for listed in ["45.0000001", "45 s"]:
        drive = Drive()
        drive.values = dict(a=listed)
        expect_ending(start("set a = 45\n", drive), 1, "the drive shows no number for a")
        expect_writes(drive, [])


def test_only_succeeds_after_an_undeclared_reset_of_a_setting_that_is_not_named():
    drive = Drive(on_write=lambda drive: drive.values.update(b=0, boost=7))
    drive.values = dict(a=1, b=5, boost="auto")
    drive.motor = "running"
    out = finish(start("set a = 2\nset b = 5, needs stop\n", drive, "--only", "a"), 0)
    assert out == (
        "Plan:\n"
        "  1. a: 1 -> 2\n"
        "a: was 1, now reads 2\n"
        "  b changed too: was 5, now reads 0\n"
        "  boost changed too: was nothing, now reads 7\n"
        "The named settings match the file.\n"
    ), out
    expect_writes(drive, ["a=2"])


run_cases(globals())
