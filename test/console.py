#!/usr/bin/env python3
# Runs the built program against a drive written here, on a real pseudo-terminal. The terminal starts
# in the kernel's usual line-editing mode, and the drive misbehaves in ways that the simulator doesn't.
import atexit
import contextlib
import os
import queue
import re
import resource
import signal
import subprocess
import termios
import threading
import time


class Drive:
    """Stores whatever it's sent, so nothing but the program keeps its settings safe."""

    def __init__(self, on_write=lambda drive: None, echo=lambda line: line[-1:], line=b""):
        self.values = {"low": "1", "high": "2", "firmware": "v2.1"}
        self.writes = []
        self.listings = 0
        self.motor = "stopped"
        self.locked = None
        self.hear = lambda line, key: key  # what's left of a key that's typed after `line`
        self.on_write, self.echo, self.line = on_write, echo, line
        self.master, self.console = os.openpty()
        self.path = os.ttyname(self.console)
        self.is_unplugged = False
        self.server = threading.Thread(target=self.serve, daemon=True)
        self.server.start()

    def serve(self):
        while not self.is_unplugged:
            key = os.read(self.master, 1)
            key = self.hear(self.line, key)
            if not key:
                continue
            if key in b"\r\x15":
                lines = self.answer(self.line.decode().split()) if key == b"\r" else []
                shown = "".join("\r\n" + line for line in lines + ["drive> "]).encode()
                self.line = b""
            else:
                self.line += key
                shown = self.echo(self.line)
            os.write(self.master, shown)
        os.close(self.master)

    def unplug(self):
        """Frees the pseudo-terminal, once a run is done with it."""
        self.is_unplugged = True
        with contextlib.suppress(OSError):  # The server may have ended without this key.
            os.write(self.console, b"\x15")
        self.server.join(30)
        os.close(self.console)

    def mishear(self, line, key, heard):
        self.hear = lambda *typed: heard if typed == (line, key) else typed[1]

    def left_typed(self):
        """Returns what Enter would now enter, once the drive has heard all that was sent."""
        lines = queue.Queue()
        self.hear = lambda line, key: lines.put(line) if key == b"\n" else key
        os.write(self.console, b"\n")
        return lines.get(timeout=30)

    def answer(self, words):
        if words == ["list"]:
            self.listings += 1
            return [f"{name} = {value}" for name, value in self.values.items()]
        if words == ["status"]:
            return [f"motor {self.motor}"]
        _, name, value = words
        if name == self.locked:
            return ["ERR locked"]
        self.values[name] = value
        self.writes.append(f"{name}={value}")
        self.on_write(self)
        return ["OK"]


def start(drive, *options, command="apply", stdout=subprocess.PIPE, stderr=subprocess.PIPE, **how):
    words = [os.environ["PROGRAM"], command, "approved", drive.path, *options]
    run = subprocess.Popen(words, stdout=stdout, stderr=stderr, text=True, **how)
    atexit.register(run.kill)
    return run


def finish(run, code, message=""):
    try:
        out, err = run.communicate(timeout=30)
    finally:
        run.kill()
    assert run.returncode == code and message in err, (run.returncode, out, err)
    return out


def expect_ending(run, code, message, report=""):
    out, err = run.communicate(timeout=30)
    assert (run.returncode, err) == (code, f"{report}driveset: {message}\n"), (run.returncode, err)
    return out


class SlowStatusDrive(Drive):
    """Holds back its answer about the motor until it's told to go on."""

    def __init__(self):
        self.asked, self.go_on = threading.Event(), threading.Event()
        super().__init__()

    def answer(self, words):
        if words == ["status"]:
            self.asked.set()
            self.go_on.wait(30)
        return super().answer(words)


def held_drive():
    """Returns a drive that holds back the answer to a write, an event for that, and one to go on."""
    writing, go_on = threading.Event(), threading.Event()
    return Drive(on_write=lambda _: (writing.set(), go_on.wait(30))), writing, go_on


def ended_by(sign):
    return 128 + sign if sign == signal.SIGTSTP else -sign


def wait_until(condition):
    deadline = time.monotonic() + 30
    while not condition():
        assert time.monotonic() < deadline
        time.sleep(0.01)


def fill(pipe):
    """Leaves no room in a pipe, as if its reader had stopped reading."""
    writer = os.open(f"/proc/self/fd/{pipe}", os.O_WRONLY | os.O_NONBLOCK)
    with contextlib.suppress(BlockingIOError):
        while True:
            os.write(writer, b"x")
    os.close(writer)


with open("approved", "w") as file:
    file.write("set low = 10\nset high = 20\nlimit low <= high\n")

# A half-typed command isn't run, and a second run writes nothing.
drive = Drive(line=b"set low 99")
finish(start(drive), 0)
finish(start(drive), 0)
assert drive.writes == ["high=20", "low=10"], drive.writes

# A second run is kept out while the first has the console.
drive, writing, go_on = held_drive()
first = start(drive)
assert writing.wait(30)
finish(start(drive), 3, "another program is using it")
go_on.set()
finish(first, 0)
assert drive.writes == ["high=20", "low=10"], drive.writes

# A signal lets the change in hand be read back, and the next run does the rest.
for sign in [signal.SIGINT, signal.SIGTERM, signal.SIGTSTP]:
    drive, writing, go_on = held_drive()
    run = start(drive)
    assert writing.wait(30)
    run.send_signal(sign)
    time.sleep(0.5)
    go_on.set()
    out = finish(run, ended_by(sign), "interrupted")
    assert out.endswith("high: was 2, now reads 20\n") and drive.writes == ["high=20"], out
    finish(start(drive), 0)
    assert drive.writes == ["high=20", "low=10"], drive.writes

# A signal that comes while the motor is being asked about is in time to stop the write.
drive = SlowStatusDrive()
run = start(drive)
assert drive.asked.wait(30)
run.send_signal(signal.SIGINT)
time.sleep(0.5)
drive.go_on.set()
finish(run, -signal.SIGINT, "interrupted")
assert drive.writes == [], drive.writes

# The answer that was on its way to a killed run doesn't confuse the next.
drive, writing, go_on = held_drive()
run = start(drive)
assert writing.wait(30)
run.kill()
finish(run, -signal.SIGKILL)
run = start(drive)
time.sleep(0.5)
go_on.set()
finish(run, 0)
assert drive.writes == ["high=20", "low=10"], drive.writes

# A drive that hangs, or is unplugged.
drive, writing, go_on = held_drive()
finish(start(drive, "--timeout", "3s"), 3, "high may have been written, but the drive didn't answer")
drive = Drive(on_write=lambda drive: setattr(drive, "is_unplugged", True))
finish(start(drive), 3, "high may have been written, but the console was closed")

# A command whose echo is wrong is never entered.
drive = Drive(echo=lambda line: b"9" if line == b"set high 2" else line[-1:])
finish(start(drive), 3, "`set high 20` was echoed as `set high 9")
assert drive.writes == []

# Nor is one left typed if its Enter is lost, or is heard as a digit.
silent = "the drive didn't answer in time"
for command, line, heard, message in [
    ("apply", b"set high 20", b"5", "high may have been written, but " + silent),
    ("apply", b"set high 20", b"", "high may have been written, but " + silent),
    ("plan", b"list", b"", silent),
]:
    drive = Drive()
    drive.mishear(line, b"\r", heard)
    expect_ending(start(drive, "--timeout", "1s", command=command), 3, message)
    assert drive.left_typed() == b"" and drive.writes == [], (drive.line, drive.writes)

# Nothing is written if it can't be reported.
drive = Drive()
with open("/dev/full", "w") as full:
    finish(start(drive, stdout=full), 3, "the output can't be written")
assert drive.writes == []

# Each signal ends a run whose output nobody is reading, whichever line that holds up.
signal.signal(signal.SIGHUP, signal.SIG_DFL)  # This script may itself be under nohup.
stalled = []
for sign in [signal.SIGINT, signal.SIGTERM, signal.SIGHUP, signal.SIGTSTP]:
    for count in range(3):
        _, pipe = os.pipe()

        def stall(drive, count=count, pipe=pipe):
            if len(drive.writes) == count:
                fill(pipe)

        drive = Drive(on_write=stall)
        stall(drive)
        stalled.append((start(drive, "--timeout", "3s", stdout=pipe), drive, sign, count))
for run, drive, sign, count in stalled:
    wait_until(lambda: drive.listings > count)
    run.send_signal(sign)
for run, drive, sign, count in stalled:
    finish(run, ended_by(sign), "the output can't be written")
    assert drive.writes == ["high=20", "low=10"][:count], drive.writes

# A motor that starts partway holds back what needs it stopped, and so does one that's running.
with open("approved", "w") as file:
    file.write("set low = 10, needs stop\nset high = 20\nlimit low <= high\n")
drive = Drive(on_write=lambda drive: setattr(drive, "motor", "running"))
for _ in range(2):
    finish(start(drive), 1, "the motor has to be stopped to change low")
    assert drive.writes == ["high=20"], drive.writes
drive.motor = "stopped"
finish(start(drive), 0)
assert drive.writes == ["high=20", "low=10"], drive.writes

# Whatever ends a run after a write, its message names the limit that's left broken.
with open("approved", "w") as file:
    file.write("set motor_type = 3\nset max_speed = 1780\nset accel_time = 45\n")
    file.write("watch rated_speed\nlimit max_speed <= 1.2 * rated_speed\n")
overspeed = ", and the drive breaks max_speed <= 1.2 * rated_speed"


def old_motor(then=lambda: None):
    """Returns a drive on which a write resets rated_speed, and calls `then` before it's answered."""
    drive = Drive(on_write=lambda drive: (drive.values.update(rated_speed=990), then()))
    drive.values = dict(motor_type=1, max_speed=1780, accel_time=30, rated_speed=1490)
    return drive


drive = old_motor()
drive.locked = "accel_time"
expect_ending(start(drive), 1, "the drive refused accel_time: locked" + overspeed)

unconfirmed = "accel_time may have been written, but "
garbled = "the console is garbled: `set accel_time 45` was echoed as `set axcel_time 45`"
for rated_speed, ending in [(990, overspeed), (1490, "")]:
    drive = old_motor(lambda: drive.values.update(rated_speed=rated_speed))
    drive.mishear(b"set a", b"c", b"x")
    drive.echo = lambda line: (  # The second write's echo comes in one piece.
        line[-1:] if not line.startswith(b"set a") else line[4:] if line.endswith(b"45") else b""
    )
    expect_ending(start(drive, "--timeout", "1s"), 3, unconfirmed + garbled + ending)
    assert drive.writes == ["motor_type=3"], drive.writes

# The drive stops hearing as the second write is typed, at its Enter, or at the listing after it.
for writes, line in [(1, b"set acc"), (1, b"set accel_time 45"), (2, b"list")]:
    drive = old_motor()
    drive.hear = lambda typed, key: b"" if (len(drive.writes), typed) == (writes, line) else key
    expect_ending(start(drive, "--timeout", "1s"), 3, unconfirmed + silent + overspeed)
    assert len(drive.writes) == writes, drive.writes

# A listing that shows a word for one of the file's settings is still the write's read-back.
for name, ending, side_effects in [
    ("accel_time", overspeed, "990\n  accel_time changed too: was 30, now reads nothing\n"),
    ("rated_speed", "", "nothing\n"),
]:
    drive = old_motor(lambda: drive.values.update({name: "auto"}))
    out = expect_ending(start(drive), 1, f"the drive shows no number for {name}{ending}")
    assert out.endswith("reads 3\n  rated_speed changed too: was 1490, now reads " + side_effects), out
    assert drive.writes == ["motor_type=3"], drive.writes

started = threading.Event()
drive = old_motor(lambda: (started.wait(30), run.send_signal(signal.SIGINT), time.sleep(0.5)))
run = start(drive)
started.set()
expect_ending(run, -signal.SIGINT, "interrupted before the next change" + overspeed)
assert drive.writes == ["motor_type=3"], drive.writes

# A write's report goes to standard error if the output is stuck, or its reader has ended.
lost = "the output can't be written"
report = "motor_type: was 1, now reads 3\n  rated_speed changed too: was 1490, now reads 990\n"
_, pipe = os.pipe()
drive = old_motor(lambda: fill(pipe))
run = start(drive, "--timeout", "1s", stdout=pipe)
wait_until(lambda: drive.listings == 2)
run.send_signal(signal.SIGTERM)
expect_ending(run, -signal.SIGTERM, lost + overspeed, report)
assert drive.writes == ["motor_type=3"], drive.writes

# The signal still ends the run if standard error is stuck too.
_, pipe = os.pipe()
drive = old_motor(lambda: fill(pipe))
run = start(drive, "--timeout", "1s", stdout=pipe, stderr=pipe)
wait_until(lambda: drive.listings == 2)
run.send_signal(signal.SIGTERM)
assert run.wait(30) == -signal.SIGTERM and drive.writes == ["motor_type=3"], drive.writes

report += "  fan_speed changed too: was 7, now reads 0\n"
for code in [-signal.SIGINT, 3]:
    reader, pipe = os.pipe()
    started = threading.Event()

    def end_reader():
        drive.values.update(fan_speed=0)
        os.close(reader)
        if code == -signal.SIGINT:
            started.wait(30)
            run.send_signal(signal.SIGINT)
            time.sleep(0.5)

    drive = old_motor(end_reader)
    drive.values.update(fan_speed=7)
    run = start(drive, "--timeout", "3s", stdout=pipe)
    started.set()
    expect_ending(run, code, lost + overspeed, report)
    assert drive.writes == ["motor_type=3"], drive.writes

drive = old_motor()
expect_ending(start(drive, stdout=pipe), 3, lost)  # Its reader has already ended.
assert drive.writes == [], drive.writes


def log_to_small_disk(room):
    """Starts a run whose output fails after `room` bytes, on a drive that needs a new plan."""

    def side_effects(drive):
        if len(drive.writes) == 1:
            drive.values.update(rated_speed=990, max_speed=1000, fan_speed=0)
        elif len(drive.writes) == 3:
            drive.values.update(fan_speed="auto")

    def limit_files():
        signal.signal(signal.SIGXFSZ, signal.SIG_IGN)
        resource.setrlimit(resource.RLIMIT_FSIZE, (room, room))

    drive = Drive(on_write=side_effects)
    drive.values = dict(motor_type=1, max_speed=1780, accel_time=30, rated_speed=1490, fan_speed=7)
    with open("log", "w") as log:
        return start(drive, stdout=log, preexec_fn=limit_files), drive


# At whichever byte the output is lost, each write's whole report is in it or on standard error.
with open("approved", "w") as file:
    file.write("set motor_type = 3\nset max_speed = 1780\nset accel_time = 45\n")
finish(log_to_small_disk(10_000)[0], 0)
with open("log") as log:
    whole = log.read()
reports = list(re.finditer(r"^\w+: was .*\n(  .*\n)*", whole, re.MULTILINE))
assert len(reports) == 3 and "New plan:" in whole, whole
for room in range(len(whole)):
    run, drive = log_to_small_disk(room)
    due = [found for found in reports if found.start() <= room]
    expect_ending(run, 3, lost, "".join(found[0] for found in due if found.end() > room))
    with open("log") as log:
        assert log.read() == whole[:room] and len(drive.writes) == len(due), (room, drive.writes)
    drive.unplug()

# After Ctrl-S has held up the output for longer than the timeout, the drive is read again.
with open("approved", "w") as file:
    file.write("set accel_time = 45\nset min_speed = 1550\n")
    file.write("watch max_speed\nlimit min_speed <= max_speed\n")


class PausedDrive(Drive):
    """Stops its run's terminal for 3 s after one listing, and meanwhile is changed at the keypad."""

    def __init__(self, pauses_after, **keypad):
        super().__init__()
        self.values = dict(accel_time=30, min_speed=900, max_speed=1780, fan_speed=1)
        self.pauses_after, self.keypad = pauses_after, keypad
        self.screen, self.output = os.openpty()
        self.run = start(self, "--timeout", "1s", stdout=self.output)

    def answer(self, words):
        lines = super().answer(words)
        if words == ["list"] and self.listings == self.pauses_after:
            termios.tcflow(self.output, termios.TCOOFF)
            threading.Timer(3, self.go_on).start()
        return lines

    def go_on(self):
        self.values.update(self.keypad)
        termios.tcflow(self.output, termios.TCOON)

    def printed(self):
        shown = b""
        while not shown.endswith(b"The drive matches the file.\r\n"):
            shown += os.read(self.screen, 4096)
        return shown


at_plan = PausedDrive(1, max_speed=1000, accel_time=20)
harmless = PausedDrive(1, fan_speed=2)
unpaused = PausedDrive(None)
lowered = PausedDrive(2, max_speed=1000)
broken = PausedDrive(2, max_speed=800)

changed = "max_speed changed while the output was held up"
expect_ending(lowered.run, 1, changed)
expect_ending(broken.run, 1, changed + ", and the drive breaks min_speed <= max_speed")
assert lowered.writes == broken.writes == ["accel_time=45"], (lowered.writes, broken.writes)
expect_ending(at_plan.run, 1, "accel_time, " + changed)
assert at_plan.writes == [], at_plan.writes
for drive, listings in [(harmless, 4), (unpaused, 3)]:
    finish(drive.run, 0)
    assert drive.writes == ["accel_time=45", "min_speed=1550"], drive.writes
    assert drive.listings == listings, drive.listings
assert harmless.printed() == unpaused.printed()
