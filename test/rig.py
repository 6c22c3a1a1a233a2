# What the Python scripts share: a drive on a real pseudo-terminal, and ways to run the built program
# against it. The terminal starts in the kernel's usual line-editing mode, and the drive misbehaves in
# ways that the simulator doesn't.
import atexit
import contextlib
import os
import queue
import signal
import subprocess
import sys
import tempfile
import threading
import time

# A settings file for a plain Drive, on which high has to be written before low.
RANGE = "set low = 10\nset high = 20\nlimit low <= high\n"

# A settings file for old_motor, whose first write breaks the limit.
NEW_MOTOR = """\
set motor_type = 3
set max_speed = 1780
set accel_time = 45
watch rated_speed
limit max_speed <= 1.2 * rated_speed
"""
OVERSPEED = ", and the drive breaks max_speed <= 1.2 * rated_speed"


class Drive:
    """Stores whatever it's sent, so nothing but the program keeps its settings safe."""

    def __init__(self, on_write=lambda drive: None, echo=lambda line: line[-1:], line=b""):
        self.values = {"low": "1", "high": "2", "firmware": "v2.1"}
        self.writes = []
        self.listings = 0
        self.motor = "stopped"
        self.locked = None
        self.on_status = lambda: None
        self.hear = lambda line, key: key  # what's left of a key that's typed after `line`
        self.on_write, self.echo, self.line = on_write, echo, line
        self.master, self.console = os.openpty()
        self.path = os.ttyname(self.console)
        self.is_unplugged = False
        self.server = threading.Thread(target=self.serve, daemon=True)
        self.server.start()

    def serve(self):
        while not self.is_unplugged:
            key = os.read(self.master, 1)
            key = self.hear(self.line, key)
            if not key:
                continue
            if key in b"\r\x15":
                lines = self.answer(self.line.decode().split()) if key == b"\r" else []
                shown = "".join("\r\n" + line for line in lines + ["drive> "]).encode()
                self.line = b""
            else:
                self.line += key
                shown = self.echo(self.line)
            os.write(self.master, shown)
        os.close(self.master)

    def unplug(self):
        """Frees the pseudo-terminal, once a run is done with it."""
        self.is_unplugged = True
        with contextlib.suppress(OSError):  # The server may have ended without this key.
            os.write(self.console, b"\x15")
        self.server.join(30)
        os.close(self.console)

    def mishear(self, line, key, heard):
        self.hear = lambda *typed: heard if typed == (line, key) else typed[1]

    def left_typed(self):
        """Returns what Enter would now enter, once the drive has heard all that was sent."""
        lines = queue.Queue()
        self.hear = lambda line, key: lines.put(line) if key == b"\n" else key
        os.write(self.console, b"\n")
        return lines.get(timeout=30)

    def answer(self, words):
        if words == ["list"]:
            self.listings += 1
            return [f"{name} = {value}" for name, value in self.values.items()]
        if words == ["status"]:
            self.on_status()
            return [f"motor {self.motor}"]
        _, name, value = words
        if name == self.locked:
            return ["ERR locked"]
        self.values[name] = value
        self.writes.append(f"{name}={value}")
        self.on_write(self)
        return ["OK"]


class Hold:
    """A drive that calls this holds back its answer until the case lets it go on."""

    def __init__(self):
        self.reached, self.released = threading.Event(), threading.Event()

    def __call__(self, *_):
        self.reached.set()
        self.released.wait(30)

    def wait(self):
        assert self.reached.wait(30)

    def release(self):
        self.released.set()

    def signal_meanwhile(self, run, sign):
        """Signals a run while it waits for the answer, and gives it time to notice."""
        self.wait()
        run.send_signal(sign)
        time.sleep(0.5)
        self.release()


def old_motor(then=lambda: None):
    """Returns a drive on which a write resets rated_speed, and calls `then` before it's answered."""
    drive = Drive(on_write=lambda drive: (drive.values.update(rated_speed=990), then()))
    drive.values = dict(motor_type=1, max_speed=1780, accel_time=30, rated_speed=1490)
    return drive


def start(settings, drive, *options, command="apply", **how):
    """Starts the program on a drive, with a settings file of its own that has this text."""
    with tempfile.NamedTemporaryFile("w", dir=".", delete=False) as file:
        file.write(settings)
    words = [os.environ["PROGRAM"], command, file.name, drive.path, *options]
    how = {"stdout": subprocess.PIPE, "stderr": subprocess.PIPE, **how}
    run = subprocess.Popen(words, text=True, **how)
    atexit.register(run.kill)
    return run


def finish(run, code, message=""):
    try:
        out, err = run.communicate(timeout=30)
    finally:
        run.kill()
    assert run.returncode == code and message in err, (run.returncode, out, err)
    return out


def expect_ending(run, code, message, report=""):
    out, err = run.communicate(timeout=30)
    assert (run.returncode, err) == (code, f"{report}driveset: {message}\n"), (run.returncode, err)
    return out


def expect_writes(drive, writes):
    assert drive.writes == writes, drive.writes


def ended_by(sign):
    return 128 + sign if sign == signal.SIGTSTP else -sign


def run_cases(names):
    """Runs a script's `test_` functions, or just those that its command line names."""
    signal.signal(signal.SIGHUP, signal.SIG_DFL)  # The script may itself be under nohup.
    for name in sys.argv[1:] or [name for name in names if name.startswith("test_")]:
        names[name]()
