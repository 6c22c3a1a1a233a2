#!/usr/bin/env python3
# Types at the built program's simulated drive, through its pseudo-terminal.
import os
import signal
import subprocess
import sys

signal.signal(signal.SIGALRM, lambda *_: sys.exit("timed out"))
signal.alarm(60)
with open("drive", "w") as file:
    file.write("set speed = 100, rounds to 10\nset mode = 1, needs stop\n")


# Each command opens the console afresh, so the drive has to outlive its clients.
def ask(path, command):
    console = os.open(path, os.O_RDWR | os.O_NOCTTY)
    os.write(console, command + b"\r")
    shown = b""
    while not shown.endswith(b"drive> "):
        shown += os.read(console, 4096)
    os.close(console)
    return shown.split(b"\r\n")[1:-1]


command = [os.environ["PROGRAM"], "simulate", "drive", "--running"]
drive = subprocess.Popen(command, stdout=subprocess.PIPE, text=True)
try:
    path = drive.stdout.readline().strip()
    assert ask(path, b"set speed 126") == [b"OK"]
    assert ask(path, b"list") == [b"speed = 130", b"mode = 1"]
    assert ask(path, b"set mode 2") == [b"ERR the motor is running"]
    assert drive.stdout.readline() == "set speed 126: OK\n"
    assert drive.stdout.readline() == "set mode 2: ERR the motor is running\n"

    for sign, state in [(signal.SIGUSR2, "motor stopped"), (signal.SIGUSR1, "motor running")]:
        drive.send_signal(sign)
        assert drive.stdout.readline() == state + "\n"
        assert ask(path, b"status") == [state.encode()]
finally:
    drive.kill()
