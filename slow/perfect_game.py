#!/usr/bin/env python3
"""Plays a whole game of the built program, $PROGRAM, on a pseudo-terminal. It takes about a minute.

The aims were learned by heart, so this only wins if the tremor and the needles never change.
"""
import fcntl
import os
import pty
import select
import struct
import subprocess
import termios

START_AIM = 36
AIMS = [34, 48, 30, 40, 14, 36, 56, 36, 40, 16, 42, 24]

keyboard, terminal = pty.openpty()
fcntl.ioctl(terminal, termios.TIOCSWINSZ, struct.pack("4H", 24, 80, 0, 0))
program = subprocess.Popen([os.environ["PROGRAM"]], stdin=terminal, stdout=terminal)
os.close(terminal)
output = b""


def wait_for(text):
    global output
    while text.encode() not in output:
        assert select.select([keyboard], [], [], 10)[0], f"it didn't show {text}"
        output += os.read(keyboard, 65536)
    output = output.partition(text.encode())[2]


try:
    wait_for("Press Enter to begin")
    os.write(keyboard, b"\r")
    for number, (last, aim) in enumerate(zip([START_AIM] + AIMS, AIMS), start=1):
        os.write(keyboard, (b"\x1b[A" if aim < last else b"\x1b[B") * (abs(aim - last) // 2))
        wait_for(f" {number}/12")

    wait_for("All twelve!")
    wait_for("1290")
    os.write(keyboard, b"q")
    assert program.wait(timeout=10) == 0
finally:
    program.kill()
