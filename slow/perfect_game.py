#!/usr/bin/env python3
"""Plays a whole week of the built program, $PROGRAM, on a pseudo-terminal. It takes six minutes.

It lets the shop open on Friday, and wins at the second try.
The aims were learned by heart, so this only wins if the tremor and the needles never change.
"""
import fcntl
import os
import pty
import select
import struct
import subprocess
import termios
import time

UP, DOWN, RIGHT = b"\x1b[A", b"\x1b[B", b"\x1b[C"
START_AIM = 36
WEEK = [
    ("Monday", [34, 48, 30, 40, 14, 36, 56, 36, 40, 16, 42, 24], "1290"),
    ("Tuesday", [36, 17, 44, 34, 62, 36, 16, 29, 56, 36, 50, 28], "2490"),
    ("Wednesday", [22, 42, 30, 61, 24, 34, 44, 20, 44, 23, 44, 48], "3690"),
    ("Thursday", [52, 30, 46, 9, 46, 30, 64, 28, 36, 11, 40, 36], "4890"),
    ("Friday", [19, 46, 10, 42, 22, 62, 40, 27, 46, 26, 51, 30], "6090"),
]

keyboard, terminal = pty.openpty()
fcntl.ioctl(terminal, termios.TIOCSWINSZ, struct.pack("4H", 24, 80, 0, 0))
program = subprocess.Popen([os.environ["PROGRAM"]], stdin=terminal, stdout=terminal)
os.close(terminal)
output = b""


def wait_for(text):
    global output
    deadline = time.monotonic() + 120
    while text.encode() not in output:
        assert time.monotonic() < deadline, f"it didn't show {text}"
        assert select.select([keyboard], [], [], 10)[0], f"it didn't show {text}"
        output += os.read(keyboard, 65536)
    output = output.partition(text.encode())[2]


try:
    for morning, aims, score in WEEK:
        wait_for("Press Enter to begin")
        os.write(keyboard, b"\r")
        if morning == "Friday":
            os.write(keyboard, DOWN * 16)
            wait_for("Press R to try Friday again")
            os.write(keyboard, b"r")

        for number, (last, aim) in enumerate(zip([START_AIM] + aims, aims), start=1):
            # Friday's aims hold if each hurry is no more than one tick late.
            hurry = RIGHT if morning == "Friday" else b""
            (arrow, nudge) = (UP, b"i") if aim < last else (DOWN, b"m")
            (arrows, nudges) = divmod(abs(aim - last), 2)
            os.write(keyboard, hurry + arrow * arrows + nudge * nudges)
            wait_for(f" {number}/12")

        wait_for("All sixty!" if morning == "Friday" else f"{morning}'s work is done")
        wait_for(score)

    os.write(keyboard, b"q")
    assert program.wait(timeout=10) == 0
finally:
    program.kill()
