"""What the scripts share: a plan's file in the largest hall, and the built program on a terminal."""
import fcntl
import json
import os
import pty
import struct
import subprocess
import termios
import time

COMMAND = [os.environ["PROGRAM"], "plan.json"]


def piece(shape, x, y):
    return {"shape": shape, "x": x, "y": y, "heading": "east", "name": ""}


def rounds_of_ten(count):
    return [piece({"round": 10}, 3 + n % 25 * 5, 3 + n // 25 * 5) for n in range(count)]


def write_plan(pieces, guests, **fields):
    plan = {"width": 1000, "depth": 1000, "apart_cm": 300, "pieces": pieces, "guests": guests, "keep_apart": []}
    with open("plan.json", "w") as file:
        json.dump({**plan, **fields}, file)


def read_plan():
    with open("plan.json") as file:
        return json.load(file)


def count_seated(plan):
    return sum(guest.get("seat") is not None for guest in plan["guests"])


class Timer:
    """Prints how long its block took, and keeps that in `seconds`."""

    def __init__(self, title):
        self.title = title

    def __enter__(self):
        self.started = time.time()
        return self

    def __exit__(self, *_):
        self.seconds = time.time() - self.started
        print(f"{self.title} took {self.seconds:.2f} s")


class Terminal:
    """Opens the plan on a terminal of that size, and waits until it shows `first_shown`."""

    def __init__(self, columns, rows, *arguments, first_shown=b"quit"):
        self.keyboard, terminal = pty.openpty()
        fcntl.ioctl(terminal, termios.TIOCSWINSZ, struct.pack("4H", rows, columns, 0, 0))
        self.program = subprocess.Popen([*COMMAND, *arguments], stdin=terminal, stdout=terminal)
        os.close(terminal)
        self.press(b"", first_shown)

    def press(self, keys, expected):
        os.write(self.keyboard, keys)
        screen = b""
        while expected not in screen:
            screen += os.read(self.keyboard, 65536)

    def finish(self, keys):
        """Presses keys that end with q, and checks that the program ends cleanly."""
        os.write(self.keyboard, keys)
        try:
            while os.read(self.keyboard, 65536):
                pass
        except OSError:
            pass  # On Linux, this is how a read says that the program has closed the terminal.

        assert self.program.wait() == 0
