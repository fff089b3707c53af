#!/usr/bin/env python3
"""Runs the built program on a banquet of 5,000, in the largest hall, and checks what it prints."""
import fcntl
import json
import os
import pty
import struct
import subprocess
import termios
import time

PROGRAM = os.environ["PROGRAM"]
GUESTS = 5000
MEALS = ["Beef", "Fish", "Risotto", ""]


def details(n):
    return {
        "first_name": f"Guest{n:04}",
        "last_name": f"Family{n // 4:04}",
        "household": f"Family{n // 4:04}",
        "meal": MEALS[n % 4],
    }


def piece(shape, x, y):
    return {"shape": shape, "x": x, "y": y, "heading": "east", "name": ""}


def printed(*arguments, report_lines=0):
    started = time.time()
    run = subprocess.run([PROGRAM, "plan.json", *arguments], text=True, capture_output=True, check=True)
    print(*arguments, f"took {time.time() - started:.2f} s")
    assert len(run.stderr.splitlines()) == report_lines, run.stderr[:200]
    return run.stdout


def on_terminal(*arguments):
    keyboard, terminal = pty.openpty()
    fcntl.ioctl(terminal, termios.TIOCSWINSZ, struct.pack("4H", 50, 200, 0, 0))
    program = subprocess.Popen([PROGRAM, "plan.json", *arguments], stdin=terminal, stdout=terminal)
    os.close(terminal)
    return program, keyboard


def press(keyboard, keys, expected):
    os.write(keyboard, keys)
    screen = b""
    while expected not in screen:
        screen += os.read(keyboard, 65536)


def finish(program, keyboard, keys):
    os.write(keyboard, keys)
    try:
        while os.read(keyboard, 65536):
            pass
    except OSError:
        pass  # On Linux, this is how a read says that the program has closed the terminal.

    assert program.wait() == 0


# 500 round tables of ten, and one table of 250 long pieces that runs the length of the hall.
pieces = [piece({"round": 10}, 3 + n % 25 * 5, 3 + n // 25 * 5) for n in range(GUESTS // 10)]
pieces += [piece({"long": 4}, n * 4, 998) for n in range(250)]
guests = [{"details": details(n), "seat": {"piece": n // 10, "slot": n % 10}} for n in range(GUESTS)]
with open("plan.json", "w") as file:
    json.dump(
        {"width": 1000, "depth": 1000, "apart_cm": 300, "pieces": pieces, "guests": guests, "keep_apart": []},
        file,
    )

with open("list.csv", "w") as file:
    file.write("First name,Last name,Household,Meal,Keep apart\n")
    for n in range(GUESTS):
        foe = details((n + 7) % GUESTS)
        file.write(",".join(details(n).values()) + f",{foe['first_name']} {foe['last_name']}\n")

cards = printed("--guests", "list.csv", "--print", "cards", report_lines=GUESTS)
assert cards.count("T A B L E") == 501
assert printed("--print", "guests").count(" Table ") == GUESTS

# The same list in capitals respells every name, household and meal.
with open("list.csv") as file, open("capitals.csv", "w") as capitals:
    capitals.write(file.read().upper())

# On a terminal, go to the end of that list's report and undo it. Move the first table about and put
# it back smaller, and then delete it.
program, keyboard = on_terminal("--guests", "capitals.csv")
for keys, expected in [(b"", b"FAMILY0000: name"), (b"\x1b[F", b"1249"), (b"\rz", b"Undone.")]:
    press(keyboard, keys, expected)

started = time.time()
finish(program, keyboard, b"m" + b"\x1b[C\x1b[D" * 10 + b"--\rxq")
print(f"26 keys took {time.time() - started:.2f} s")

totals = printed("--print", "meals").split("\n\n")[1].splitlines()
assert [int(line.split()[-1]) for line in totals] == [1247, 1247, 1248, 1248, 4990], totals

# The first guest is kept apart from all the others, each at a distance of their own. Change the last.
pairs = [[0, n] for n in range(1, GUESTS)]
distances = [{"pair": pair, "apart_cm": 100 + pair[1] % 7} for pair in pairs]
with open("plan.json", "w") as file:
    hall = {"width": 1000, "depth": 1000, "apart_cm": 300, "pieces": pieces}
    json.dump({**hall, "guests": guests, "keep_apart": pairs, "own_distances": distances}, file)

started = time.time()
program, keyboard = on_terminal()
for keys, expected in [(b"", b"quit"), (b"\td", b"1.01 m"), (b"\x1b[F\r", b"blank"), (b"1000\r", b"1000 m")]:
    press(keyboard, keys, expected)

finish(program, keyboard, b"\x1bq")
print(f"Changing one of {len(pairs)} distances took {time.time() - started:.2f} s")
distances[-1]["apart_cm"] = 100_000
with open("plan.json") as file:
    assert json.load(file)["own_distances"] == distances

# A table of 999 stands along the top wall. Look for its first guest among all 5,000, and then turn it
# to the left wall, which puts everybody's place in that wall.
top = [piece({"long": 999}, 0, 0)]
guests = [{"details": details(n)} for n in range(GUESTS)]
for n in range(999):
    guests[n]["seat"] = {"piece": 0, "slot": 3 + 2 * n}

with open("plan.json", "w") as file:
    json.dump({**hall, "pieces": top, "guests": guests, "keep_apart": []}, file)

program, keyboard = on_terminal()
press(keyboard, b"", b"quit")
started = time.time()
press(keyboard, b"/ Guest0000  Family0000 \r", b"Table 1, Guest0000")
print(f"Typing a search took {time.time() - started:.2f} s")
started = time.time()
finish(program, keyboard, b"\x1b[Amt\rq")
print(f"Turning a table of 999 took {time.time() - started:.2f} s")
with open("plan.json") as file:
    plan = json.load(file)
assert plan["pieces"][0]["heading"] == "south"
assert sum(guest.get("seat") is not None for guest in plan["guests"]) == 999
