#!/usr/bin/env python3
"""Presses f in the built program, on large and awkward plans, and times it."""
from driver import Terminal, Timer, count_seated, piece, read_plan, rounds_of_ten, write_plan


def guests(count, household_size):
    return [
        {
            "details": {
                "first_name": f"Guest{n:04}",
                "last_name": f"Family{n // household_size:04}",
                "household": f"Family{n // household_size:04}",
                "group": f"Group{n % 17}",
            }
        }
        for n in range(count)
    ]


def scattered(guests, count):
    """Seats the first of them along one side of the longest table, too far apart to be neighbors."""
    return [{**guest, "seat": {"piece": 0, "slot": 2 + 8 * n}} for n, guest in enumerate(guests[:count])] + guests[count:]


def press_f(title, pieces, guests, feuds, seated, apart_cm=300):
    """Checks how many are seated, and returns how long that took to reach the screen."""
    write_plan(pieces, guests, keep_apart=feuds, apart_cm=apart_cm)
    terminal = Terminal(80, 24)
    with Timer(title) as timer:
        terminal.press(b"f", b"Seated")

    terminal.finish(b"q" if seated == len(guests) else b"\rq")
    count = count_seated(read_plan())
    assert count == seated, count
    return timer.seconds


longest = [piece({"long": 1000}, 0, 1)]
long_u = [piece({"long": 998}, 1, 1), piece({"long": 998}, 1, 7)] + [piece({"long": 1}, 1, y) for y in range(2, 7)]
pairs = [(n, (n + 7 * step) % 500) for n in range(500) for step in range(1, 5)]
against_one = [(0, n) for n in range(1, 500)]
for case in [
    ("500 in fours", rounds_of_ten(70), guests(500, 4), pairs[::4], 500),
    ("500 singles in a hall for 5,000", rounds_of_ten(500), guests(500, 1), pairs, 500),
    ("500 singles at the longest table", longest, guests(500, 1), pairs, 500),
    ("500 singles who are too near anywhere", rounds_of_ten(200), guests(500, 1), against_one, 1, 100_000),
    ("one household of 500", longest, guests(500, 500), pairs, 500, 100),
    ("one household of 500 with no start", longest, guests(500, 500), pairs[::4] + [(498, 499)], 0, 130),
    ("250 couples at the longest U", long_u, guests(500, 2), pairs[1::4], 500),
    ("one household of 500 with no start at that U", long_u, guests(500, 500), [(498, 499)], 0, 100_000),
    ("one household of 500, half of it scattered", longest, scattered(guests(500, 500), 250), [], 500),
]:
    assert press_f(*case) < 1

press_f("5,000 singles", rounds_of_ten(500), guests(5000, 1), [(n, n + 1) for n in range(0, 5000, 10)], 5000)
