#!/usr/bin/env python3
"""Runs the built program on a banquet of 5,000, in the largest hall, and checks what it prints."""
import subprocess

from driver import COMMAND, Terminal, Timer, count_seated, piece, read_plan, rounds_of_ten, write_plan

GUESTS = 5000
MEALS = ["Beef", "Fish", "Risotto", ""]
UP, RIGHT, LEFT, END, ESCAPE = b"\x1b[A", b"\x1b[C", b"\x1b[D", b"\x1b[F", b"\x1b"


def details(n):
    return {
        "first_name": f"Guest{n:04}",
        "last_name": f"Family{n // 4:04}",
        "household": f"Family{n // 4:04}",
        "meal": MEALS[n % 4],
    }


def foe_of(n):
    return (n + 7) % GUESTS


def write_banquet(**fields):
    """500 full round tables of ten, and one table of 250 long pieces that runs the length of the hall."""
    pieces = rounds_of_ten(GUESTS // 10) + [piece({"long": 4}, n * 4, 998) for n in range(250)]
    guests = [{"details": details(n), "seat": {"piece": n // 10, "slot": n % 10}} for n in range(GUESTS)]
    write_plan(pieces, guests, **fields)


def write_list(spell=str):
    with open("list.csv", "w") as file:
        file.write(spell("First name,Last name,Household,Meal,Keep apart\n"))
        for n in range(GUESTS):
            foe = details(foe_of(n))
            file.write(spell(",".join(details(n).values()) + f",{foe['first_name']} {foe['last_name']}\n"))


def printed(*arguments, report_lines=0):
    with Timer(" ".join(arguments)):
        run = subprocess.run([*COMMAND, *arguments], text=True, capture_output=True, check=True)
    assert len(run.stderr.splitlines()) == report_lines, run.stderr[:200]
    return run.stdout


def read_a_list_and_print():
    write_banquet()
    write_list()
    cards = printed("--guests", "list.csv", "--print", "cards", report_lines=GUESTS)
    assert cards.count("T A B L E") == 501
    assert printed("--print", "guests").count(" Table ") == GUESTS


def undo_a_list_and_delete_a_table():
    """The list in capitals respells every name, household and meal, so its report is the longest."""
    write_banquet(keep_apart=[[n, foe_of(n)] for n in range(GUESTS)])
    write_list(str.upper)
    terminal = Terminal(200, 50, "--guests", "list.csv", first_shown=b"FAMILY0000: name")
    terminal.press(END, b"1249")
    terminal.press(b"\rz", b"Undone.")

    # Move the first table about and put it back smaller, and then delete it.
    with Timer("26 keys"):
        terminal.finish(b"m" + (RIGHT + LEFT) * 10 + b"--\rxq")

    totals = printed("--print", "meals").split("\n\n")[1].splitlines()
    assert [int(line.split()[-1]) for line in totals] == [1247, 1247, 1248, 1248, 4990], totals


def change_the_last_distance():
    """The first guest is kept apart from all the others, each at a distance of their own."""
    pairs = [[0, n] for n in range(1, GUESTS)]
    distances = [{"pair": pair, "apart_cm": 100 + pair[1] % 7} for pair in pairs]
    write_banquet(keep_apart=pairs, own_distances=distances)
    with Timer(f"Changing one of {len(pairs)} distances"):
        terminal = Terminal(200, 50)
        terminal.press(b"\td", b"1.01 m")
        terminal.press(END + b"\r", b"blank")
        terminal.press(b"1000\r", b"1000 m")
        terminal.finish(ESCAPE + b"q")

    distances[-1]["apart_cm"] = 100_000
    assert read_plan()["own_distances"] == distances


def search_and_turn_the_longest_table():
    """It stands along the top wall. Turning it to the left one puts everybody's place in that wall."""
    guests = [{"details": details(n)} for n in range(GUESTS)]
    for n in range(999):
        guests[n]["seat"] = {"piece": 0, "slot": 3 + 2 * n}

    write_plan([piece({"long": 999}, 0, 0)], guests)
    terminal = Terminal(200, 50)
    with Timer("Typing a search"):
        terminal.press(b"/ Guest0000  Family0000 \r", b"Table 1, Guest0000")
    with Timer("Turning a table of 999"):
        terminal.finish(UP + b"mt\rq")

    plan = read_plan()
    assert plan["pieces"][0]["heading"] == "south"
    assert count_seated(plan) == 999


read_a_list_and_print()
undo_a_list_and_delete_a_table()
change_the_last_distance()
search_and_turn_the_longest_table()
