# Reception Table Planner
Place round and long tables in a hall, seat the guests, and get a warning when two people who are
best kept apart are too near, even back to back at different tables. It prints table cards, an
alphabetical guest list and meal counts.

    · · · · · · · · · · · · · · · · · · · · · ·
    · · FA· CO· · ()()()· · · · · · · · · · · ·
    · VA▄████▄AO()▄████▄()· · ()()()()()()· · ·
    · · ██ 1██· · ██ 2██· · ()██ 3████████()· ·
    · Jd▀████▀ZO()▀████▀()· · ()()()()()()· · ·
    · · Rd· OO· · ()()()· · · · · · · · · · · ·

    ! Chidi Okafor and Victor Adeyemi: at the same table, 1.8 m

## Running it
    stet build
    tmp/main wedding.json --guests example-guests.csv

That opens the plan in wedding.json, or starts one, and saves each change there. It wants a terminal
of at least 80 by 24. `?` lists all the keys, and these are enough to begin:

| Key | What it does |
|-|-|
| `r` or `l`, arrows, Enter | Places a round or a long table. Before Enter, `t` turns it and `+` and `-` resize it. |
| `m`, `M`, `x` | Moves a table, pulls one piece out of it, or deletes it. Push long tables together to join them. |
| Space, then Enter or `h` | Goes to the next empty chair, and seats the selected guest or their household. |
| Tab | Goes to the guest list, where `k` says who to keep apart and `e` edits a guest. |
| `a`, `/`, `w` | Adds guests, finds one, or visits each warning. |
| `s` | Sets the hall's size, and how far apart is far enough. |
| `p` | Shows the three printouts, and writes them as text in printouts/, or the folder given by `--out`. |
| `z`, `y`, `q` | Undoes, redoes or quits. |

To print one sheet without opening the screen, ask for `cards`, `guests` or `meals`:

    tmp/main wedding.json --print guests

`--guests` is optional. It takes a UTF-8 CSV file with the headings First name and Last name, and if
you like Household, Meal and Keep apart, which has full names separated by semicolons.

## What's proved
- Every guest is in exactly one chair that's standing in the hall, or is on the unseated list once.
  No two share a chair. That holds after every change, and for a plan that's read from a file.
- A change to the tables unseats exactly those whose chairs are gone, and moves nobody else to
  another chair. Seating a guest affects only them and whoever was in that chair.
- No chair stands outside the hall, on another chair or on a tabletop, so there's none at a join.
- Two guests who are marked to be kept apart have a warning exactly when both are seated and their
  chairs are nearer than the chosen distance, at whatever tables.
- The meal counts add up to the number seated, and each is the number of seated guests who chose it.
- Long pieces that are found to touch are put in one group.

## What's only tested
- The shapes: which squares a table covers, which pieces touch, where the chairs go, and that every
  place with room gets one. Also that each group, and nothing more, becomes one table.
- Marking who to keep apart, and deciding that two spellings are the same name or meal.
- The screen, the keys and undo, the printouts' text, and reading a guest list. Random sessions are
  checked against a slow model, and a banquet of 5,000 is run through the built program.
- Saving and reopening, including a full disk, failures during a save, and two copies at once.
