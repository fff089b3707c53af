# Reception Table Planner
This is a terminal program for a couple who are planning a wedding reception. You place round and long
tables in a hall and seat the guests, and it warns you when two people who are best kept apart are too
near, even back to back at different tables. It prints table cards, an alphabetical guest list and meal
counts.

## A first plan
Build the program, and start a plan with the example's 18 guests, in a terminal of at least 80 by 24.
Each change is saved in wedding.json, and the same command opens it again.

    stet build
    tmp/main wedding.json --guests example-guests.csv

1. Press `r` and Enter to put down a round table.
2. Press Right five times, and then `r` and Enter for a second one.
3. Press Right five times, and then `l`, `+` and Enter for a long table with ten chairs.
4. Press `f` to seat everybody. The status line says "Seated 18 of 18.", and the hall looks like this:

```
· · VA· PD· · Rd· TL· · · · · · · · ·
· FA▄████▄ILJd▄████▄MO· · AOCOOOZO· ·
· · ██ 1██· · ██ 2██· · ><[] 3████EO·
· ()▀████▀HS()▀████▀LL· · ><><SOGO· ·
· · ()· KS· · ()· ()· · · · · · · · ·
```

A taken chair shows its guest's initials, `()` is an empty one, and `[]` is the cursor. An empty chair
shows `><` if it's too near somebody whom the selected guest is kept apart from.

Press `q` to quit, and then print the meal counts. You can ask for `cards` or `guests` in the same way.

    tmp/main wedding.json --print meals

The sheet is plain text, ready for a printer. It begins like this, and goes on to count each table:

```
MEAL COUNTS

Beef ................................................. 6
Child's plate ........................................ 2
Risotto .............................................. 4
Salmon ............................................... 5
Not chosen ........................................... 1
Total seated ........................................ 18
```

## The keys
`?` lists all the keys, and these are enough to begin.

| Key | What it does |
|-|-|
| `r` or `l`, arrows, Enter | Places a round or a long table. Before Enter, `t` turns it and `+` and `-` resize it. |
| `m`, `M`, `x` | Moves a table, pulls one piece out of it, or deletes it. Long tables that are pushed together become pieces of one table. |
| `R` | Reserves a table, such as the top table, or frees it. The hall shades it. |
| Space, then Enter or `h` | Goes to the next empty chair, and seats the selected guest or their household. |
| `f` | Seats the rest as a first draft, and reports anybody who is left. |
| Tab | Goes to the guest list, where `k` says who to keep apart, `d` how far, and `e` edits a guest. |
| `a`, `/`, `w` | Adds guests, finds one, or visits each warning. |
| `s` | Sets the hall's size, and how far apart is far enough, which starts at 3 m. |
| `p` | Shows the three printouts, and writes them in printouts/, or the folder given by `--out`. |
| `z`, `y`, `q` | Undoes, redoes or quits. |

`f` seats each household with any of its members who are already seated, or else with somebody of their
group, such as "University", or else at the emptiest table. It picks the run of empty chairs that keeps
each of them nearest to another. NOTES.md has the exact rules.

`d` lists everybody whom the selected guest is kept apart from. Enter gives that pair a distance of
their own, longer or shorter than the hall's, and a blank puts them back on the hall's. The `><` marks,
"too near somebody" and `f` all go by it, and their warning ends with it:

    ! Ann Lee and Dan Moss: at different tables, 3.6 m (keep 6 m)

## Your own guest list
`--guests` is optional. It takes a UTF-8 CSV file with the headings First name and Last name, and if
you like Household, Meal, Group and Keep apart, which has full names separated by semicolons. Case,
spaces, hyphens and underscores don't matter in a heading, but nothing else is guessed. So Keep-apart
is read, while Meal choice isn't, and is reported as `Ignored column: Meal choice`.

You can read the list again as the replies come in. What it says replaces changes that were made on the
screen, and a report names each change:

    Ann Lee: meal Nut-free -> Beef
    Added Cat Moss
    Keep apart: Ann Lee and Bob Lee

The report opens over the hall, and the arrows scroll it. Enter or Esc closes it, and `z` then undoes
the whole reading. With `--print` it goes to standard error.

## Limits
- A guest list's column with no heading is dropped, and isn't reported.
- A name that's corrected on the screen becomes a second guest if the old list is read again.
- The last name stays on the guest form, so a second Enter adds a guest with only that name.
- "Too near somebody" counts a foe whom Enter would replace.
- Turkish capitals aren't matched, so Balık and BALIK are two meals, and Işık and IŞIK two names.
- Some Ukrainian, Serbian and Persian letters, such as І, Ј and پ, are printed after the end of their
  alphabets.
- A notice such as "Unseated A and B. Press z to undo." is cut at the right if it's too wide.
- `f` can take a little over a second for one household of 500 at a joined table of 40,000 chairs.

## What's proved
The compiler proves these for every plan, when you run `stet prove`. No proof rules out a panic.

- **Seats.** Every guest is in exactly one standing chair, or is on the unseated list once, and no two
  share a chair. Seating a guest affects only them and whoever was in that chair. `h` moves nobody, and
  seats all the rest of a household or none of it. The list beside the hall has every guest once, with
  the unseated first.
- **Tables.** No piece is outside the hall or on another, and a layout is refused for no other reason.
  Two pieces are one table exactly when a chain of long pieces, edge to edge, links them. Tables are
  numbered from 1 with no gaps. No chair stands in a wall, in a table or on another chair, and every
  other place for a chair has one.
- **Changing the tables.** A guest keeps a chair that's still standing, and isn't unseated while their
  table has an empty one where they sat. Resizing or turning a piece unseats none of its guests while
  its table has an empty chair. Resizing a round table where it stands moves none of its own guests
  whose square still has one of its chairs. Nobody is handed to another table, unless the two are joined
  before or after the change.
- **Keeping apart.** A pair has one warning exactly when both are seated nearer than their distance, at
  whatever tables. A chair is too near for a guest by the same measure. Marking a pair, unmarking it or
  setting its distance moves nobody and changes no other pair. Removing a guest moves nobody else, and
  ends only the pairs that they were in.
- **Seating the rest.** `f` moves nobody, adds no warning and seats nobody at a reserved table. A
  household's unseated members all get chairs at one table, or none of them does. The report is made
  from exactly those who are left.
- **Printouts.** The cards are made from every seated guest once, at their own table, and the guest
  list from every guest once. Each count of meals adds up to its seated guests, and has one line for
  each meal, with the number who chose it.
- **Reading a list.** The report is made from exactly the changes to the plan, and no seat, table,
  guest, pair or distance is lost.
- **Keeping the work.** Undo and redo lose no version of the plan, though a new change drops those that
  could be redone. Every change is marked for saving, and a file that's found to be unreadable or
  damaged isn't opened. Nothing writes a file but the save, the printouts and the copy that's left when
  a save fails.

## What's only tested
`stet test --scripts` tests the rest, and runs the built program on a banquet of 5,000.

- The tests press the keys and read the screen, with all its wording and shortening, and the text of
  the printouts and reports. Random sessions are checked against a slow model.
- They check where a round table's chairs stand, which piece gets a square that two want, the order,
  names and reservations of tables, and that a chair goes along with its piece.
- They check which chair a guest gets after losing one, or from `h` or `f`, and that `h` and `f` seat a
  household whenever the rules allow.
- They check who is in one household, which spellings count as the same, what alphabetical order is,
  and what a search finds.
- They check which lists, typed lengths and plans' files are accepted, and what is taken from them.
- They check that a plan, even an older one, reopens as it was left, and that neither a save nor a
  printout overwrites the wrong file. That includes a full disk, failed saves and two copies at once.

A few things are checked on every call: that a guest and a chair exist when one is put in the other,
that a pair is two different guests, and that two who are given a distance are kept apart. A slip there
would panic, and undo that key.
