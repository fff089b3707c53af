# Reception Table Planner
Place round and long tables in a hall, seat the guests, and get a warning when two people who are
best kept apart are too near, even back to back at different tables. It prints table cards, an
alphabetical guest list and meal counts.

    · · · · · · · · · · · · · · · · · · · · · ·
    · · FA· CO· · ()()()· · · · · · · · · · · ·
    · VA▄████▄AO()▄████▄()· · ()()()()()()· · ·
    · · ██ 1██· · ██ 2██· · ()██ 3████████()· ·
    · Jd▀████▀ZO()▀████▀()· · ()()()()()()· · ·
    · · Rd· OO· · ()()()· · · · · · · · · · · ·

    ! Chidi Okafor and Victor Adeyemi: at the same table, 1.8 m

## Running it
    stet build
    tmp/main wedding.json --guests example-guests.csv

That opens the plan in wedding.json, or starts one, and saves each change there. It wants a terminal
of at least 80 by 24. `?` lists all the keys, and these are enough to begin:

| Key | What it does |
|-|-|
| `r` or `l`, arrows, Enter | Places a round or a long table. Before Enter, `t` turns it and `+` and `-` resize it. Guests whose chairs go take the table's empty ones. |
| `m`, `M`, `x` | Moves a table, pulls one piece out of it, or deletes it. Push long tables together to join them. |
| `R` | Reserves a table, such as the top table, or frees it. The hall shades it. |
| Space, then Enter or `h` | Goes to the next empty chair, and seats the selected guest or their household. |
| `f` | Seats the rest by household and group, as a first draft, and reports anybody who is left. |
| Tab | Goes to the guest list, where `k` says who to keep apart, `d` how far, and `e` edits a guest. |
| `a`, `/`, `w` | Adds guests, finds one, or visits each warning. |
| `s` | Sets the hall's size, and how far apart is far enough for a pair with no distance of their own. |
| `p` | Shows the three printouts, and writes them as text in printouts/, or the folder given by `--out`. |
| `z`, `y`, `q` | Undoes, redoes or quits. |

`d` lists everybody whom the selected guest is kept apart from. Enter gives that pair a distance of
their own, longer or shorter than the hall's, and a blank puts them back on the hall's. Their warning,
the `><` marks and `f` all go by it:

    ! Ann Lee and Dan Moss: at different tables, 3.6 m (keep 6 m)

`f` puts each household's unseated members at one table: with the rest of their household, or else
with somebody of their group, such as "University", or else at the emptiest. There it picks the run of
empty chairs that keeps each of them nearest to another. It moves nobody, adds no warning and leaves
reserved tables alone, and one `z` undoes it. NOTES.md has the exact rules.

To print one sheet without opening the screen, ask for `cards`, `guests` or `meals`:

    tmp/main wedding.json --print guests

`--guests` is optional. It takes a UTF-8 CSV file with the headings First name and Last name, and if
you like Household, Meal, Group and Keep apart, which has full names separated by semicolons. Case,
spaces, hyphens and underscores don't matter in a heading, but nothing else is guessed. So Keep-apart
is read, while Meal choice isn't, and is reported as `Ignored column: Meal choice`.

What the list says replaces changes that were made on the screen, and a report names each change:

    Ann Lee: meal Nut-free -> Beef
    Added Cat Moss
    Keep apart: Ann Lee and Bob Lee

The report opens over the hall, and the arrows scroll it. Enter or Esc closes it, and `z` then undoes
the whole reading. With `--print` it goes to standard error.

## Limits
- A guest list's column with no heading is dropped, and isn't reported.
- A name that's corrected on the screen becomes a second guest if the old list is read again.
- The last name stays on the guest form, so a second Enter adds a guest with only that name.
- "Too near somebody" counts a foe whom Enter would replace.
- Turkish capitals aren't matched, so Balık and BALIK are two meals, and Işık and IŞIK two names.
- Some Ukrainian, Serbian and Persian letters, such as І, Ј and پ, are printed after the end of their
  alphabets.

## What's proved
The proofs cover the plan and what's worked out from it. That each key asks for the right change, and
that the screen and the printouts show the result, is only tested. No proof rules out a panic.

**Seats**
- Every guest is in exactly one chair that's standing in the hall, or is on the unseated list once.
  No two share a chair. That holds after every change, and for a plan that's read from a file.
- A change to the tables leaves everybody in their chair if it's still standing. That goes by a chair's
  place at its piece. That the place goes along with a move or a turn is only tested.
- Resizing a round table, with no move or turn, moves none of its guests whose square still has one of
  its chairs.
- A change to the tables unseats nobody while their table has an empty chair on the square where they
  sat. It hands nobody to another table, unless the two are joined before or after the change. Which
  chair replaces a lost one is only tested.
- Resizing or turning a piece unseats none of its guests while its table has an empty chair. Those who
  lost their chairs take nobody else's. Who chooses first, and which chair, is only tested.
- Seating a guest affects only them and whoever was in that chair. Seating a household moves nobody
  who was already seated, and seats either all the rest of that household or nobody. Who is in a
  household, that they're seated whenever there's room, and which chairs they get, is only tested.
- The list beside the hall has every guest once, with the unseated first. Each heading is above the
  first of its guests, and has the right number.

**Seating the rest**
- `f` moves and unseats nobody, and changes nothing in the plan but seats. Nobody gets a chair at a
  reserved table.
- Two guests who are kept apart are too near after `f` only if they already were. That goes by their
  own distance, if they have one.
- A household's unseated members all get chairs at one table, or none of them does. The report is
  made from exactly the guests who are still unseated.
- Who is in a household, that a party is seated whenever the rules allow, and where, is only tested.
  So are the report's reasons, order and wording, and the count on the status line. Of choosing the
  chairs, only the measuring is proved: it finds the farthest that one of some chairs is from the
  nearest other.

**Tables and chairs**
- No piece stands outside the hall or on another, and a layout is refused for no other reason. A new
  piece never replaces one that's in the hall. That nothing else changes while it's carried is only
  tested.
- Two pieces are one table exactly when a chain of long pieces, each sharing an edge with the next,
  leads from one to the other. The tables are numbered from 1 with no gaps. Their order and their
  names are only tested.
- No chair stands outside the hall, on another chair or on a tabletop, so there's none at a join.
- Every place with room has a chair on it, and there are no other chairs. A long piece's places are
  the squares along its edges. Where a round piece's are, and that the older piece gets a square
  that two want, is only tested.

**Warnings**
- Two guests who are marked to be kept apart have one warning exactly when both are seated and their
  chairs are nearer than their own distance, or the hall's if they have none, at whatever tables. The
  warnings follow every change to the plan, but a table that's being carried doesn't count as moved
  until it's put down. Their wording, and shortening it to fit, is only tested.
- A chair is too near for a guest exactly when it's nearer to a seated foe than that pair's distance.
  Marking it with `><` is only tested.
- Setting a pair's distance gives them that one, whichever of the two is named first. It moves nobody,
  and changes no other pair. Setting the hall's distance changes no pair's own. That the box of `d`
  passes on the chosen pair and the typed distance is only tested.
- Marking or unmarking a pair changes that pair alone, whichever of the two is named first, and a newly
  marked pair has no distance of its own. Removing a guest ends their own feuds, and changes nobody
  else's feuds, distances or seat.

**Printouts**
- Every seated guest is on their own table's card once, and on no other. Nobody else is on a card.
- The guest list has every guest once, with their own table. What counts as alphabetical order is only
  tested.
- The meal counts add up to the number seated, both in all and across the tables. Each meal that a
  seated guest chose has a line with its name and the number who chose it, in all and at their table.
  No two lines of one count have names that are taken as the same, and that includes "Not chosen".

**Reading a guest list**
- The report is made from exactly the changes to the plan: each guest who was added, each name,
  household, meal and group that differs, and each new pair.
- Nothing else changes, and no seat, table, guest, feud or distance is lost.
- Which lists are accepted, and what is taken from them, is only tested. So are the report's wording
  and order, that it gives each change once, and that it's shown unless the plan had no guests.

**Keeping the work**
- Undo and redo lose no version of the plan, though a new change drops those that could be redone.
- Every change is marked for saving. That it's then saved is only tested.
- A plan's file that can't be read, or is found to be damaged, isn't opened. Finding the damage is only
  tested.
- A printout is written only after a check that it won't replace a protected file. That the plan and
  the guest list are the protected files is only tested.
- Nothing writes a file but the save, the printouts and the copy that's left when a save fails.

## What's checked as it runs
- That a guest and a chair exist when one is put in the other, that a feud is between two different
  guests, and that two who are given a distance are kept apart. A slip there would panic, and undo that
  key. A file or a guest list with such a mistake is refused before that.

## What's only tested
- Deciding that two spellings are the same name, household, meal or group, what alphabetical order
  is, and what a search finds.
- Moving, turning and resizing a piece. Where its guests then sit is checked against a slow model.
- The turns, tables, chairs and reasons of `f`, which are checked against a slow model on generated
  plans. It's timed in the built program, on several plans of 500 guests and one of 5,000.
- That `R` sets every piece of a table, and that a piece keeps its reservation.
- The keys and the screen. Random sessions are checked against a slow model, and so are the list,
  the warnings and the chairs that they draw.
- That a warning's words are true of the floor, for every two chairs of generated halls, and that the
  status line keeps its warning whole.
- The printouts' text, which is compared line by line with a plain tally on generated plans.
- A guest list's rows and headings, and the lengths that are typed in the settings or for a pair.
- That a plan reopens as it was left, and that a save never overwrites somebody else's file. That
  includes a full disk, failures during a save and the retry after them, and two copies at once.
- That an older plan opens with everybody on the same squares.
- A banquet of 5,000 is run through the built program, and so is a guest with 4,999 distances.
