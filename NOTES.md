# Notes

## Open questions
None.

## Rules that must always hold
1. Every guest is in exactly one chair or on the unseated list, even after tables are joined, moved
   or deleted. No two guests share a chair.
2. Nobody loses a seat while their chair is still standing, or while their table has an empty chair
   on the square where they sat.
3. Long tables that are pushed together are one table, with no chairs at the join. No chair stands
   in a table, in a wall or on another chair.
4. Two people who are best kept apart get a warning exactly when their chairs are nearer than their own
   distance, or the hall's if they have none, whichever tables those belong to.
5. No meal has two lines in one count, and the meal counts add up to the number seated.
6. Our work isn't lost: the plan reopens as we left it, and a file that can't be understood is never
   overwritten.
7. Reading a list into a plan that has guests changes nothing that its report doesn't name, and
   reports no change that it didn't make.
8. Resizing or turning a piece unseats none of its guests while its table still has an empty chair.
9. `f` never moves or unseats anybody, and seats nobody at a reserved table.
10. `f` never adds a warning.
11. `f` seats each party whole at one table, or else its report names every one of them, and nobody
    who is seated.
12. Setting a pair's distance moves nobody, and changes no other pair.
13. Resizing a round table, with no move or turn, moves nobody whose square still has one of its chairs.

## Other rules
- The floor is a grid of 60 cm squares, and each chair stands on one, so the distance that's judged is
  the one on the screen. A round table's chairs are spread only as evenly as the grid allows.
- A round table is 1.8 m across and has 4 to 12 chairs. A long one is 0.6 m wide and of any length,
  with a chair at each end and every 0.6 m along both sides. A wall is from 0.6 to 600 m long.
- Long tables join along any shared edge, but not at a corner. Round ones never join.
- A chair is left out where a wall or a table is in its way. If two want one square, the older
  piece's stays, whichever table is older, and even if a guest of another table sat there. That guest
  loses the chair, and the status line warns if they'll be unseated. Chairs come back, empty, when
  there's room again.
- Guests go along with a table that's moved or turned. When a round one is resized, each guest keeps
  their place around it, if that still has a chair. Shortening a long one drops its last chairs. The
  status line says who will be unseated before a table is put down.
- The status line names one or two guests. It counts three or more without naming them, as in
  "Unseats 4 guests".
- If the status line is too wide, the sentence that begins "Enter seats" or "Unseats" is kept whole.
  What comes before it is shortened with …, or left out if there's no room for a letter of it. If that
  sentence alone is too wide, its names are shortened as in a warning.
- A guest whose chair is left out or dropped takes an empty chair of the same table, if there's one
  where theirs would have stood, or else where they sat. A table counts as the same if it was joined
  to theirs before the change, or is after it.
- If a piece is put down at another size or facing another way, each of its guests who still has no
  chair takes an empty one of the table that it's now part of: the nearest to the square where they
  sat, and on a tie the upper, then the left. They choose in the order of the printed list. The hall
  shows this before Enter, and the warnings change once the piece is down. A move alone doesn't do this.
- Tables are numbered from 1 with no gaps, oldest first, so a join or a deletion renumbers the later
  ones. A joined table has the name of its oldest named piece.
- `R` reserves or frees all of a table's pieces, and each keeps that wherever it goes. A table is
  reserved if any of its pieces is. Only `f` heeds it, and the printouts don't show it.
- A number that's too wide for its table is drawn as 1…, and the status line has all of it.
- Distance is from the middle of one chair to the middle of the other. Exactly the chosen distance is
  far enough. The hall's starts at 3 m, and any can be from 1 to 1,000 m. A warning never stops anybody
  being seated.
- A warning says "back to back" only up to 1.8 m. That goes by the exact distance, so a pair at 1.897 m
  isn't, though it's shown as 1.8 m. It says "side by side" only up to 1.2 m, and only if no chair, even
  an empty one, stands on the square between the two. Otherwise those pairs are "at the same table" or
  "at different tables".
- If a warning is too wide for the screen, its names are shortened with …, the longer first, so that
  all from the colon on is whole.
- A length is typed with a point or a comma and at most two decimals, so 1,000 is refused.
- Seating a guest in a taken chair makes the two change places, even if one place is the unseated
  list. A household is seated at one table, all or none, and those already seated stay where they are.
- No two guests may have the same name. Case and invisible marks are ignored in names, households,
  meals and groups. There and in searches, the apostrophes ', ‘ and ’ are one.
- The printed order, searches and a chair's initials ignore invisible marks too. A search also ignores
  spaces at its ends, and takes several as one.
- A guest may have a group, which stays on the form for the next guest. The printouts don't show it,
  and a search doesn't look at it. A plan from before there were groups and reservations opens with none.
- If only such a mark or an apostrophe sets a saved guest's name apart, they open as, say, Ann Lee (3).
  The number is their place on the list, or the next that no earlier namesake has.
- The printouts are plain text that is ready for a printer.
- The printed list goes by last name and then first, ignoring case, accents, spaces and punctuation.
  It includes the unseated. Seated guests with no meal are counted as "Not chosen", and so are those
  whose meal was typed that way, in any case.
- Reading a guest list adds guests and feuds, and updates guests by name. It removes nothing, and a
  blank cell changes nothing, so only a row with both names can respell a guest. A list with a mistake
  is refused whole.
- A list is refused if two columns match one heading, or if it repeats a heading that's ignored.
- A list's report begins with the ignored columns, in their order. Changes follow in the order of the
  rows: name, household, meal and then group. New pairs come last, each once, with its row's guest first.
  If the plan had no guests, only the ignored columns are given.
- The report calls a guest by their new name. Any respelling is a change, even of case alone, and a
  name that's only split another way is shown last name first.
- An empty report isn't shown. If there's no terminal, the report goes to standard error.
- If a printout would replace the plan or the guest list that was read, none of the three is written.
- Undo goes back to when the program was started.
- If a save fails, or another program has changed the file, the screen says NOT SAVED and the save is
  tried again. If it still fails at the end, the plan is left in the printouts' folder as
  unsaved-TIME.json, or else printed, and the exit code is 1.

### A pair's own distance
- It's the same from either side, and may be longer or shorter than the hall's. The pair's warning, the
  `><` marks, "too near somebody" and `f` all go by it.
- It stays when the hall's distance changes, even if the two were equal, and when a list is read.
  Unticking the pair or removing one of them forgets it. A new pair has none, and nor has an older plan.
- `d` lists the selected guest's foes in the order of the printed list, each with `6 m` or
  `3 m (hall's)`. If there are none, the status line says "Gus Orr isn't kept apart from anybody."
- Enter asks for the distance, starting blank. It's typed, limited and refused as in the settings, and
  spaces alone are a blank. Enter saves it, Esc doesn't, and both go back to the same row of the box.
- Each change is one step to undo. Entering what the pair already has is no change.
- The pair's warning ends with it, as in "(keep 6 m)". It's shown as in the settings: 6, 2.5 or 3.61.
  However narrow the screen, the rest of the line is cut first. The printouts don't show it.
- A plan's file is refused if it gives a distance to two who aren't kept apart, or two to one pair.

### Seating the rest with `f`
Here a table is one that isn't reserved, so a household's members at a reserved one don't hold the
others back. They still count for warnings.
- A party is a household's unseated members, or an unseated guest with no household. Its guests are in
  the order of the printed list, and its group is the first that any of them has.
- Parties take turns, and each sees those seated before it. Those with some of their household at a
  table go first. Then the larger go first, and ties go by their first guests in the printed list.
- At a table, a party takes successive empty chairs in the order that Space visits them, wrapping
  around. Any empty chair can be the start, if they all fit and none would get a warning, even about
  another of the party.
- Each member of the household at that table would be some distance from the nearest other member
  there. The best start makes the greatest of those distances least. All up to 1.5 m count as equal,
  and so does having no other member there. On a tie it's the one that puts them all in the shortest
  stretch of chairs, which may wrap around too, and then the earliest.
- A party with some of its household at tables may use only those. Among the tables with a start, it
  prefers one where somebody of its group sits, then the most empty chairs, then the lowest number. A
  seated guest counts by their own group, and having no group matches nobody.
- If no table has a start, the whole party stays unseated. The report says "too near somebody" if, at
  its turn, it was allowed a table with enough empty chairs. Otherwise it says "no room with their
  household" if some of them sit at a table, and else "no room". It goes by the printed list.
- The status line says "Seated 5 of 7.", counting those who were unseated, or "Everybody is seated." if
  there were none. If anybody is left, the next of them is selected, as after `h`.
- It's one step to undo, or none if it seats nobody. It takes under a second for 500 guests.
