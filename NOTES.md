# Notes

## Open questions
None.

## Rules that must always hold
1. Every guest is in exactly one chair or on the unseated list, even after tables are joined, moved
   or deleted. No two guests share a chair.
2. A change to the tables unseats nobody whose chair is still standing, or whose table has an empty
   chair on the square where they sat. Resizing or turning a piece unseats none of its guests while its
   table has any empty chair. Resizing a round table, with no move or turn, moves none of its own guests
   whose square still has one of its chairs.
3. Long tables that are pushed together are one table, with no chairs at the join. No chair stands
   in a table, in a wall or on another chair.
4. Two people who are best kept apart get a warning exactly when their chairs are nearer than their own
   distance, or the hall's if they have none, whichever tables those belong to.
5. Setting a pair's distance moves nobody, and changes no other pair.
6. No meal has two lines in one count, and the meal counts add up to the number seated.
7. Our work isn't lost: the plan reopens as we left it, and a file that can't be understood is never
   overwritten.
8. Reading a list into a plan that has guests changes nothing that its report doesn't name, and
   reports no change that it didn't make.
9. `f` never moves or unseats anybody, never adds a warning, and seats nobody at a reserved table.
10. `f` seats a household's unseated members all at one table, or else its report names every one of
    them. It names nobody who is seated.

## Other rules

### Tables and chairs
- The floor is a grid of 60 cm squares, and each chair stands on one. A wall is from 0.6 to 600 m long.
- A round table is 1.8 m across and has 4 to 12 chairs, spread as evenly as the grid allows. A long one
  is 0.6 m wide and of any length, with a chair at each end and every 0.6 m along both sides.
- Long tables join along any shared edge, but not at a corner. Round ones never join.
- A chair is left out where a wall or a table is in its way, and comes back, empty, when there's room. If
  two want one square, the older piece's stays, whichever table is older, and whoever sat there.
- Tables are numbered oldest first, so a join or a deletion renumbers the later ones. A joined table
  has the name of its oldest named piece.
- `R` reserves or frees all of a table's pieces, and each keeps that wherever it goes. A table is
  reserved if any of its pieces is. Only `f` heeds it.

### Who sits where
- After a change to the tables, the guests get their chairs in three steps, and any who are left are
  unseated. The hall shows the outcome before Enter, and the status line says who will be unseated.
  The warnings change only once the table is down.
  1. They keep their chair, which goes along with a piece that's moved or turned. At a resized round
     table that's their place around it, if it still has a chair. A shortened long one drops its last.
  2. They take an empty chair of the same table where theirs would have stood, or else where they sat.
     A table counts as the same if it was joined to theirs before the change, or is after it.
  3. Only if their piece was resized or turned, they take an empty chair of the table that it's now part
     of: the nearest to the square where they sat, and on a tie the upper, then the left. They choose in
     the order of the printed list.
- Seating a guest in a taken chair makes the two change places, even if one place is the unseated
  list. `h` seats a household at one table.

### Seating the rest with `f`
Here a table is one that isn't reserved, so a household's members at a reserved one don't hold the
others back. They still count for warnings.
- A *party* is a household's unseated members, or an unseated guest with no household. Its guests are in
  the order of the printed list, and its group is the first that any of them has.
- Parties take turns, and each sees those seated before it. Those with some of their household at a
  table go first. Then the larger go first, and ties go by their first guests in the printed list.
- At a table, a party takes successive empty chairs in the order that Space visits them, wrapping
  around. Any empty chair can be the start, if they all fit and none would get a warning, even about
  another of the party.
- Each member of the household at that table would be some distance from the nearest other member
  there. The best start makes the greatest of those distances least. All up to 1.5 m count as equal,
  and so does having no other member there. On a tie it's the one that puts them all in the shortest
  stretch of chairs, which may wrap around too, and then the earliest.
- A party with some of its household at tables may use only those. Among the tables with a start, it
  prefers one where somebody of its group sits, then the most empty chairs, then the lowest number. A
  seated guest counts by their own group, and having no group matches nobody.
- If no table has a start, the party stays unseated. The report says "too near somebody" if, at its
  turn, it was allowed a table with enough empty chairs. Otherwise it says "no room with their
  household" if some of them sit at a table, and else "no room". It goes by the printed list.
- The status line says "Seated 5 of 7.", counting those who were unseated, or "Everybody is seated." if
  there were none. If anybody is left, the next of them is selected, as after `h`.
- It takes under a second for 500 guests, but for the case under Limits in README.md.

### Keeping apart
- Distance is from the middle of one chair to the middle of the other, and exactly the chosen distance
  is far enough. Any can be from 1 to 1,000 m. A warning never stops anybody being seated by hand.
- A length is typed with a point or a comma and at most two decimals, so 1,000 is refused. It's shown
  as 6, 2.5 or 3.61.
- A warning says "back to back" only up to 1.8 m. That goes by the exact distance, so a pair at 1.897 m
  isn't, though it's shown as 1.8 m. It says "side by side" only up to 1.2 m, and only if no chair, even
  an empty one, stands on the square between the two. Otherwise those pairs are "at the same table" or
  "at different tables".
- A pair's own distance is the same from either side. It stays when the hall's changes, even if the two
  were equal. Unticking the pair or removing one of them forgets it.
- `d` lists the foes in the order of the printed list, each with `6 m` or `3 m (hall's)`. If there are
  none, the status line says "Gus Orr isn't kept apart from anybody." Enter asks for the distance,
  starting blank, and spaces alone are a blank. Enter saves it, Esc doesn't, and both go back to the
  same row.

### Names
- No two guests may have the same name. A guest's group stays on the form for the next guest.
- Case and invisible marks are ignored wherever names, households, meals or groups are compared or
  searched, and the apostrophes ', ‘ and ’ are one. A search looks at names and households, ignores
  spaces at its ends, and takes several as one. The printed list goes by last name and then first, and
  ignores accents, spaces and punctuation as well. A chair's initials skip invisible marks.

### Fitting the screen
- The status line names one or two guests, and counts three or more, as in "Unseats 4 guests".
- A line that's too wide is shortened with …, and keeps what matters most. A warning keeps all from its
  colon on, and "(keep 6 m)" is the last to go. The status line keeps the sentence that begins "Enter
  seats" or "Unseats", so what's before that is shortened, or left out if there's no room for a letter
  of it. In a warning, or in that sentence if it's too wide alone, the names give way, the longer first.
- A number that's too wide for its table is drawn as 1…, and the status line has all of it.

### Reading a guest list
- Guests are updated by name. A blank cell changes nothing, so only a row with both names can respell
  a guest.
- A list is refused whole if it has a mistake, such as two columns that match one heading, or a repeat
  of a heading that's ignored.
- The report begins with the ignored columns, in their order. Changes follow in the order of the rows:
  name, household, meal and then group. New pairs come last, each once, with its row's guest first. If
  the plan had no guests, only the ignored columns are given.
- The report calls a guest by their new name. Any respelling is a change, even of case alone, and a
  name that's only split another way is shown last name first.
- An empty report isn't shown. If there's no terminal, the report goes to standard error.

### Printing, undoing and saving
- The printed list includes the unseated. Seated guests with no meal are counted as "Not chosen", and
  so are those whose meal was typed that way.
- If a printout would replace the plan or the guest list that was read, none of the three is written.
- Each change is one step to undo, back to when the program was started. What changes nothing, such as
  an `f` that seats nobody or a distance that the pair already has, is no step.
- If a save fails, or another program has changed the file, the screen says NOT SAVED and the save is
  tried again. If it still fails at the end, the plan is left in the printouts' folder as
  unsaved-TIME.json, or else printed, and the exit code is 1.
- A plan's file is refused if it gives a distance to two who aren't kept apart, or two to one pair.
- An older plan opens with no groups, reservations or pairs' own distances if it had none. If only an
  invisible mark or an apostrophe sets a guest's name apart there, they open as, say, Ann Lee (3). The
  number is their place on the list, or the next that no earlier namesake has.
