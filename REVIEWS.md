# Reviews

## 2027-01-07, at 04653b4
I read the code, and drove the built program on a terminal. I tried the box of `d` with odd lengths,
keys typed ahead, undo and reopening; some 25 odd guest lists, and names in many alphabets; joining
and resizing tables at walls; plans that were cut short, linked, replaced in use or open twice;
signals and a closed terminal just after a change; printing over the guest list; `f` on 500 guests
with up to 62,500 pairs (0.11 s at most); and 90,000 random keys on screens from 10 by 3 up. I saw
no panic, no lost file, and no wrong warning or total. There are three bugs, and none is in `d`.

Squares are (across, down), from (0, 0). The screen is 80 by 24.

### 1. Adding a chair to a round table unseats a guest whose chair is still there
**Input.** Start a new plan with `--guests` and this list:

    First name,Last name
    Ann,Lee
    Bob,Lee
    Cat,Moss
    Dan,Moss
    Eve,Orr
    Fay,Orr

Press `r`, Up, Up, Enter, which stands a round table against the top wall, and `f`, which fills its six
chairs. Then press `m`, `+`, Enter.

**Right answer.** All six are still seated. The same six chairs stand on the same six squares, and
NOTES.md's rule 2 says "Nobody loses a seat while their chair is still standing".

**What it did.** It said "Unseats Bob Lee." and then "Unseated Bob Lee.", gave his chair at (5, 0) to
Cat, moved the other four one chair along, and left the chair at (1, 0) empty.

    · AL▄████▄BL·        · ()▄████▄CM·
    · · ██ 1██· ·   ->   · · ██ 1██· ·
    · FO▀████▀CM·        · AL▀████▀DM·
    · · EO· DM· ·        · · FO· EO· ·

Away from a wall, `+` moves guests too, and doesn't say so. At a round of eight at (3, 3), a guest at
(4, 5) goes to (5, 4), though all eight chairs stay where they were. That took her from 2.5 m to
1.6 m from a foe at (7, 2).

### 2. An invisible mark puts a guest after Z in the printed list, and hides them from a search
**Input.** Read this list, where `<200B>` is a zero-width space, as pasted text may have. Use
`--print guests`, and then on the screen press `/` and type `Bob Baker`.

    First name,Last name
    Ann,Adams
    Bob,<200B>Baker
    Cy,Cole
    Zoe,Young

**Right answer.** Adams, Baker, Cole, Young, and the search finds Bob. SPEC.md asks for an alphabetical
list, and NOTES.md says that invisible marks are ignored in names.

**What it did.** It printed Baker last, after Young, with nothing on the page to show why. The search
found nobody, though adding Bob Baker with `a` is refused as "already on the list". U+FEFF does the
same. U+200C misfiles a name too, and U+200B at the end of a first name hides it from a search for
the full name.

### 3. The newer table takes a chair from the older one, and unseats its guest
**Input.** Start a new plan with one guest, Ann Lee.
1. `l`, Enter places table 1.
2. Shift-Down, Right three times, `l`, Enter places table 2.
3. Shift-Up, `l`, Enter lengthens table 1 with a second piece. Down, Enter seats Ann there, at (6, 4).
4. Down four times, `m`, Up three times, Enter moves table 2 so that both want (6, 4).

**Right answer.** Ann keeps her chair. NOTES.md says "If two want one square, the older table's stays",
and table 1 is the older.

**What it did.** It said "Unseats Ann Lee.", and (6, 4) became "Table 2, empty chair". README.md says
"the older piece", so the two pages disagree, and the owner may prefer to change the note.

### For the owner to decide
I saw each of these. They may be deliberate, or lie in a gap that README.md or NOTES.md names.
- **A column with no heading is dropped without a word.** With the headings `First name,Last name,Meal,`
  and the row `A,B,Beef,no nuts`, the allergy is lost and the report is empty.
- **Making a long table longer can unseat the guest at its end.** If `+` takes that end up to a wall,
  they're unseated, after the warning, though the table has just gained two empty chairs. Only a
  smaller piece's guests are given another chair.
- **The status line loses its end at 80 columns.** It showed "Joins into one table with 10 chairs. Unseats
  Christopher Featherstonehaugh and …", so the second guest wasn't named before Enter. At a table named
  University friends, "too near somebody" was cut to "too …".
- **"Too near somebody" counts the foe who would be replaced.** With Ann unseated and the cursor on Dan,
  her only foe, it says so, though Enter unseats Dan and leaves no warning.
- **Turkish capitals aren't taken as the same word.** Balık and BALIK get two lines in the meal counts,
  and Ali Işık and ALI IŞIK are two guests, though NOTES.md says that case is ignored.

## 2027-01-07, second review, at a6d31c9
The code is as it was in the review above, whose three bugs are still open. I read it, and tried what
that review doesn't list, in the built program:
- Guest lists with other separators, stray quotes, wrong row lengths, other encodings, a 200 KB name and
  some 1,100 odd characters, and one from a pipe. The printed order in Latin, Cyrillic, Greek and Persian.
- Plans that were edited by hand, with unknown or repeated fields and huge numbers. They're refused, and
  left as they were.
- The options in other orders, awkward `--out` folders, and a plan in a folder that doesn't exist.
- The forms, pasting, searches, odd wall lengths, `w`, a report with wrapped lines, and Ctrl-Z.
- `f` at L, U and E shapes, and at a long table against a wall.
- 500 guests with 62,500 pairs. That plan takes 3 s to open and print, or 8 s if its list is read again.

I saw no panic, no lost work, and no missed warning or wrong total. There's one new bug, a small one.

### 4. Common Ukrainian, Serbian and Persian names are printed after the end of the alphabet
**Input.** Start a new plan with `--guests` and this list, and use `--print guests`.

    First name,Last name
    Олег,Яковенко
    Іван,Іваненко
    Анна,Бондар
    Петро,Коваль
    Ольга,Євтушенко

**Right answer.** Бондар, Євтушенко, Іваненко, Коваль, Яковенко. SPEC.md asks for an alphabetical list. In
Ukrainian, Є and І come before К, and Я is the last letter.

**What it did.** It printed Бондар, Коваль, Яковенко, Євтушенко, Іваненко, so two guests aren't where
they'd look for their table. Serbian Јовановић, Ђорђевић and Ћирић likewise come after Шарић, and Persian
پارسا after هاشمی. The Russian and Greek names that I tried were in order, and so were Ł, Ø and Đ.

### For the owner to decide
I saw each of these. They follow the rules as they're written, or no rule covers them.
- **`f` can put a couple at opposite ends of a long table, with empty chairs beside both.** Read a list
  of Ann and Bob Lee, of one household. Press `l`, Up three times, `+` nine times and Enter, which stands
  a table along the top wall. Left and Enter seat Ann at its end, (2, 0). `f` then puts Bob at (15, 0),
  7.8 m away, though (3, 1) is empty. A stretch of chairs "may wrap around", even where a wall has taken
  the chairs between. The two tips of a U count as neighbors too: of 26 couples at an empty U, one was
  seated 7.2 m apart, with no report. This is the one that I'd change first.
- **Correcting a name on the screen makes two guests of one at the next reading.** Read a list with Jon
  Lee, seat him, and change him to John with `e`. Start again with `--guests`, as in README.md's command.
  The report says only "Added Jon Lee". After `f` he has two chairs, and two meals are counted.
- **Enter twice on the form adds a guest who doesn't exist.** Press `a`, type Ann, Tab, Lee, and press
  Enter twice. The last name stays on the form, so the second Enter adds a guest called Lee. It does say
  "Added Lee."
- **Turning a round table by a wall unseats guests, though every chair is where it was.** With bug 1's
  six guests seated, `m`, `t`, Enter unseats Ann Lee and Fay Orr, and leaves two of the six chairs empty.
  Guests "go along" with a turn, but rule 2 can be read as forbidding this.
- **A stray space spoils a search.** `/` doesn't find Ann Lee if there's a space before or after her full
  name, or two within it, though names are tidied when they're entered.
- **A warning's words can mislead, though its distance is right.** Two guests along a long table, with a
  third between them, are "side by side, 1.2 m". Two with a whole round table between them are "back to
  back, 4.8 m (keep 6 m)".
