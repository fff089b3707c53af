import ./guest { Details, Guest }
import ./piece { Piece }
import ./samples {
  Sketch, add_guest, ann, bob, cat, cousins, hall_of, long, plan_in, round, seat_at, sketched_hall,
}

fn sample() -> Plan {
  var plan = plan_in(hall_of([Piece { ..long(1, 1), name: "Top" }, round(12, 3), long(4, 1)]))
  seat_at(edit plan, ann, 2, 2)
  seat_at(edit plan, bob, 5, 0)
  seat_at(edit plan, cat, 11, 1)
  plan
}

test "a joined table has one card, with its guests in clockwise order" {
  expect text(sample(), :cards).starts_with("""
    ╭──────────────────────────────────────────────────────╮
    │                                                      │
    │                    T A B L E   1                     │
    │                         Top                          │
    │                          ~                           │
    │                    Bob Lee (Beef)                    │
    │                    Ann Lee (Fish)                    │
    │                                                      │
    ╰──────────────────────────────────────────────────────╯
    """)
  expect text(sample(), :cards).count("╭") == 2
}

test "no card is cut by the end of a page" {
  plan = plan_in(hall_of([
    round(2, 2),
    round(6, 2),
    round(10, 2),
    round(14, 2),
    round(2, 8),
    round(6, 8),
    round(10, 8),
    round(14, 8),
    round(18, 8),
    round(22, 8),
  ]))

  // An empty card takes 7 of the 60 lines on a page.
  expect text(plan, :cards).split('\x0c').map(page => page.count("╰")) == [8, 2]
}

test "the guest list has everybody, with their table" {
  expect text(sample(), :guests) == """
    GUEST LIST

    Abara, Dan .................................. Not seated
    Lee, Ann .................................. Table 1: Top
    Lee, Bob .................................. Table 1: Top
    Moss, Cat ...................................... Table 2

    """
}

test "alphabetical order ignores case, accents, spaces and punctuation" {
  var plan = Plan(hall_of([]))
  for name in ["Zorn", "O'Neil", "Ødegaard", "Oates", "de Vries", "Éluard", "Dean", "Evans"] {
    add_guest(edit plan, "Jo", name)
  }

  add_guest(edit plan, "Nana", "")
  names =
    text(plan, :guests).lines()[2..].map(line => line.cut_text(" ..").0.trim_suffix(", Jo") + "")
  expect names
    == ["Dean", "de Vries", "Éluard", "Evans", "Nana", "Oates", "Ødegaard", "O'Neil", "Zorn"]
}

test "an invisible mark doesn't put Baker after Young" {
  plan = samples.with_mark_before_baker(each("\u{200b}", "\u{feff}"))
  lines = text(plan, :guests).lines()[2..]
  for index, name in ["Adams, Ann", "Baker, Bob", "Cole, Cy", "Young, Zoe"] {
    expect lines[index].contains(name)
  }
}

test "guests with one last name are listed by their first" {
  var plan = Plan(hall_of([]))
  for name in ["Zoe", "Émile", "Al"] { add_guest(edit plan, name, "Lee") }
  expect wording(text(plan, :guests))[1..]
    == ["Lee, Al Not seated", "Lee, Émile Not seated", "Lee, Zoe Not seated"]
}

test "the meal counts are given in all and for each table" {
  expect text(sample(), :meals) == """
    MEAL COUNTS

    Beef ................................................. 1
    Fish ................................................. 2
    Total seated ......................................... 3

    This leaves out 1 unseated guest.

    Table 1: Top
      Beef ............................................... 1
      Fish ............................................... 1

    Table 2
      Fish ............................................... 1

    """
}

test "the printouts don't show a group" {
  var plan = cousins()
  plan.put_guest(ann, Guest(Details { ..plan.guests[ann].details, group: "Choir" }))
  printout = each(Printout.all)
  expect text(plan, printout) == text(cousins(), printout)
}

// What a sheet should say of one guest.
data Entry { first_name: Text, meal: Text, table_number: Int? }

// Seats a guest in each chair that's picked, unless it's taken.
fn banquet(sketches: [Sketch], picks: [u8]) -> (Plan, List<Entry>) {
  var plan = Plan(sketched_hall(sketches)), entries = List<Entry>()
  chairs = plan.hall.chairs.keys()
  for index, pick in picks {
    var entry = Entry {
      first_name: "G{index.zero_pad(2)}",
      meal: ["Beef", "Fish", ""][Int(pick) % 3],
      table_number: none,
    }

    id = plan.unused_guest_id()
    add_guest(edit plan, entry.first_name, "Lee", meal: entry.meal)
    if chairs.get((Int(pick) + 5 * index) % (chairs.size + 1)) is some(chair)
        and plan.occupant(chair) is none {
      plan.seat(id, chair)
      entry.table_number =
        plan.hall.tables.all.first_where(joined => joined.pieces.has(chair.piece))?.number
    }

    entries.push(entry)
  }

  (plan, entries)
}

// A sheet's lines, without the frames, dots and blanks.
fn wording(sheet: Str) -> List<Text> {
  var plain = Text(sheet)
  for mark in ["╭", "─", "╮", "│", "╰", "╯", "~", ".", "\x0c"] { plain = plain.replace(mark, "") }
  plain.lines().map(line => line.words().list().join(" ")).filter(line => not line.is_empty())
}

fn tally(entries: [Entry]) -> List<Text> {
  var lines = List<Text>()
  for (meal, label) in [("Beef", "Beef"), ("Fish", "Fish"), ("", "Not chosen")] {
    count = entries.count(entry => entry.meal == meal)
    if count > 0 { lines.push("{label} {count}") }
  }

  lines
}

test "each card has the guests of its table, and nobody else" (
  sketches: List<Sketch>,
  picks: [u8; 12],
) {
  (plan, entries) = banquet(sketches, picks)
  cards = text(plan, :cards).split_text("╭").map(card => wording(card))[1..]
  expect cards.size == plan.hall.tables.all.size
  for index, lines in cards {
    expect lines[0] == "T A B L E {index + 1}"
    expect lines[1..].sorted()
      == entries
        .filter(entry => entry.table_number == index + 1)
        .map(entry => if entry.meal.is_empty() {
          "{entry.first_name} Lee"
        } else {
          "{entry.first_name} Lee ({entry.meal})"
        })
  }
}

test "the guest list sends everybody to their own table" (sketches: List<Sketch>, picks: [u8; 12]) {
  (plan, entries) = banquet(sketches, picks)
  expect wording(text(plan, :guests))[1..] == entries.map(entry => match entry.table_number {
    some(number) => "Lee, {entry.first_name} Table {number}"
    none => "Lee, {entry.first_name} Not seated"
  })
}

test "the printed meal counts are those of a plain tally" (
  sketches: List<Sketch>,
  picks: [u8; 12],
) {
  (plan, entries) = banquet(sketches, picks)
  seated = entries.filter(entry => entry.table_number is not none)
  var expected = tally(seated)
  expected.push("Total seated {seated.size}")
  left_out = entries.size - seated.size
  if left_out > 0 {
    expected.push("This leaves out {left_out.with_noun("unseated guest", "unseated guests")}")
  }

  for number in 1..=plan.hall.tables.all.size {
    lines = tally(seated.filter(entry => entry.table_number == number))
    if lines.is_empty() { continue }
    expected.push("Table {number}")
    expected.append(lines)
  }

  expect wording(text(plan, :meals))[1..] == expected
}
