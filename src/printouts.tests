import ./piece { Piece }
import ./samples { add_guest, ann, bob, cat, hall_of, long, plan_in, round, seat_at }

fn sample() -> Plan {
  var party = plan_in(hall_of([Piece { ..long(1, 1), name: "Top" }, round(12, 3), long(4, 1)]))
  seat_at(edit party, ann, 2, 2)
  seat_at(edit party, bob, 5, 0)
  seat_at(edit party, cat, 11, 1)
  party
}

test "a joined table has one card, with its guests in clockwise order" {
  expect text(sample(), :cards).starts_with("""
    ╭──────────────────────────────────────────────────────╮
    │                                                      │
    │                    T A B L E   1                     │
    │                         Top                          │
    │                          ~                           │
    │                    Bob Lee (Beef)                    │
    │                    Ann Lee (Fish)                    │
    │                                                      │
    ╰──────────────────────────────────────────────────────╯
    """)
  expect text(sample(), :cards).count("╭") == 2
}

test "no card is cut by the end of a page" {
  party = plan_in(hall_of([
    round(2, 2),
    round(6, 2),
    round(10, 2),
    round(14, 2),
    round(2, 8),
    round(6, 8),
    round(10, 8),
    round(14, 8),
    round(18, 8),
    round(22, 8),
  ]))

  // An empty card takes 7 of the 60 lines on a page.
  expect text(party, :cards).split('\x0c').map(page => page.count("╰")) == [8, 2]
}

test "the guest list has everybody, with their table" {
  expect text(sample(), :guests) == """
    GUEST LIST

    Abara, Dan .................................. Not seated
    Lee, Ann .................................. Table 1: Top
    Lee, Bob .................................. Table 1: Top
    Moss, Cat ...................................... Table 2

    """
}

test "alphabetical order ignores case, accents, spaces and punctuation" {
  var party = Plan(hall_of([]))
  for name in ["Zorn", "O'Neil", "Ødegaard", "Oates", "de Vries", "Éluard", "Dean", "Evans"] {
    add_guest(edit party, "Jo", name)
  }

  add_guest(edit party, "Nana", "")
  names =
    text(party, :guests).lines()[2..].map(line => line.cut_text(" ..").0.trim_suffix(", Jo") + "")
  expect names
    == ["Dean", "de Vries", "Éluard", "Evans", "Nana", "Oates", "Ødegaard", "O'Neil", "Zorn"]
}

test "the meal counts are given in all and for each table" {
  expect text(sample(), :meals) == """
    MEAL COUNTS

    Beef ................................................. 1
    Fish ................................................. 2
    Total seated ......................................... 3

    This leaves out 1 unseated guest.

    Table 1: Top
      Beef ............................................... 1
      Fish ............................................... 1

    Table 2
      Fish ............................................... 1

    """
}
