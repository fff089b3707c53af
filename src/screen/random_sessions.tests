// Generated keys, distances and screen sizes, which are checked against the slow models.
import ../guest { GuestId }
import ../plan { ApartCm, Plan }
import ../samples { Few, ann, bob, cat, dan, hall_of, long, plan_in, round, seat_at }
import ./checks {
  expect_chairs_shown, expect_consistent, expect_list_shown, expect_reopens, expect_warnings_shown,
}
import ./user { User, down, escape, left, right, up }

// Whole gestures as well as single keys, so that a short run gets things done.
const gestures: [Str; 39] = [
  up,
  down,
  left,
  right,
  "\r",
  "\t",
  escape,
  " ",
  " \r",
  " h",
  "g",
  "u",
  "x",
  "z",
  "y",
  "w",
  "m",
  "M",
  "R",
  "f",
  "t",
  "+",
  "-",
  "r",
  "l",
  "l\r",
  "m\x1b[C\r",
  "m\x1b[D\r",
  "M\x1b[A\r",
  "Mt\r",
  "M-\r",
  "\tk\r\x1b\t",
  "\td\r4.2\r\x1b\t",
  "\td\x1b[B\r1.2\r\x1b\t",
  "\td\r\r\x1b\t",
  "aJo\r\x1b",
  "s\x155\r\x1b",
  "/\r",
  "p\x1b",
]

fn crowded() -> Plan {
  var plan = plan_in(hall_of([long(3, 3, 2), long(6, 3, 2), round(4, 7)]))
  seat_at(edit plan, ann, 5, 3)
  seat_at(edit plan, bob, 3, 4)
  seat_at(edit plan, cat, 3, 5)
  plan.set_feud(bob, cat, true)
  plan.set_feud(ann, dan, true)
  plan
}

test "whatever is pressed, everything adds up, and can be undone" (choices: [u8; 25]) {
  set_time_limit(120s)
  var user = User(crowded())
  for choice in choices {
    user.press(gestures[Int(choice) % gestures.size])
    expect_consistent(user.app)
    if user.app.dialog is none {
      expect_list_shown(user)
      expect_warnings_shown(user)
      expect_chairs_shown(user)
    }
  }

  expect_reopens(user.app.plan.value)
  user.press(escape + escape + "z".repeat(2 * choices.size))
  expect user.app.plan.value == crowded()
}

// Somebody sets the distance from one guest to another. At a `length` of 0 it's left blank.
data DrawnEntry { guest: Few, row: Few, length: Few }

test "whichever distances are entered, each changes only its own pair" (entries: [DrawnEntry; 6]) {
  set_time_limit(120s)
  var plan = crowded()
  plan.set_feud(ann, bob, true)
  plan.set_feud(ann, cat, true)
  foes_by_row: [(GuestId, List<GuestId>); 4] = [
    (ann, [dan, bob, cat]),
    (bob, [ann, cat]),
    (cat, [ann, bob]),
    (dan, [ann]),
  ]

  var user = User(plan), expected = plan.feuds
  user.press("\t")
  for entry in entries {
    (id, foes) = foes_by_row[entry.guest % 4]
    row = entry.row % foes.size
    own_cm = ApartCm.of(if entry.length == 0 { 0 } else { 60 + 60 * entry.length })
    typed: Text = if own_cm is some(cm) { "{cm / 100}.{cm / 10 % 10}" } else { "" }
    user.app.select(id)
    user.press("d{down.repeat(row)}\r{typed}\r{escape}")

    for edit feud in expected {
      if [feud.first, feud.second].sorted() == [id, foes[row]].sorted() { feud.own_cm = own_cm }
    }

    expect user.app.plan.feuds == expected and user.app.plan.seats == plan.seats
    expect_consistent(user.app)
    expect_warnings_shown(user)
    expect_chairs_shown(user)
  }

  expect_reopens(user.app.plan.value)
}

test "a screen of any size can be drawn" (columns: u8, rows: u8) {
  var user = User(crowded())
  user.session.resize((Int(columns), Int(rows % 64)))
  for keys in ["", "m", "\x1b?", "\x1bp", "\x1b/", "\x1ba", "\x1b\td", "\r"] { user.press(keys) }
}
