// Seating the rest with f. Its choice of chairs is tested in ../first_draft.tests.
import unicode
import ../plan { Plan }
import ../printouts
import ../samples { ann, hall_of, invited, long, named, round, seat_at, squares_of }
import ./user { User, down, escape, right, up }

fn User.report(self) -> List<Text> {
  some(:report(_, lines)) = @app.dialog else return []
  for line in lines.value { expect @screen.contains(line) }
  lines.value
}

test "f seats the rest from the hall or the list, and one z undoes it" {
  plan =
    invited([round(3, 3), round(9, 3)], "Ann Lee, Bob Lee, Cat Lee, Dan Moss, Eva Moss, Fay Dunn")
  var user = User(plan)
  user.press(each("f", "\tf"))
  expect squares_of(user.app.plan.value) == [(1, 2), (2, 1), (4, 1), (7, 2), (8, 1), (10, 1)]
  expect user.screen.contains("Seated 6 of 6.") and user.app.dialog is none
  user.press("f")
  expect user.screen.contains("Everybody is seated.")
  user.press("z")
  expect user.app.plan.value == plan
}

test "an f that seats nobody says why, and leaves nothing to undo" {
  var plan = invited([round(3, 3), round(8, 3)], "Ann Lee, Dan Moss, Eva Moss")
  seat_at(edit plan, ann, 5, 2)
  plan.set_feud(ann, named(plan, "Dan"), true)
  plan.set_apart_cm(400)
  var user = User(plan)
  user.press("f")
  expect user.screen.contains("Seated 0 of 2.")
  expect user.report() == ["Dan Moss: too near somebody", "Eva Moss: too near somebody"]
  user.press(each("\r", escape))
  user.press("z")
  expect user.screen.contains("There's nothing to undo.")
}

test "f reports those who are left, in the order of the printed list" {
  var plan = invited(
    [round(3, 3, 4), round(9, 3, 4)],
    "Ann Lee, Gus Orr, Hal Orr, Fay Dunn, Kit Moss, Jon Moss, Ida Moss, Eva Moss, Dan Moss, Cat Lee, Bob Lee",
  )
  for (name, x, y) in [("Ann", 3, 1), ("Gus", 5, 3), ("Hal", 3, 5)] {
    seat_at(edit plan, named(plan, name), x, y)
  }

  var user = User(plan)
  user.press("f")
  expect squares_of(user.app.plan.value)[..4] == [(3, 1), (5, 3), (3, 5), (9, 1)]
  expect user.screen.contains("Seated 1 of 8.")
  expect user.report() == [
    "Bob Lee: no room with their household",
    "Cat Lee: no room with their household",
    "Dan Moss: no room",
    "Eva Moss: no room",
    "Ida Moss: no room",
    "Jon Moss: no room",
    "Kit Moss: no room",
  ]
  expect user.app.selected() == named(plan, "Cat")
}

test "f leaves a joined table alone until its reserved piece is pulled away" {
  var user = User(invited([long(2, 2), long(5, 8)], "Dan Moss, Eva Moss"))
  user.press(right.repeat(2) + down.repeat(5) + "Rm" + up.repeat(6) + "\rf")
  expect user.report() == ["Dan Moss: no room", "Eva Moss: no room"]
  user.press("\rM" + down.repeat(6) + "\rf")
  expect user.reserved_pieces() == [false, true]
  expect squares_of(user.app.plan.value) == [(2, 1), (3, 1)]
}

test "f seats a guest with one name, and one whose name widens the table's card" {
  var user = User(Plan(hall_of([round(3, 3)])))
  user.press("aNana\r" + escape)
  user.press("f")
  expect squares_of(user.app.plan.value) == [(1, 2)] and user.mark_at(1, 2) == "Na"

  (first, last) = ("a".repeat(30), "b".repeat(29))
  user.press("a{first}\t{last}\r" + escape)
  user.press("f")
  expect squares_of(user.app.plan.value) == [(1, 2), (2, 1)]
  card = printouts.text(user.app.plan.value, :cards)
  expect card.trim().lines().all(line => unicode.display_width(line) == 66)
  expect card.contains("│  {first} {last}  │")
}
