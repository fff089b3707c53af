// Placing, moving, joining, naming, reserving and deleting tables.
import ../grid { Square }
import ../printouts
import ../samples {
  ann, bob, cat, dan, hall_of, invited, long, plan_in, round, seat_at, squares_of,
}
import ./checks { expect_reopens }
import ./user { User, at_round_table, beside_ann, down, escape, left, right, seated_around, up }

test "a table is drawn with its number and its chairs" {
  var user = User()
  user.press("r\r")
  expect user.screen.contains("()▄████▄()") and user.screen.contains("Table 1")
  user.press("m++\r")
  expect user.app.plan.hall.chairs.size == 10
}

test "a table that doesn't fit can't be put down" {
  var user = User()
  user.press("r\rl\r")
  expect user.screen.contains("One table would be on top of another.")
  user.press(escape)
  expect user.app.carry is none and user.app.plan.hall.pieces.size == 1
}

test "a join says whom it will unseat, and can be undone" {
  var user = beside_ann()
  user.press("m" + right + right)
  expect user.screen.contains("Joins into one table with 14 chairs. Unseats Ann Lee.")
  user.press("\r")
  expect user.screen.contains("Unseated Ann Lee.") and user.app.plan.unseated() == [ann, cat, dan]
  user.press("z")
  expect user.app.plan.value == beside_ann().app.plan.value
  user.press("y")
  expect user.app.plan.hall.tables.all.size == 1
}

test "a guest in the corner of a new L is shown there, and stays there" {
  var plan = plan_in(hall_of([long(3, 1), long(3, 4, 3, :south)]))
  seat_at(edit plan, ann, 4, 4)
  var user = User(plan)
  user.press(up + up + "m" + down + down)
  expect user.screen.contains("()██AL()") and not user.screen.contains("Unseats")
  user.press("\r")
  expect user.screen.contains("()██AL()") and not user.screen.contains("Unseated Ann")
}

test "carrying a table past another unseats nobody" {
  var user = beside_ann()
  user.press("m" + right.repeat(12) + "t\r")
  expect user.app.plan.unseated() == [cat, dan]
  expect user.app.plan.place_of(bob)?.square == Square { x: 16, y: 3 }
}

test "nothing else changes the plan while a table is carried" {
  var user = beside_ann()
  user.press("m" + down + "\rm")
  before = user.app.plan.value
  user.press(each("z", "\tu", "u", "a", "k", "e", "s", "R", "f"))
  expect user.app.plan.value == before and user.app.dialog is none
}

test "a joined table moves and is deleted as one, and M pulls a piece out" {
  var user = beside_ann()
  user.press("m" + right + right + "\rm" + down + down + "\r")
  expect user.app.plan.hall.tables.all.size == 1
  user.press("x")
  expect user.app.plan.hall.pieces.is_empty() and user.app.plan.unseated().size == 4
  user.press("zM" + left.repeat(3) + "\r")
  expect user.app.plan.hall.tables.all.size == 2 and user.app.plan.hall.chairs.size == 16
}

test "a joined table can't be resized as one, and x deletes just the piece that M pulled out" {
  var plan = invited([long(3, 3), long(6, 3)], "Ann Lee, Bob Lee")
  seat_at(edit plan, ann, 3, 2)
  seat_at(edit plan, bob, 7, 2)
  var user = User(plan)
  user.press("m+")
  expect user.status() == "Resize one piece at a time. Press Esc, and then M."
  user.press(escape)
  user.press("Mx")
  expect user.status() == "Unseated Ann Lee. Press z to undo."
  expect user.app.plan.hall.pieces.values() == [long(6, 3)]
  expect squares_of(user.app.plan.value) == [none, (7, 2)]
}

test "three who are unseated by a move to the wall are counted, and not named" {
  var user = seated_around(long(3, 3), "Ann Lee, Bob Lee, Cat Lee", [(3, 4), (4, 4), (5, 4)])
  for (keys, status, unseated) in [
    ("m" + down.repeat(11), "Makes one table with 5 chairs. Unseats 3 guests.", 0),
    ("\r", "Unseated 3 guests. Press z to undo.", 3),
    ("z", "Undone.", 0),
    ("y", "Redone.", 3),
  ] {
    user.press(keys)
    expect user.status() == status and user.app.plan.unseated().size == unseated
  }
}

test "a joined table can be named, and the name taken off" {
  var user = beside_ann()
  user.press("m" + right + right + "\rnTop table\r")
  expect user.screen.contains("Table 1: Top table")
  user.press("n\x15\r")
  expect user.app.plan.hall.tables.all[0].title() == "Table 1"
}

test "R reserves a table or frees it, and both can be undone" {
  var user = at_round_table()
  user.press("R")
  expect user.screen.contains("Table 1, reserved, with 0 of 8 chairs taken.")
  expect user.screen.contains("()▄▒▒▒▒▄()")
  user.press(" ")
  expect user.screen.contains("Table 1, reserved, empty chair.")
  for (keys, is_reserved) in [("R", false), ("z", true), ("z", false), ("y", true)] {
    user.press(keys + " ")
    expect user.screen.contains("reserved") == is_reserved
    expect user.screen.contains("▒") == is_reserved
  }
}

test "R needs a table at the cursor" {
  var user = User(plan_in(hall_of([round(9, 3)])))
  user.press("R")
  expect user.screen.contains("There's no table here.") and user.app.revision == 0
}

test "seating by hand ignores a reservation, and so do the printouts" {
  var free = at_round_table(), reserved = at_round_table()
  free.press(" \r h")
  reserved.press("R \r h")
  expect reserved.app.plan.seats.size == 3 and reserved.app.plan.seats == free.app.plan.seats
  printout = each(printouts.Printout.all)
  expect printouts.text(reserved.app.plan.value, printout)
    == printouts.text(free.app.plan.value, printout)
}

test "a piece keeps its reservation, and R sets every piece of a joined table" {
  var user = beside_ann()
  user.press("Rm" + right + right + "\r")
  expect user.reserved_pieces() == [false, true]
  expect user.screen.contains("▒") and not user.screen.contains("█")
  user.press("R")
  expect user.reserved_pieces() == [false, false]
  user.press("R")
  expect user.reserved_pieces() == [true, true]
  user.press("M" + down.repeat(4) + "t+\rnTop\r")
  expect user.reserved_pieces() == [true, true] and user.app.plan.hall.tables.all.size == 2
  expect_reopens(user.app.plan.value)
}
