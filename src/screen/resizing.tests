// Resizing and turning a piece, and where its guests then sit.
import ../samples { ann, cat, long, round, squares_of }
import ./checks { expect_chairs_shown }
import ./user { User, seated_around }

test "a round table goes up to twelve chairs, and no further" {
  var user = User()
  user.press("r====")
  expect user.status() == "Makes one table with 12 chairs."
  user.press("=")
  expect user.status() == "It doesn't come in that size."
  user.press("\r")
  expect user.app.plan.hall.pieces.values() == [round(3, 3, 12)]
}

fn three_lees() -> User {
  seated_around(round(3, 3), "Ann Lee, Bob Lee, Cat Lee", [(2, 1), (1, 4), (1, 2)])
}

test "a round of eight with three guests goes down to six, and unseats nobody" {
  var user = three_lees()
  before = user.app.plan.value
  user.press("m--")
  expect user.screen.contains("Makes one table with 6 chairs.")
    and not user.screen.contains("Unseats")
  expect_chairs_shown(user)
  user.press("\r")
  expect squares_of(user.app.plan.value) == [(2, 1), (1, 3), (4, 1)]
  user.press("z")
  expect user.app.plan.value == before
}

test "a table that's too small unseats only those who come last on the printed list" {
  var user = seated_around(round(3, 3), "Ann Lee, Bob Lee, Cat Lee, Dan Lee, Eve Lee", [
    (2, 1),
    (1, 4),
    (1, 2),
    (4, 1),
    (5, 2),
  ])
  user.press("m----")
  expect user.screen.contains("Makes one table with 4 chairs. Unseats Eve Lee.")
  expect_chairs_shown(user)
  user.press("\r")
  expect user.screen.contains("Unseated Eve Lee.") and user.app.plan.unseated().size == 1
  expect squares_of(user.app.plan.value) == [(3, 1), (1, 3), (3, 5), (5, 3), none]
}

test "a warning follows a guest to their new chair at a smaller table" {
  var user = three_lees()
  user.app.toggle_feud(ann, cat)
  user.press("m--\r")
  expect user.screen.contains("! Ann Lee and Cat Lee: side by side, 1.2 m")
}

test "a full round of eight is made seven, and only the two whose chairs go are affected" {
  var user = seated_around(
    round(3, 3),
    "Ann Lee, Bob Lee, Cat Lee, Dan Lee, Eve Lee, Fay Lee, Gus Lee, Hal Lee",
    [(2, 1), (4, 1), (5, 2), (5, 4), (4, 5), (2, 5), (1, 4), (1, 2)],
  )
  user.press("m-")
  expect user.screen.contains("Makes one table with 7 chairs. Unseats Fay Lee.")
  user.press("\r")
  expect squares_of(user.app.plan.value)
    == [(2, 1), (4, 1), (5, 2), (5, 4), (3, 5), none, (1, 4), (1, 2)]
}

test "a full round of ten is made eleven, and the guest whose chair goes takes a new one" {
  squares = [(3, 5), (2, 1), (3, 1), (4, 1), (5, 2), (5, 4), (4, 5), (2, 5), (1, 4), (1, 2)]
  names = "ABCDEFGHIJ".char_list().map(letter => "{letter} Lee").join(",")
  var user = seated_around(round(3, 3, 10), names, squares)
  before = squares_of(user.app.plan.value)
  user.press("m+\r")
  after = squares_of(user.app.plan.value)
  expect after[0] == (1, 3) and after[1..] == before[1..]
}

// A round of eight stands against the top wall, and its six chairs are taken.
fn six_by_the_wall() -> User {
  seated_around(round(3, 1), "Ann Lee, Bob Lee, Cat Moss, Dan Moss, Eve Orr, Fay Orr", [
    (1, 0),
    (5, 0),
    (5, 2),
    (4, 3),
    (2, 3),
    (1, 2),
  ])
}

test "a round table by a wall is made larger, and everybody stays where they were" {
  var user = six_by_the_wall()
  for key in ["m", "+", "\r"] {
    user.press(key)
    expect not user.screen.contains("Unseats") and not user.screen.contains("Unseated Bob")
  }

  expect user.app.plan.hall.pieces.values() == [round(3, 1, 9)]
  expect squares_of(user.app.plan.value) == [(1, 0), (5, 0), (5, 2), (4, 3), (2, 3), (1, 2)]
}

test "a round table by a wall is turned, and those who'd be in the wall take the empty chairs" {
  var user = six_by_the_wall()
  user.press("mt")
  expect not user.screen.contains("Unseats")
  expect_chairs_shown(user)
  user.press("\r")
  expect squares_of(user.app.plan.value) == [(5, 0), (4, 3), (2, 3), (1, 2), (1, 0), (5, 2)]
}

test "a long table is lengthened up to a wall, and the guest at its end moves to its side" {
  var user = seated_around(long(21, 2), "Ann Lee", [(24, 2)])
  before = user.app.plan.value
  user.press("m+\r")
  expect user.app.plan.hall.pieces.values() == [long(21, 2, 4)]
  expect squares_of(user.app.plan.value) == [(24, 1)]
  user.press("z")
  expect user.app.plan.value == before
}
