// Seating guests and households by hand.
import ../grid { Square }
import ../plan { Plan }
import ../samples {
  add_guest, ann, bob, cat, dan, hall_of, long, plan_in, round, seat_at, squares_of,
}
import ./user { User, at_round_table, down, left, right }

test "Space and Enter seat the list, around the table" {
  var user = at_round_table()
  user.press(" ")
  expect user.screen.contains("Table 1, empty chair. Enter seats Dan Abara here.")
  user.press("\r \r \r \r")
  expect user.app.plan.unseated().is_empty() and user.screen.contains("AL· BL")
  expect user.screen.contains("DA▄████▄CM")
}

test "a seated guest is picked with g, and changes places or gets up" {
  var user = at_round_table()
  user.press(" \r \rg" + left + down + "\r")
  expect user.screen.contains("Ann Lee and Dan Abara changed places.")
  user.press("u")
  expect user.app.plan.seats.keys() == [dan] and user.app.selected() == ann
}

test "Enter in the list goes to a chair, and Enter again sits in it" {
  var user = at_round_table()
  user.press("\t" + down.repeat(3) + "\r\r")
  expect user.app.plan.seats.keys() == [cat] and user.app.selected() == dan
}

test "a household is seated together, or not at all" {
  var user = at_round_table()
  user.press(" \r h")
  expect user.app.plan.unseated() == [cat] and user.app.selected() == cat

  var plan = plan_in(hall_of([long(3, 3, 1), round(3, 1), round(3, 5)]))
  seat_at(edit plan, dan, 2, 3)
  var crowded = User(plan)
  crowded.press("h")
  expect crowded.screen.contains("There isn't room here for Ann Lee and Bob Lee: 1 chair is empty.")
  expect crowded.app.plan.value == plan
}

test "a household takes the chairs nearest the cursor" {
  var user = User(plan_in(hall_of([long(1, 4, 8)])))
  user.app.select(ann)
  user.press(right.repeat(2) + "h")
  expect user.screen.contains("()()()BLAL()()()")
}

test "guests with no household aren't taken for one" {
  var plan = plan_in(hall_of([round(3, 3)]))
  add_guest(edit plan, "Eve", "Poe")
  var user = User(plan)
  user.press("h")
  expect user.app.plan.seats.keys() == [dan]
}

// Ann and Bob are at table 2, and Cy is unseated.
fn with_the_mill_seated() -> User {
  var plan = Plan(hall_of([round(3, 3), round(9, 3)]))
  add_guest(edit plan, "Ann", "Lee", "Mill")
  add_guest(edit plan, "Bob", "Lee", "Mill")
  add_guest(edit plan, "Cy", "Cole")
  seat_at(edit plan, ann, 7, 2)
  seat_at(edit plan, bob, 8, 1)
  User(plan)
}

test "Enter needs a chair, and Space finds one at the cursor's table before any other" {
  var user = with_the_mill_seated()
  user.move_to(0, 0)
  expect user.status() == "2 of 3 guests are seated, and there are 16 chairs."
  user.press("\r")
  expect user.status() == "There's no chair here. Space goes to an empty one."
  user.move_to(9, 3)
  user.press(" \r")
  expect squares_of(user.app.plan.value) == [(7, 2), (8, 1), (10, 1)]
}

test "a guest who is found by their household is the one that h and x go by" {
  var user = with_the_mill_seated()
  user.press("/mill{down}\r")
  expect user.app.cursor == Square { x: 8, y: 1 } and user.status() == "Table 2, Bob Lee."
  user.press("h")
  expect user.status() == "All of Bob Lee's household are seated."
  user.press("\tx")
  expect user.status() == "Removed Bob Lee. Press z to undo."
}
