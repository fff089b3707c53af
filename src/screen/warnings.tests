// Keeping guests apart: the warnings, and the marks on the chairs.
import ../samples {
  ann, bob, cat, cousins, dan, hall_of, invited, long, named, plan_in, round, seat_at, squares_of,
}
import ../wording
import ./checks { expect_warnings_shown }
import ./user { User, down, escape }

test "cousins who are marked to be kept apart are noticed back to back" {
  var plan = plan_in(hall_of([long(2, 2), long(2, 5)]))
  seat_at(edit plan, ann, 3, 3)
  var user = User(plan)
  user.press("/moss\r\tkann\r")
  expect user.screen.contains("Keep Cat Moss apart from") and user.screen.contains("[x] Ann Lee")
  user.press(escape)
  expect user.screen.contains("Apart from: Ann Lee") and user.screen.contains("><AL><")

  user.press("\tw")
  expect user.screen.contains("Nobody is sitting too near.")
  user.press("/ann\r" + down + "/cat\r")
  expect user.screen.contains("Enter seats Cat Moss here, too near somebody.")
  user.press("\r")
  expect user.screen.contains("! Ann Lee and Cat Moss: back to back, 0.6 m")
  user.press("m" + down.repeat(4) + "\r")
  expect not user.screen.contains("! Ann")
}

test "only the empty chairs that are too near a foe are marked" {
  var plan = plan_in(hall_of([long(2, 1, 8)]))
  seat_at(edit plan, ann, 2, 0)
  plan.set_feud(ann, dan, true)
  expect User(plan).screen.contains("· AL><><><><()()()· ")
}

test "a foe's own chair counts as too near, though taking it leaves no warning" {
  var plan = invited([round(3, 3)], "Ann Lee, Dan Moss")
  foe = named(plan, "Dan")
  seat_at(edit plan, foe, 2, 1)
  plan.set_feud(ann, foe, true)
  var user = User(plan)
  user.move_to(2, 1)
  expect user.status() == "Table 1, Dan Moss. Enter seats Ann Lee here, too near somebody."
  user.press("\r")
  expect user.status() == "Unseated Dan Moss." and user.warnings().is_empty()
  expect squares_of(user.app.plan.value) == [(2, 1), none]
}

test "unticking a guest ends the feud and its warning" {
  var user = User(cousins())
  user.press("/moss\r\tkann\r")
  expect user.screen.contains("[ ] Ann Lee") and user.app.warnings.is_empty()
}

test "the print preview says so if there's still a warning" {
  var plan = cousins()
  is_feuding = each(true, false)
  plan.set_feud(ann, cat, is_feuding)
  var user = User(plan)
  user.press("p")
  expect user.screen.contains("are still too near") == is_feuding
}

test "w visits every warning, however many there are" {
  var plan = plan_in(hall_of([long(2, 2, 4)]))
  everybody = [ann, bob, cat, dan]
  for index, id in everybody {
    seat_at(edit plan, id, 2 + index, 1)
    for other in everybody[..index] { plan.set_feud(id, other, true) }
  }

  var user = User(plan)
  expect user.screen.contains("! and 4 more.")
  var seen = ""
  for _ in 0..6 {
    user.press("w")
    seen.add(user.screen)
  }

  expect_warnings_shown(user)
  for feud in plan.feuds { expect seen.contains(wording.warning(plan, feud, 78)) }
}
