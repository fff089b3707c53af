// The hall's size and its distance.
import ../samples { cousins, dan }
import ./user { User, beside_ann }

test "the settings change the hall and the distance, in one step" {
  var user = beside_ann()
  user.press("s\x1520\t\x152,4\t\x151.25\r")
  expect user.screen.contains("Hall, 19.8 m by 2.4 m") and user.app.plan.apart_cm == 125
  user.press("z")
  expect user.app.plan.value == beside_ann().app.plan.value
}

test "a wall that's moved onto a chair says whom it unseated" {
  var user = User(cousins())
  user.app.move_cursor(:south, 3)
  user.app.select(dan)
  user.press("\rs\t\x153.6\r")
  expect user.screen.contains("Unseated Dan Abara.") and user.app.plan.unseated() == [dan]
}

test "settings that won't do are refused" {
  (keys, reason) = each(
    ("\x15six", "A wall has to be"),
    ("\x15-6", "A wall has to be"),
    ("\t\x1599999999999999999999", "A wall has to be"),
    ("\x153", "A table would stick out"),
    ("\t\t\x150.5", "The distance has to be"),
  )
  var user = beside_ann()
  user.press("s{keys}\r")
  expect user.screen.contains(reason) and user.app.revision == 0
}

test "a distance of 1,000 m isn't taken for 1 m" {
  var user = User(cousins())
  user.press("s\t\t\x151,000\r")
  expect user.app.plan.apart_cm == 300 and user.screen.contains("The distance has to be")
}
