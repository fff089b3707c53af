// A new plan, the cursor, scrolling and the page of keys.
import ../grid { Square }
import ./user { User, down, left, right, up }

test "a new plan says how to begin, and why each key does nothing yet" {
  var user = User()
  expect user.status() == "Press r for a round table, or l for a long one."
  for (key, notice) in [
    ("y", "There's nothing to redo."),
    (" ", "There are no empty chairs."),
    ("\r", "There's nobody to seat. Press a to add a guest."),
  ] {
    user.press(key)
    expect user.status() == notice
  }
}

test "the arrows move the cursor, and the walls stop it" {
  var user = User()
  expect user.screen.contains("Hall, 15.0 m by 9.0 m")
  user.press(right + down + down)
  expect user.app.cursor == Square { x: 4, y: 5 }
  user.press(up.repeat(9) + left.repeat(9))
  expect user.app.cursor == Square { x: 0, y: 0 }
  user.press("\x1b[1;2C".repeat(9))
  expect user.app.cursor == Square { x: 24, y: 0 }
}

test "a large hall scrolls to keep the cursor in sight" {
  var user = User()
  user.session.resize((30, 12))
  user.press(right.repeat(30) + down.repeat(30))
  expect user.screen.contains("[]")
}

const help_text: Str = embed "../help.txt"

test "the help fits on the screen" {
  var user = User()
  user.press("?")
  expect user.screen.contains("In the hall") and user.screen.contains("escape close")
  expect not user.screen.contains("…")
  for line in help_text.lines() { expect user.screen.contains(line) }
  expect user.screen.contains(" R       reserve") and user.screen.contains(" f       seat the rest")
  expect user.screen.contains(" d       set a pair's own distance")
}
