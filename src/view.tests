// A Session runs the view with no terminal.
import ./grid { Square }

const up = "\x1b[A"
const down = "\x1b[B"
const right = "\x1b[C"
const left = "\x1b[D"

// Somebody at an 80 by 24 terminal, and what they see.
type User { app: App, session: ui.Session, screen: Text = "" }

fn User.new(take app: App = App {}) -> User {
  var user = User { app, session: ui.Session.new((80, 24)) }
  user.press("")
  user
}

fn User.press(edit self, keys: Str) {
  @session.send_keys(keys, uses_alt: false)
  @screen =
    @session.render((edit provider) => with ui.View = edit provider { show(edit @app) }).text()
}

test "the arrows move the cursor, and the walls stop it" {
  var user = User()
  expect user.screen.contains("Hall, 15.0 m by 9.0 m")
  user.press(right + down + down)
  expect user.app.cursor == Square { x: 4, y: 5 }
  user.press(up.repeat(9) + left.repeat(9))
  expect user.app.cursor == Square { x: 0, y: 0 }
  user.press("\x1b[1;2C".repeat(9))
  expect user.app.cursor == Square { x: 24, y: 0 }
}

test "a large hall scrolls to keep the cursor in sight" {
  var user = User()
  user.session.resize((30, 12))
  user.press(right.repeat(30) + down.repeat(30))
  expect user.screen.contains("[]")
}
