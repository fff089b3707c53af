// The tests in this folder press keys and read the screen, with no terminal. Each file has one
// subject. This one has the user who does the pressing, and checks.tests has the slow models.
import extra/term_ui as ui
import ../app { App, empty_plan }
import ../guest { GuestId }
import ../piece { Piece, RoundChairs }
import ../plan { Plan }
import ../samples { ann, bob, hall_of, invited, long, named, plan_in, round, seat_at }
import ../view

pub const up = "\x1b[A"
pub const down = "\x1b[B"
pub const right = "\x1b[C"
pub const left = "\x1b[D"
pub const escape = "\x1b"

// Somebody at an 80 by 24 terminal, and what they see.
pub data User { app: App, session: ui.Session, screen: Text = "" }

pub fn User.new(take plan: Plan = empty_plan()) -> User {
  var user = User { app: App(plan), session: ui.Session.new((80, 24)) }
  user.press("")
  user
}

pub fn User.press(edit self, keys: Str) {
  @session.send_keys(keys, uses_alt: false)
  @screen =
    @session.render((edit provider) => with ui.View = edit provider { view.show(edit @app) }).text()
}

pub fn User.move_to(edit self, x: Int, y: Int) {
  (east, south) = (x - @app.cursor.x, y - @app.cursor.y)
  @press((if east < 0 { left } else { right }).repeat(east.abs()))
  @press((if south < 0 { up } else { down }).repeat(south.abs()))
}

pub fn User.select(edit self, first_name: Str) {
  @app.select(named(@app.plan.value, first_name))
  @press("")
}

pub fn User.set_columns(edit self, columns: Size) {
  @session.resize((columns, 24))
  @press("")
}

pub fn User.warnings(self) -> List<Text> {
  @screen.lines().filter(line => line.starts_with("! ")).map(line => Text(line.trim()))
}

// The line below the hall and the warnings.
pub fn User.status(self) -> Text {
  lines = @screen.lines()
  bottom = lines.find_where(line => line.starts_with("╰")) else panic("there's no hall")
  lines[bottom + @warnings().size + 1].trim()
}

// What's drawn on that square of the hall.
pub fn User.mark_at(self, x: Int, y: Int) -> Text {
  row = @screen.lines()[1 + y].char_list()
  "{row[1 + 2 * x]}{row[2 + 2 * x]}"
}

pub fn at_round_table(chairs: RoundChairs = 8) -> User {
  User(plan_in(hall_of([round(3, 3, chairs)])))
}

// The cursor starts on the second of two long tables. Ann is at the near end of the first.
pub fn beside_ann() -> User {
  var plan = plan_in(hall_of([long(8, 3), long(3, 3)]))
  seat_at(edit plan, ann, 7, 3)
  seat_at(edit plan, bob, 3, 2)
  User(plan)
}

// The guests sit on these squares, in order. The cursor is on the middle of the
pub fn seated_around(top: Piece, names: Str, squares: [(Int, Int)]) -> User {
  var plan = invited([top], names)
  for index, (x, y) in squares { seat_at(edit plan, GuestId(index + 1), x, y) }
  var user = User(plan)
  user.move_to(top.at.x, top.at.y)
  user
}

pub fn User.reserved_pieces(self) -> List<Bool> {
  @app.plan.hall.pieces.map((_, part) => part.is_reserved)
}
