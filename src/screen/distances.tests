// A pair's own distance, and the box of d.
import ../plan_file
import ../printouts
import ../samples { add_guest, ann, hall_of, named, plan_in, seat_at, squares_of }
import ./user { User, down, escape, right, up }

// The focus is on the guest list.
fn with_two_foes() -> User {
  var user = User(plan_file.decode(samples.ann_and_two_foes))
  expect squares_of(user.app.plan.value) == [(5, 2), (11, 2), (11, 4), none]
  expect user.warnings().is_empty()
  user.press("\t")
  user
}

// The rows of the open box of distances, as they're drawn, with single spaces.
fn User.distance_rows(self) -> List<Text> {
  expect @screen.contains("Distances from")
  @screen.lines()
    .flat_map(
      line => line.replace("┃", "").split_text("│").map(part => part.words().list().join(" "))
    )
    .filter(part => part.ends_with(" m") or part.ends_with(" m (hall's)"))
    .filter(part => not part.starts_with("! "))
}

fn User.distances_from(edit self, first_name: Str) -> List<Text> {
  @select(first_name)
  @press("d")
  rows = @distance_rows()
  @press(escape)
  rows
}

fn User.give_ann_and_dan(edit self, typed: Str) {
  @select("Ann")
  @press("d{down}\r{typed}\r{escape}")
  expect @app.dialog is none
}

test "d lists a guest's foes, and gives one pair a distance that both of them show" {
  var user = with_two_foes()
  expect user.distances_from("Ann") == ["Fay Dunn 3 m (hall's)", "Dan Moss 3 m (hall's)"]
  user.press("d{down}\r")
  user.press("6\r")
  expect user.distance_rows() == ["Fay Dunn 3 m (hall's)", "Dan Moss 6 m"]
  user.press(escape)
  expect user.warnings() == ["! Ann Lee and Dan Moss: at different tables, 3.6 m (keep 6 m)"]
  expect user.distances_from("Dan") == ["Ann Lee 6 m"]

  user.select("Gus")
  user.press("d")
  expect user.screen.contains("Gus Orr isn't kept apart from anybody.") and user.app.dialog is none
}

test "a pair's distance is typed, limited and refused as in the settings" {
  var user = with_two_foes()
  user.give_ann_and_dan("3,6")
  expect user.warnings().is_empty()
  user.give_ann_and_dan("3.61")
  expect user.warnings() == ["! Ann Lee and Dan Moss: at different tables, 3.6 m (keep 3.61 m)"]

  user.press("d{down}\r{each("0.5", "1001", "1,000", "far")}\r")
  expect user.screen.contains("The distance has to be from 1 to 1000 metres")
  user.press(escape)
  expect user.distance_rows() == ["Fay Dunn 3 m (hall's)", "Dan Moss 3.61 m"]
}

test "a shorter distance ends a warning, and a blank brings it back" {
  var plan = plan_file.decode(samples.ann_and_two_foes)
  seat_at(edit plan, named(plan, "Dan"), 7, 2)
  var user = User(plan)
  user.press("\t")
  expect user.warnings() == ["! Ann Lee and Dan Moss: back to back, 1.2 m"]
  user.give_ann_and_dan("1.2")
  expect user.warnings().is_empty()
  user.give_ann_and_dan(each("", "  "))
  expect user.warnings() == ["! Ann Lee and Dan Moss: back to back, 1.2 m"]
  expect user.app.plan.value == plan
}

test "a pair's distance stays when the hall's changes, even if the two were equal" {
  var user = with_two_foes()
  user.give_ann_and_dan("3")
  user.press("s\t\t\x155\r")
  expect user.warnings() == ["! Ann Lee and Fay Dunn: at different tables, 3.7 m"]
  expect user.distances_from("Ann") == ["Fay Dunn 5 m (hall's)", "Dan Moss 3 m"]
}

test "the chairs are marked by the selected guest's own distances" {
  var user = with_two_foes()
  user.give_ann_and_dan("6")
  user.select("Dan")
  user.press("u")
  squares = [(14, 1), (14, 5), (16, 1), (16, 5)]
  expect squares.map(((x, y)) => user.mark_at(x, y)) == ["><", "><", "()", "()"]
  user.press("\t" + right.repeat(11) + up.repeat(2))
  expect user.screen.contains("Enter seats Dan Moss here, too near somebody.")
  user.select("Fay")
  expect squares.map(((x, y)) => user.mark_at(x, y)) == ["()", "()", "()", "()"]
}

test "Esc goes back to the same row with no change, and each change is one step to undo" {
  var user = with_two_foes()
  user.select("Ann")
  user.press("d{down}\r9{escape}\r\r")
  expect user.app.revision == 0

  user.press("\r6\r\r6\r{up}\r1000\r")
  expect user.distance_rows() == ["Fay Dunn 1000 m", "Dan Moss 6 m"]
  user.press(escape + "z")
  expect user.distances_from("Ann") == ["Fay Dunn 3 m (hall's)", "Dan Moss 6 m"]
  user.press("z")
  expect user.app.plan.value == with_two_foes().app.plan.value
}

test "many foes scroll, and a long name doesn't cut off a distance" {
  var plan = plan_in(hall_of([]))
  for number in 10..40 {
    id = plan.unused_guest_id()
    add_guest(edit plan, "G{number}", "Long".repeat(20))
    plan.set_feud(ann, id, true)
  }

  var user = User(plan)
  user.select("Ann")
  user.press("\td" + down.repeat(30) + "\r2.5\r")
  rows = user.distance_rows()
  expect rows.size == 10 and rows[8].ends_with("… 3 m (hall's)")
  expect rows[9].starts_with("G39 ") and rows[9].ends_with("… 2.5 m")
}

test "the printouts don't show a pair's distance" {
  var user = with_two_foes()
  user.give_ann_and_dan("6")
  printout = each(printouts.Printout.all)
  expect printouts.text(user.app.plan.value, printout)
    == printouts.text(with_two_foes().app.plan.value, printout)
}
