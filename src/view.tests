// A Session runs the view with no terminal.
import unicode
import ./grid { Square }
import ./piece
import ./printouts
import ./plan
import ./plan_file
import ./samples {
  ann, bob, cat, cousins, dan, hall_of, invited, long, named, plan_in, round, seat_at, squares_of,
}
import ./screen/checks {
  expect_chairs_shown, expect_list_shown, expect_reopens, expect_warnings_shown,
}
import ./screen/user {
  User, at_round_table, beside_ann, down, escape, left, right, seated_around, up,
}

test "the arrows move the cursor, and the walls stop it" {
  var user = User()
  expect user.screen.contains("Hall, 15.0 m by 9.0 m")
  user.press(right + down + down)
  expect user.app.cursor == Square { x: 4, y: 5 }
  user.press(up.repeat(9) + left.repeat(9))
  expect user.app.cursor == Square { x: 0, y: 0 }
  user.press("\x1b[1;2C".repeat(9))
  expect user.app.cursor == Square { x: 24, y: 0 }
}

test "a large hall scrolls to keep the cursor in sight" {
  var user = User()
  user.session.resize((30, 12))
  user.press(right.repeat(30) + down.repeat(30))
  expect user.screen.contains("[]")
}

test "cousins who are marked to be kept apart are noticed back to back" {
  var party = plan_in(hall_of([long(2, 2), long(2, 5)]))
  seat_at(edit party, ann, 3, 3)
  var user = User(party)
  user.press("/moss\r\tkann\r")
  expect user.screen.contains("Keep Cat Moss apart from") and user.screen.contains("[x] Ann Lee")
  user.press(escape)
  expect user.screen.contains("Apart from: Ann Lee") and user.screen.contains("><AL><")

  user.press("\tw")
  expect user.screen.contains("Nobody is sitting too near.")
  user.press("/ann\r" + down + "/cat\r")
  expect user.screen.contains("Enter seats Cat Moss here, too near somebody.")
  user.press("\r")
  expect user.screen.contains("! Ann Lee and Cat Moss: back to back, 0.6 m")
  user.press("m" + down.repeat(4) + "\r")
  expect not user.screen.contains("! Ann")
}

test "only the empty chairs that are too near a foe are marked" {
  var party = plan_in(hall_of([long(2, 1, 8)]))
  seat_at(edit party, ann, 2, 0)
  party.set_feud(ann, dan, true)
  expect User(party).screen.contains("· AL><><><><()()()· ")
}

test "unticking a guest ends the feud and its warning" {
  var user = User(cousins())
  user.press("/moss\r\tkann\r")
  expect user.screen.contains("[ ] Ann Lee") and user.app.warnings.is_empty()
}

test "the print preview says so if there's still a warning" {
  var party = cousins()
  is_feuding = each(true, false)
  party.set_feud(ann, cat, is_feuding)
  var user = User(party)
  user.press("p")
  expect user.screen.contains("are still too near") == is_feuding
}

test "w visits every warning, however many there are" {
  var party = plan_in(hall_of([long(2, 2, 4)]))
  everybody = [ann, bob, cat, dan]
  for index, id in everybody {
    seat_at(edit party, id, 2 + index, 1)
    for other in everybody[..index] { party.set_feud(id, other, true) }
  }

  var user = User(party)
  expect user.screen.contains("! and 4 more.")
  var seen = ""
  for _ in 0..6 {
    user.press("w")
    seen.add(user.screen)
  }

  expect_warnings_shown(user)
  for feud in party.feuds { expect seen.contains(keep_apart.describe(party, feud, 78)) }
}

test "the settings change the hall and the distance, in one step" {
  var user = beside_ann()
  user.press("s\x1520\t\x152,4\t\x151.25\r")
  expect user.screen.contains("Hall, 19.8 m by 2.4 m") and user.app.plan.apart_cm == 125
  user.press("z")
  expect user.app.plan.value == beside_ann().app.plan.value
}

test "a wall that's moved onto a chair says whom it unseated" {
  var user = User(cousins())
  user.app.move_cursor(:south, 3)
  user.app.select(dan)
  user.press("\rs\t\x153.6\r")
  expect user.screen.contains("Unseated Dan Abara.") and user.app.plan.unseated() == [dan]
}

test "settings that won't do are refused" {
  (keys, reason) = each(
    ("\x15six", "A wall has to be"),
    ("\x15-6", "A wall has to be"),
    ("\t\x1599999999999999999999", "A wall has to be"),
    ("\x153", "A table would stick out"),
    ("\t\t\x150.5", "The distance has to be"),
  )
  var user = beside_ann()
  user.press("s{keys}\r")
  expect user.screen.contains(reason) and user.app.revision == 0
}

const help_text: Str = embed "help.txt"

test "the help fits on the screen" {
  var user = User()
  user.press("?")
  expect user.screen.contains("In the hall") and user.screen.contains("escape close")
  expect not user.screen.contains("…")
  for line in help_text.lines() { expect user.screen.contains(line) }
  expect user.screen.contains(" R       reserve") and user.screen.contains(" f       seat the rest")
  expect user.screen.contains(" d       set a pair's own distance")
}

test "a distance of 1,000 m isn't taken for 1 m" {
  var user = User(cousins())
  user.press("s\t\t\x151,000\r")
  expect user.app.plan.apart_cm == 300 and user.screen.contains("The distance has to be")
}

// Two guests who are kept apart sit back to back.
fn back_to_back(first: Str, second: Str, own_cm: plan.ApartCm? = none) -> User {
  var party = plan.Plan(hall_of([round(3, 3), round(8, 3)]))
  samples.add_guest(edit party, first, "")
  samples.add_guest(edit party, second, "")
  seat_at(edit party, ann, 5, 2)
  seat_at(edit party, bob, 6, 2)
  party.set_feud(ann, bob, true)
  party.set_own_cm(ann, bob, own_cm)
  User(party)
}

fn User.warning_at(edit self, columns: Size) -> Text {
  @set_columns(columns)
  @warnings().first() else panic("there's no warning")
}

test "two long names don't cut off the end of a warning" {
  maria = "Maria Fernanda Rodriguez de la Fuente"
  christopher = "Christopher Featherstonehaugh-Cholmondeley"
  var user = back_to_back(maria, christopher)
  expect user.warning_at(80)
    == "! Maria Fernanda Rodriguez … and Christopher Featherstoneh…: back to back, 0.6 m"
  expect user.warning_at(120) == "! {maria} and {christopher}: back to back, 0.6 m"
}

test "two long names don't cut off a pair's own distance" {
  var user = back_to_back("a".repeat(50), "b".repeat(50), 99_999)
  expect user.warning_at(80)
    == "! {"a".repeat(17)}… and {"b".repeat(17)}…: back to back, 0.6 m (keep 999.99 m)"
  expect user.warning_at(46) == "! … and …: back to back, 0.6 m (keep 999.99 m)"
  expect user.warning_at(each(20..46)).ends_with(" (keep 999.99 m)")
}

type NameLength = Int where 1 <= it <= 90

test "whatever the names and the width, a warning ends whole, and the longer name gives way first" (
  lengths: [NameLength; 2],
  extra_columns: samples.Few,
) {
  columns = each(40, 80, 120) + extra_columns
  (letter, slack) = each(("b", 0), ("李", 1))  // Half of a wide letter can't be shown.
  names = ["a".repeat(lengths[0]), letter.repeat(lengths[1])]
  var user = back_to_back(names[0], names[1])
  line = user.warning_at(columns)
  both = line.strip_prefix("! ")?.strip_suffix(": back to back, 0.6 m") else panic("{line} is cut")
  (first, some(second)) = both.cut_text(" and ") else panic("{line} has one name")

  for (shown, name, other) in [(first, names[0], second), (second, names[1], first)] {
    if shown == name { continue }
    start = shown.strip_suffix("…") else panic("{shown} isn't marked as cut")
    expect not start.is_empty() and name.starts_with(start)

    // It's cut only to fit the line, and only as far as the other name's length.
    expect unicode.display_width(line) >= columns - slack
    expect unicode.display_width(shown) + 1 + 2 * slack >= unicode.display_width(other)
  }
}

// The guest is selected, and the cursor is on an empty chair of table 2 that's too near their foe.
fn near_a_foe(name: Str, table_name: Str) -> User {
  var party = plan.Plan(hall_of([round(3, 3), piece.Piece { ..round(9, 3), name: table_name }]))
  selected = party.unused_guest_id()
  samples.add_guest(edit party, name, "")
  samples.add_guest(edit party, "Dan", "Moss")
  foe = named(party, "Dan")
  seat_at(edit party, foe, 7, 2)
  party.set_feud(selected, foe, true)
  var user = User(party)
  user.move_to(7, 4)
  user
}

// One long table is carried up to another, with two guests in the way.
fn before_a_join(first: Str, second: Str) -> User {
  var party = plan.Plan(hall_of([long(3, 3), long(8, 3)]))
  for name in [first, second] { samples.add_guest(edit party, name, "") }
  seat_at(edit party, ann, 6, 3)
  seat_at(edit party, bob, 7, 3)
  var user = User(party)
  user.move_to(8, 3)
  user.press("m" + left + left)
  user
}

test "a table's long name doesn't cut off the caution on the status line" {
  user = near_a_foe("Ann Lee", "University friends")
  expect user.status()
    == "Table 2: University friends, empty… Enter seats Ann Lee here, too near somebody."
}

test "the status line names both of those whom a join will unseat" {
  user = before_a_join("Christopher Featherstonehaugh", "Margaret Thompson")
  expect user.status()
    == "Joins into one tab… Unseats Christopher Featherstonehaugh and Margaret Thompson."
}

test "whatever the names and the width, the status line ends with what Enter would do" (
  lengths: [NameLength; 2],
  extra_columns: samples.Few,
) {
  set_time_limit(120s)
  columns = each(44, 80, 120) + extra_columns
  (letter, slack) = each(("b", 0), ("李", 1))
  (first, second) = (letter.repeat(lengths[0]), "a".repeat(lengths[1]))
  is_join = each(true, false)
  var user = if is_join { before_a_join(first, second) } else { near_a_foe(first, second) }
  (lead, opening, ending): (Text, Str, Str) = if is_join {
    ("Joins into one table with 14 chairs.", "Unseats ", ".")
  } else {
    ("Table 2: {second}, empty chair.", "Enter seats ", " here, too near somebody.")
  }

  names: List<Text> = if is_join { [first, second] } else { [first] }
  sentence = "{opening}{names.join(" and ")}{ending}"
  user.set_columns(columns)
  line = user.status()
  spare = columns - unicode.display_width(sentence)
  if spare > lead.size {
    expect line == "{lead} {sentence}"
  } else if spare >= 3 {
    expect line == "{lead[..spare - 2]}… {sentence}"
  } else if spare >= 0 {
    expect line == sentence
  } else {
    listed = line.strip_prefix(opening)?.strip_suffix(ending) else panic("{line} is cut")
    shown = listed.split_text(" and ").map(name => Text(name))
    expect shown.size == names.size and unicode.display_width(line) >= columns - slack
    for index, name in names {
      if shown[index] == name { continue }
      start = shown[index].strip_suffix("…") else panic("{line} isn't marked as cut")
      expect not start.is_empty() and name.starts_with(start)

      // The longer name gives way first.
      width = unicode.display_width(shown[index])
      expect shown.all(other => width + 1 + 2 * slack >= unicode.display_width(other))
    }
  }
}

// The focus is on the guest list.
fn with_two_foes() -> User {
  var user = User(plan_file.decode(samples.ann_and_two_foes))
  expect squares_of(user.app.plan.value) == [(5, 2), (11, 2), (11, 4), none]
  expect user.warnings().is_empty()
  user.press("\t")
  user
}

// The rows of the open box of distances, as they're drawn, with single spaces.
fn User.distance_rows(self) -> List<Text> {
  expect @screen.contains("Distances from")
  @screen.lines()
    .flat_map(
      line => line.replace("┃", "").split_text("│").map(part => part.words().list().join(" "))
    )
    .filter(part => part.ends_with(" m") or part.ends_with(" m (hall's)"))
    .filter(part => not part.starts_with("! "))
}

fn User.distances_from(edit self, first_name: Str) -> List<Text> {
  @select(first_name)
  @press("d")
  rows = @distance_rows()
  @press(escape)
  rows
}

fn User.give_ann_and_dan(edit self, typed: Str) {
  @select("Ann")
  @press("d{down}\r{typed}\r{escape}")
  expect @app.dialog is none
}

test "d lists a guest's foes, and gives one pair a distance that both of them show" {
  var user = with_two_foes()
  expect user.distances_from("Ann") == ["Fay Dunn 3 m (hall's)", "Dan Moss 3 m (hall's)"]
  user.press("d{down}\r")
  user.press("6\r")
  expect user.distance_rows() == ["Fay Dunn 3 m (hall's)", "Dan Moss 6 m"]
  user.press(escape)
  expect user.warnings() == ["! Ann Lee and Dan Moss: at different tables, 3.6 m (keep 6 m)"]
  expect user.distances_from("Dan") == ["Ann Lee 6 m"]

  user.select("Gus")
  user.press("d")
  expect user.screen.contains("Gus Orr isn't kept apart from anybody.") and user.app.dialog is none
}

test "a pair's distance is typed, limited and refused as in the settings" {
  var user = with_two_foes()
  user.give_ann_and_dan("3,6")
  expect user.warnings().is_empty()
  user.give_ann_and_dan("3.61")
  expect user.warnings() == ["! Ann Lee and Dan Moss: at different tables, 3.6 m (keep 3.61 m)"]

  user.press("d{down}\r{each("0.5", "1001", "1,000", "far")}\r")
  expect user.screen.contains("The distance has to be from 1 to 1000 metres")
  user.press(escape)
  expect user.distance_rows() == ["Fay Dunn 3 m (hall's)", "Dan Moss 3.61 m"]
}

test "a shorter distance ends a warning, and a blank brings it back" {
  var party = plan_file.decode(samples.ann_and_two_foes)
  seat_at(edit party, named(party, "Dan"), 7, 2)
  var user = User(party)
  user.press("\t")
  expect user.warnings() == ["! Ann Lee and Dan Moss: back to back, 1.2 m"]
  user.give_ann_and_dan("1.2")
  expect user.warnings().is_empty()
  user.give_ann_and_dan(each("", "  "))
  expect user.warnings() == ["! Ann Lee and Dan Moss: back to back, 1.2 m"]
  expect user.app.plan.value == party
}

test "a pair's distance stays when the hall's changes, even if the two were equal" {
  var user = with_two_foes()
  user.give_ann_and_dan("3")
  user.press("s\t\t\x155\r")
  expect user.warnings() == ["! Ann Lee and Fay Dunn: at different tables, 3.7 m"]
  expect user.distances_from("Ann") == ["Fay Dunn 5 m (hall's)", "Dan Moss 3 m"]
}

test "the chairs are marked by the selected guest's own distances" {
  var user = with_two_foes()
  user.give_ann_and_dan("6")
  user.select("Dan")
  user.press("u")
  squares = [(14, 1), (14, 5), (16, 1), (16, 5)]
  expect squares.map(((x, y)) => user.mark_at(x, y)) == ["><", "><", "()", "()"]
  user.press("\t" + right.repeat(11) + up.repeat(2))
  expect user.screen.contains("Enter seats Dan Moss here, too near somebody.")
  user.select("Fay")
  expect squares.map(((x, y)) => user.mark_at(x, y)) == ["()", "()", "()", "()"]
}

test "Esc goes back to the same row with no change, and each change is one step to undo" {
  var user = with_two_foes()
  user.select("Ann")
  user.press("d{down}\r9{escape}\r\r")
  expect user.app.revision == 0

  user.press("\r6\r\r6\r{up}\r1000\r")
  expect user.distance_rows() == ["Fay Dunn 1000 m", "Dan Moss 6 m"]
  user.press(escape + "z")
  expect user.distances_from("Ann") == ["Fay Dunn 3 m (hall's)", "Dan Moss 6 m"]
  user.press("z")
  expect user.app.plan.value == with_two_foes().app.plan.value
}

test "many foes scroll, and a long name doesn't cut off a distance" {
  var party = plan_in(hall_of([]))
  for number in 10..40 {
    id = party.unused_guest_id()
    samples.add_guest(edit party, "G{number}", "Long".repeat(20))
    party.set_feud(ann, id, true)
  }

  var user = User(party)
  user.select("Ann")
  user.press("\td" + down.repeat(30) + "\r2.5\r")
  rows = user.distance_rows()
  expect rows.size == 10 and rows[8].ends_with("… 3 m (hall's)")
  expect rows[9].starts_with("G39 ") and rows[9].ends_with("… 2.5 m")
}

test "the printouts don't show a pair's distance" {
  var user = with_two_foes()
  user.give_ann_and_dan("6")
  printout = each(printouts.Printout.all)
  expect printouts.text(user.app.plan.value, printout)
    == printouts.text(with_two_foes().app.plan.value, printout)
}
