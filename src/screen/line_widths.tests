// How a warning and the status line are shortened to fit the screen.
import unicode
import ../piece { Piece }
import ../plan { ApartCm, Plan }
import ../samples { Few, add_guest, ann, bob, hall_of, long, named, round, seat_at }
import ./user { User, left }

// Two guests who are kept apart sit back to back.
fn back_to_back(first: Str, second: Str, own_cm: ApartCm? = none) -> User {
  var plan = Plan(hall_of([round(3, 3), round(8, 3)]))
  add_guest(edit plan, first, "")
  add_guest(edit plan, second, "")
  seat_at(edit plan, ann, 5, 2)
  seat_at(edit plan, bob, 6, 2)
  plan.set_feud(ann, bob, true)
  plan.set_own_cm(ann, bob, own_cm)
  User(plan)
}

fn User.warning_at(edit self, columns: Size) -> Text {
  @set_columns(columns)
  @warnings().first() else panic("there's no warning")
}

test "two long names don't cut off the end of a warning" {
  maria = "Maria Fernanda Rodriguez de la Fuente"
  christopher = "Christopher Featherstonehaugh-Cholmondeley"
  var user = back_to_back(maria, christopher)
  expect user.warning_at(80)
    == "! Maria Fernanda Rodriguez … and Christopher Featherstoneh…: back to back, 0.6 m"
  expect user.warning_at(120) == "! {maria} and {christopher}: back to back, 0.6 m"
}

test "two long names don't cut off a pair's own distance" {
  var user = back_to_back("a".repeat(50), "b".repeat(50), 99_999)
  expect user.warning_at(80)
    == "! {"a".repeat(17)}… and {"b".repeat(17)}…: back to back, 0.6 m (keep 999.99 m)"
  expect user.warning_at(46) == "! … and …: back to back, 0.6 m (keep 999.99 m)"
  expect user.warning_at(each(20..46)).ends_with(" (keep 999.99 m)")
}

type NameLength = Int where 1 <= it <= 90

test "whatever the names and the width, a warning ends whole, and the longer name gives way first" (
  lengths: [NameLength; 2],
  extra_columns: Few,
) {
  columns = each(40, 80, 120) + extra_columns
  (letter, slack) = each(("b", 0), ("李", 1))  // Half of a wide letter can't be shown.
  names = ["a".repeat(lengths[0]), letter.repeat(lengths[1])]
  var user = back_to_back(names[0], names[1])
  line = user.warning_at(columns)
  both = line.strip_prefix("! ")?.strip_suffix(": back to back, 0.6 m") else panic("{line} is cut")
  (first, some(second)) = both.cut_text(" and ") else panic("{line} has one name")

  for (shown, name, other) in [(first, names[0], second), (second, names[1], first)] {
    if shown == name { continue }
    start = shown.strip_suffix("…") else panic("{shown} isn't marked as cut")
    expect not start.is_empty() and name.starts_with(start)

    // It's cut only to fit the line, and only as far as the other name's length.
    expect unicode.display_width(line) >= columns - slack
    expect unicode.display_width(shown) + 1 + 2 * slack >= unicode.display_width(other)
  }
}

// The guest is selected, and the cursor is on an empty chair of table 2 that's too near their foe.
fn near_a_foe(name: Str, table_name: Str) -> User {
  var plan = Plan(hall_of([round(3, 3), Piece { ..round(9, 3), name: table_name }]))
  selected = plan.unused_guest_id()
  add_guest(edit plan, name, "")
  add_guest(edit plan, "Dan", "Moss")
  foe = named(plan, "Dan")
  seat_at(edit plan, foe, 7, 2)
  plan.set_feud(selected, foe, true)
  var user = User(plan)
  user.move_to(7, 4)
  user
}

// One long table is carried up to another, with two guests in the way.
fn before_a_join(first: Str, second: Str) -> User {
  var plan = Plan(hall_of([long(3, 3), long(8, 3)]))
  for name in [first, second] { add_guest(edit plan, name, "") }
  seat_at(edit plan, ann, 6, 3)
  seat_at(edit plan, bob, 7, 3)
  var user = User(plan)
  user.move_to(8, 3)
  user.press("m" + left + left)
  user
}

test "a table's long name doesn't cut off the caution on the status line" {
  user = near_a_foe("Ann Lee", "University friends")
  expect user.status()
    == "Table 2: University friends, empty… Enter seats Ann Lee here, too near somebody."
}

test "the status line names both of those whom a join will unseat" {
  user = before_a_join("Christopher Featherstonehaugh", "Margaret Thompson")
  expect user.status()
    == "Joins into one tab… Unseats Christopher Featherstonehaugh and Margaret Thompson."
}

test "whatever the names and the width, the status line ends with what Enter would do" (
  lengths: [NameLength; 2],
  extra_columns: Few,
) {
  set_time_limit(120s)
  columns = each(44, 80, 120) + extra_columns
  (letter, slack) = each(("b", 0), ("李", 1))
  (first, second) = (letter.repeat(lengths[0]), "a".repeat(lengths[1]))
  is_join = each(true, false)
  var user = if is_join { before_a_join(first, second) } else { near_a_foe(first, second) }
  (lead, opening, ending): (Text, Str, Str) = if is_join {
    ("Joins into one table with 14 chairs.", "Unseats ", ".")
  } else {
    ("Table 2: {second}, empty chair.", "Enter seats ", " here, too near somebody.")
  }

  names: List<Text> = if is_join { [first, second] } else { [first] }
  sentence = "{opening}{names.join(" and ")}{ending}"
  user.set_columns(columns)
  line = user.status()
  spare = columns - unicode.display_width(sentence)
  if spare > lead.size {
    expect line == "{lead} {sentence}"
  } else if spare >= 3 {
    expect line == "{lead[..spare - 2]}… {sentence}"
  } else if spare >= 0 {
    expect line == sentence
  } else {
    listed = line.strip_prefix(opening)?.strip_suffix(ending) else panic("{line} is cut")
    shown = listed.split_text(" and ").map(name => Text(name))
    expect shown.size == names.size and unicode.display_width(line) >= columns - slack
    for index, name in names {
      if shown[index] == name { continue }
      start = shown[index].strip_suffix("…") else panic("{line} isn't marked as cut")
      expect not start.is_empty() and name.starts_with(start)

      // The longer name gives way first.
      width = unicode.display_width(shown[index])
      expect shown.all(other => width + 1 + 2 * slack >= unicode.display_width(other))
    }
  }
}
