// The list of guests: adding, changing, removing and finding them, and reading them from a file.
import ../grid { Square }
import ../samples { ann, bob, cat, dan, hall_of, plan_in }
import ./checks { expect_list_shown }
import ./user { User, at_round_table, beside_ann, down, escape, right }

test "a household is added one after another" {
  var user = User()
  user.press("aAnn\tLee\tThe Lees\tFish\rBob\r")
  expect user.screen.contains("Added Bob Lee.")
  user.press("ann\r")
  expect user.screen.contains("ann Lee is already on the list.")
  user.press(escape)
  expect user.screen.contains("Unseated (2)") and user.screen.contains("Household: The Lees")
  expect user.app.plan.guests.map((_, person) => person.details.meal) == ["Fish", ""]
}

test "a group is last on the form, and stays for the next guest" {
  var user = User()
  user.press("aAnn\tLee\t\tFish\tUniversity\rBob\r" + escape)
  expect user.app.plan.guests.map((_, person) => person.details.group)
    == ["University", "University"]
  expect user.screen.contains("Group: University")
  user.press("\te\t\t\t\t\x15Choir\r")
  expect user.screen.contains("Group: Choir")
  user.press("z")
  expect user.screen.contains("Group: University")
}

test "the list has the unseated and then the seated, and follows a guest who is changed" {
  var user = beside_ann()
  expect user.app.listed == [dan, cat, ann, bob] and user.screen.contains("Seated (2)")
  user.press("\te\t\tZed\tVeg\r")
  expect user.app.listed == [cat, dan, ann, bob] and user.screen.contains("Meal: Veg")
}

test "each heading comes and goes with its guests" {
  var user = at_round_table()
  expect_list_shown(user)
  for keys in [" \r", " \r", " \r", " \r", "u", "z", "x"] {
    user.press(keys)
    expect_list_shown(user)
  }

  expect user.screen.contains("Unseated (4)") and not user.screen.contains("Seated (")
}

test "a guest can be removed, and brought back" {
  var user = beside_ann()
  user.press("\t" + down.repeat(3) + "x")
  expect user.app.listed == [dan, cat, ann] and user.app.selected() == ann
  user.press("xxxx")
  expect user.screen.contains("Nobody yet")
  user.press("zzzz")
  expect user.app.plan.value == beside_ann().app.plan.value
}

test "neither an invisible mark nor a stray space hides a guest from /" {
  (typed, id) = each(("Bob Baker", bob), ("Cy Cole ", cat), (" Cy Cole", cat), ("Cy  Cole", cat))
  var user = User(samples.with_mark_before_baker(each("\u{200b}", "\u{feff}")))
  user.press("/{typed}\r")
  expect user.app.selected() == id and user.app.dialog is none
}

test "a long report scrolls and wraps, and the hall has the keys once it's closed" {
  var user = User(plan_in(hall_of([]))), list = "First name,Last name,Meal\n"
  for number in 1..=60 { list.add("Guest,{number},\n") }
  user.app.read_list(list + "Ann,Lee,{"very ".repeat(20)}plain rice\n")
  user.press("")
  expect user.screen.contains("Added Guest 1 ") and not user.screen.contains("Added Guest 60")
  user.press(down.repeat(70))
  expect user.screen.contains("Added Guest 60") and user.screen.contains("plain rice")
  user.press(each("\r", escape) + right)
  expect user.app.dialog is none and user.app.cursor == Square { x: 4, y: 3 }
}
