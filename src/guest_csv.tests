import ./samples { ann, bob, cat, hall_of, long, plan_in, seat_at }

const heading = "First name,Last name,Household,Meal,Keep apart\n"

test "a list has households, meals and feuds" {
  party = merge(
    Plan(hall_of([])),
    heading + "Ann,Lee,Lees,Fish,cat moss; Bob Lee\nBob,Lee,Lees,,\n,,,,\nCat,Moss,,Beef,Ann Lee\n",
  )
  expect party.guests.size == 3 and party.foes_of(ann) == [cat, bob]
  expect party.guests[ann].details
    == Details { first_name: "Ann", last_name: "Lee", household: "Lees", meal: "Fish" }
}

test "a spreadsheet's own habits are put up with" {
  party = merge(
    Plan(hall_of([])),
    "\u{feff}LAST NAME ;Phone;first name\r\nØdegaard;555;\"Ann\nMarie\"\r\n\r\n",
  )
  expect party.guests.map((_, person) => person.name()) == ["Ann Marie Ødegaard"]
}

test "reading a list again keeps the seats, and fills in the replies" {
  var before = plan_in(hall_of([long(1, 1)]))
  seat_at(edit before, ann, 1, 0)
  list = heading + "Ann,Lee,,Veg,\nBob,Lee,,,\nEve,Poe,,,Dan Abara\n"
  after = merge(before, list)
  expect after.seats == before.seats and after.guests.size == 5
  expect after.guests[ann].details == Details { ..before.guests[ann].details, meal: "Veg" }
  expect after.guests[bob] == before.guests[bob]
  expect merge(after, list) == after
}

test "a mistake is reported with its line" {
  (text, reason) = each(
    ("Name\nAnn Lee\n", "the first row needs"),
    ("", "the first row needs"),
    (heading + "Ann,Lee,,,\nann,lee,,,\n", "line 3: ann lee is already on the list."),
    (heading + ",,Lees,,\n", "line 2: A guest needs a name."),
    (heading + "Ann,Lee,,,Zed\n", "line 2: Zed isn't on the list."),
    (heading + "Ann,Lee,,,Ann Lee\n", "line 2: Nobody can"),
    (heading + "\"Ann,Lee,,,\n", "line"),
  )
  empty = Plan(hall_of([]))
  _ = merge(empty, text) catch e {
    expect e.reason.contains(reason)
    return
  }

  panic("it was accepted")
}

test "a row with the whole name in one cell doesn't wipe the guest's last name" {
  party = merge(plan_in(hall_of([])), heading + "Ann Lee,,,Veg,\n")
  expect party.guests[ann].listed_name() == "Lee, Ann" and party.guests[ann].details.meal == "Veg"
}
