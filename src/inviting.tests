import ./samples { add_guest, ann, bob, hall_of, invited, plan_in, round, seat_at }

test "an empty report isn't shown" {
  var state = App(plan_in(hall_of([])))
  state.read_list("First name,Last name,Meal\nAnn,Lee,Fish\n")
  expect state.dialog is none
}

test "Sam O'Neil and Sam O’Neil are one guest" {
  var plan = Plan(hall_of([round(3, 3)]))
  add_guest(edit plan, "Sam", "O'Neil")
  seat_at(edit plan, GuestId(1), 2, 1)
  var state = App(plan)
  state.read_list("First name,Last name\nSam,O’Neil\n")
  expect state.plan.guests.size == 1 and state.plan.seats == plan.seats
  expect state.search("o'neil") == [GuestId(1)]
}

test "any apostrophe stands for any other, in a name, a household, a feud and a search" {
  (ours, theirs) = (each("'", "‘", "’"), each("'", "‘", "’"))
  var plan = Plan(hall_of([]))
  add_guest(edit plan, "Ann", "O{ours}Neil", "Nana{ours}s")
  expect add_guest(edit plan, "Ann", "O{theirs}Neil") fails guest.NameProblem.taken(_)

  var state = App(plan)
  state.read_list(
    "First name,Last name,Household,Keep apart\nBob,Lee,Nana{theirs}s,Ann O{theirs}Neil\n"
  )
  expect state.plan.foes_of(bob) == [ann]
  expect state.plan.guests[ann].shares_household(state.plan.guests[bob])
  expect state.search("o{theirs}neil") == [ann] and state.search("nana{ours}s") == [ann, bob]
}

// The text with that put in at each place in turn.
fn with_each_insertion(text: Str, extra: Str) -> List<Text> {
  List.filled_by(text.size + 1, at => "{text[..at]}{extra}{text[at..]}")
}

test "wherever an invisible mark is, a guest is filed, found and drawn as they are without it" {
  mark = each("\u{ad}", "\u{200b}", "\u{200c}", "\u{200d}", "\u{2060}", "\u{fe0f}", "\u{feff}")
  others = invited([], "Zoe Young, Boz Baker, Boa Baker, Bob Bakers, Bob Bake, Ann Adams")
  for row in with_each_insertion("Bob,Baker,Old Mill", mark) {
    [first, last, household] = row.split(',').list() else panic("it has three cells")
    var plan = copy others
    id = plan.unused_guest_id()
    add_guest(edit plan, first, last, household)
    expect plan.alphabetical().find(id) == 3
    state = App(plan)
    for typed in ["Bob Baker", "Old Mill"] { expect state.search(typed).has(id) }
    expect plan.guests[id].initials().replace(mark, "") == "BB"
  }
}

test "a search finds the same guests, whatever invisible marks and spare spaces are typed" {
  state = App(invited([], "Ann Lee, Joann Leeson, Ann Moss, Lee Ann Orr, Cy Cole"))
  (plain, count) = each(("Ann Lee", 2), ("Lee", 3), ("Cy Cole", 1), ("AnnLee", 0), ("", 5))
  found = state.search(plain)
  expect found.size == count

  space = each(" ", "  ", "\u{a0}", " \u{200b} ")
  spaced = [space + plain, plain + space, plain.replace(" ", space)]
  for typed in spaced + with_each_insertion(plain, each("\u{ad}", "\u{200b}", "\u{feff}")) {
    expect state.search(typed) == found
  }
}
