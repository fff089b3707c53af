import ./samples { add_guest, ann, bob, chair_at, dan, seat_at, two_tables }

test "taking somebody's chair changes places with them" {
  var plan = two_tables()
  seat_at(edit plan, ann, 2, 0)
  expect plan.occupant(chair_at(plan.hall, 4, 1)) == bob
  seat_at(edit plan, dan, 2, 0)
  expect plan.unseated() == [ann]
}

test "a guest who is removed leaves an empty chair" {
  var plan = two_tables()
  plan.remove_guest(ann)
  expect plan.occupant(chair_at(plan.hall, 4, 1)) is none and plan.unseated() == [dan]
}

test "two guests can't have the same name" {
  var plan = two_tables()
  expect add_guest(edit plan, "ANN ", "lee") fails NameProblem.taken("ANN lee")
  plan.put_guest(ann, plan.guests[ann])
  expect plan == two_tables()
}
