import ./piece { PieceId }
import ./samples { add_guest, ann, bob, cat, chair_at, dan, hall_of, long, plan_in, round, seat_at }

// Ann is at the east end of one long table, Bob is at its side, and Cat is at another.
fn two_tables() -> Plan {
  var party = plan_in(hall_of([long(1, 1), long(8, 1)]))
  seat_at(edit party, ann, 4, 1)
  seat_at(edit party, bob, 2, 0)
  seat_at(edit party, cat, 9, 2)
  party
}

test "joining tables unseats only the guest at the join" {
  var party = two_tables()
  party.set_hall(party.hall.with_pieces(Map.of_pairs([(PieceId(2), long(4, 1))])))
  expect party.unseated() == [ann, dan]
  expect party.occupant(chair_at(party.hall, 2, 0)) == bob
  expect party.occupant(chair_at(party.hall, 5, 2)) == cat
}

test "deleting a table unseats its guests, and a new one in its place is empty" {
  var party = two_tables()
  party.set_hall(party.hall.without_pieces([PieceId(2)]))
  party.set_hall(party.hall.with_pieces(Map.of_pairs([(party.hall.unused_id(), round(9, 3))])))
  expect party.unseated() == [cat, dan]
}

test "taking somebody's chair changes places with them" {
  var party = two_tables()
  seat_at(edit party, ann, 2, 0)
  expect party.occupant(chair_at(party.hall, 4, 1)) == bob
  seat_at(edit party, dan, 2, 0)
  expect party.unseated() == [ann]
}

test "a guest who is removed leaves an empty chair" {
  var party = two_tables()
  party.remove_guest(ann)
  expect party.occupant(chair_at(party.hall, 4, 1)) is none and party.unseated() == [dan]
}

test "two guests can't have the same name" {
  var party = two_tables()
  expect add_guest(edit party, "ANN ", "lee") fails NameProblem.taken("ANN lee")
  party.put_guest(ann, party.guests[ann])
  expect party == two_tables()
}
