import ./grid { Square }
import ./piece { Piece, PieceId }
import ./samples { add_guest, ann, bob, cat, chair_at, dan, hall_of, long, plan_in, round, seat_at }

// Ann is at the east end of one long table, Bob is at its side, and Cat is at another.
fn two_tables() -> Plan {
  var party = plan_in(hall_of([long(1, 1), long(8, 1)]))
  seat_at(edit party, ann, 4, 1)
  seat_at(edit party, bob, 2, 0)
  seat_at(edit party, cat, 9, 2)
  party
}

test "joining tables unseats only the guest at the join" {
  var party = two_tables()
  party.set_hall(party.hall.with_pieces(Map.of_pairs([(PieceId(2), long(4, 1))])))
  expect party.unseated() == [ann, dan]
  expect party.occupant(chair_at(party.hall, 2, 0)) == bob
  expect party.occupant(chair_at(party.hall, 5, 2)) == cat
}

test "deleting a table unseats its guests, and a new one in its place is empty" {
  var party = two_tables()
  party.set_hall(party.hall.without_pieces([PieceId(2)]))
  party.set_hall(party.hall.with_pieces(Map.of_pairs([(party.hall.unused_id(), round(9, 3))])))
  expect party.unseated() == [cat, dan]
}

fn put(edit party: Plan, id: Int, piece: Piece) {
  party.set_hall(party.hall.with_pieces(Map.of_pairs([(PieceId(id), piece)])))
}

// Two long pieces make an L, and each has a place on this square.
const corner = Square { x: 4, y: 4 }

test "a guest stays in the inside corner of an L, whichever piece is moved to make it" {
  (older, newer) = (long(3, 3), long(3, 4, 3, :south))
  var party = plan_in(hall_of([long(12, 3), newer]))
  seat_at(edit party, ann, 4, 4)
  put(edit party, 1, older)
  expect party.place_of(ann)?.square == corner

  party = plan_in(hall_of([older, long(13, 4, 3, :south)]))
  seat_at(edit party, ann, 14, 4)
  put(edit party, 2, newer)
  expect party.place_of(ann)?.square == corner
}

test "a guest goes along with their piece to the corner, and isn't left where they sat" {
  var party = plan_in(hall_of([long(3, 3), long(3, 5, 3, :south)]))
  seat_at(edit party, ann, 4, 5)
  put(edit party, 2, long(3, 4, 3, :south))
  expect party.place_of(ann)?.square == corner
}

test "a guest stays in the corner when the other piece of the L is deleted or shortened" {
  var party = plan_in(hall_of([long(3, 3), long(3, 4, 3, :south)]))
  seat_at(edit party, ann, 4, 4)
  if each(true, false) {
    party.set_hall(party.hall.without_pieces([PieceId(1)]))
  } else {
    put(edit party, 1, long(3, 3, 1))
  }

  expect party.place_of(ann)?.square == corner
}

test "if two guests come to one corner, the older piece's has it" {
  var party = plan_in(hall_of([long(12, 3), long(3, 4, 3, :south)]))
  seat_at(edit party, ann, 4, 4)
  seat_at(edit party, bob, 13, 4)
  put(edit party, 1, long(3, 3))
  expect party.place_of(bob)?.square == corner and party.unseated() == [ann, cat, dan]
}

test "a guest isn't handed to another table whose chair takes their square" {
  var party = plan_in(hall_of([long(12, 3), long(3, 5)]))
  seat_at(edit party, ann, 4, 4)
  put(edit party, 1, long(3, 3))
  expect party.seats.is_empty()

  seat_at(edit party, ann, 4, 4)
  party.set_hall(party.hall.without_pieces([PieceId(1)]))
  expect party.seats.is_empty()
}

test "a round table's last guest stays if a smaller one has an empty chair on their square" {
  var party = plan_in(hall_of([round(3, 3, 9)]))
  seat_at(edit party, ann, 1, 2)
  expect party.seats[ann].slot == 8
  put(edit party, 1, round(3, 3, 8))
  expect party.place_of(ann)?.square == Square { x: 1, y: 2 }
}

test "taking somebody's chair changes places with them" {
  var party = two_tables()
  seat_at(edit party, ann, 2, 0)
  expect party.occupant(chair_at(party.hall, 4, 1)) == bob
  seat_at(edit party, dan, 2, 0)
  expect party.unseated() == [ann]
}

test "a guest who is removed leaves an empty chair" {
  var party = two_tables()
  party.remove_guest(ann)
  expect party.occupant(chair_at(party.hall, 4, 1)) is none and party.unseated() == [dan]
}

test "two guests can't have the same name" {
  var party = two_tables()
  expect add_guest(edit party, "ANN ", "lee") fails NameProblem.taken("ANN lee")
  party.put_guest(ann, party.guests[ann])
  expect party == two_tables()
}
