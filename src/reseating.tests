import ./grid { Square }
import ./piece { Piece }
import ./samples {
  Few, Sketch, sketched_hall, add_guest, ann, bob, cat, chair_at, dan, hall_of, long, plan_in,
  printed_order, round, seat_at, two_tables,
}

test "joining tables unseats only the guest at the join" {
  var plan = two_tables()
  plan.set_hall(plan.hall.with_pieces(Map.of_pairs([(PieceId(2), long(4, 1))])))
  expect plan.unseated() == [ann, dan]
  expect plan.occupant(chair_at(plan.hall, 2, 0)) == bob
  expect plan.occupant(chair_at(plan.hall, 5, 2)) == cat
}

test "deleting a table unseats its guests, and a new one in its place is empty" {
  var plan = two_tables()
  plan.set_hall(plan.hall.without_pieces([PieceId(2)]))
  plan.set_hall(plan.hall.with_pieces(Map.of_pairs([(plan.hall.unused_id(), round(9, 3))])))
  expect plan.unseated() == [cat, dan]
}

fn put(edit plan: Plan, id: Int, piece: Piece) {
  plan.set_hall(plan.hall.with_pieces(Map.of_pairs([(PieceId(id), piece)])))
}

// Two long pieces make an L, and each has a place on this square.
const corner = Square { x: 4, y: 4 }

test "a guest stays in the inside corner of an L, whichever piece is moved to make it" {
  (older, newer) = (long(3, 3), long(3, 4, 3, :south))
  var plan = plan_in(hall_of([long(12, 3), newer]))
  seat_at(edit plan, ann, 4, 4)
  put(edit plan, 1, older)
  expect plan.place_of(ann)?.square == corner

  plan = plan_in(hall_of([older, long(13, 4, 3, :south)]))
  seat_at(edit plan, ann, 14, 4)
  put(edit plan, 2, newer)
  expect plan.place_of(ann)?.square == corner
}

test "a guest goes along with their piece to the corner, and isn't left where they sat" {
  var plan = plan_in(hall_of([long(3, 3), long(3, 5, 3, :south)]))
  seat_at(edit plan, ann, 4, 5)
  put(edit plan, 2, long(3, 4, 3, :south))
  expect plan.place_of(ann)?.square == corner
}

test "a guest stays in the corner when the other piece of the L is deleted or shortened" {
  var plan = plan_in(hall_of([long(3, 3), long(3, 4, 3, :south)]))
  seat_at(edit plan, ann, 4, 4)
  if each(true, false) {
    plan.set_hall(plan.hall.without_pieces([PieceId(1)]))
  } else {
    put(edit plan, 1, long(3, 3, 1))
  }

  expect plan.place_of(ann)?.square == corner
}

test "if two guests come to one corner, the older piece's has it" {
  var plan = plan_in(hall_of([long(12, 3), long(3, 4, 3, :south)]))
  seat_at(edit plan, ann, 4, 4)
  seat_at(edit plan, bob, 13, 4)
  put(edit plan, 1, long(3, 3))
  expect plan.place_of(bob)?.square == corner and plan.unseated() == [ann, cat, dan]
}

test "a guest isn't handed to another table whose chair takes their square" {
  var plan = plan_in(hall_of([long(12, 3), long(3, 5)]))
  seat_at(edit plan, ann, 4, 4)
  put(edit plan, 1, long(3, 3))
  expect plan.seats.is_empty()

  seat_at(edit plan, ann, 4, 4)
  plan.set_hall(plan.hall.without_pieces([PieceId(1)]))
  expect plan.seats.is_empty()
}

test "a guest keeps their chair when a round table loses another" {
  var plan = plan_in(hall_of([round(3, 3, 9)]))
  seat_at(edit plan, ann, 1, 2)
  put(edit plan, 1, round(3, 3, 8))
  expect plan.place_of(ann)?.square == Square { x: 1, y: 2 }
}

test "a shorter piece's guest takes the nearest empty chair of the whole joined table" {
  var plan = plan_in(hall_of([long(1, 1, 1), long(2, 1, 2)]))
  for (id, x, y) in [(ann, 3, 0), (bob, 2, 0), (cat, 4, 1)] { seat_at(edit plan, id, x, y) }
  put(edit plan, 2, long(2, 1, 1))
  expect plan.place_of(ann)?.square == Square { x: 1, y: 0 }
}

// Where everybody sits after a change, worked out slowly from the rules.
fn seats_by_hand(plan: Plan, after: Hall, resized_or_turned: [PieceId]) -> Seats {
  var seats = plan.seats.filter((_, chair) => after.chairs.has(chair))
  for id, had in plan.seats {
    for square in [after.square_for(had), plan.hall.chairs[had].square] {
      chair = after.chair_at(square else continue) else continue
      is_theirs = plan.hall.tables.are_joined(had.piece, chair.piece)
        or after.tables.are_joined(had.piece, chair.piece)
      if is_theirs and not seats.has(id) and not seats.values().has(chair) { seats[id] = chair }
    }
  }

  if resized_or_turned.is_empty() { return seats }
  for id in printed_order(plan) {
    had = plan.seats.get(id) else continue
    if not resized_or_turned.has(had.piece) or seats.has(id) { continue }

    // Going over the floor like a page finds the upper of two chairs first, and then the left.
    var best: (Int, ChairId)? = none
    for y in 0..after.depth {
      for x in 0..after.width {
        chair = after.chair_at(Square { x, y }) else continue
        if seats.values().has(chair) or not after.tables.are_joined(had.piece, chair.piece) {
          continue
        }

        distance = plan.hall.chairs[had].square.distance_squared(Square { x, y })
        if distance < (best?.0 else 999) { best = (distance, chair) }
      }
    }

    if best is some((_, chair)) { seats[id] = chair }
  }

  seats
}

// Seats a guest in each chair that's picked. The printed list isn't in the order they're added in.
fn filled(take hall: Hall, picks: [u8]) -> Plan {
  var plan = Plan(hall)
  for index, chair in plan.hall.chairs.keys() {
    pick = picks[index % picks.size]
    if pick % 3 == 2 { continue }
    id = plan.unused_guest_id()
    add_guest(edit plan, "G{index.zero_pad(3)}", "Lee{(pick + index * 7) % 5}")
    plan.seat(id, chair)
  }

  plan
}

test "whatever the two sizes of a round table, a guest keeps their place if it has a chair" {
  was = Piece { ..round(3, each(1, 3), each(4..13)), heading: each(grid.Direction.all) }
  plan = filled(hall_of([was]), [0])
  for chairs in 4..13 {
    for (east, south) in [(0, 0), (1, 0), (5, 2)] {
      now = Piece { ..was, shape: :round(chairs) }.moved(:east, east).moved(:south, south)
      var after = copy plan
      put(edit after, 1, now)
      for id, had in plan.seats {
        square = plan.hall.chairs[had].square.step(:east, east).step(:south, south)
        if after.hall.chair_at(square) is some(chair) { expect after.occupant(chair) == id }
      }
    }
  }
}

test "whichever piece is resized, moved or turned, everybody sits where the rules say" (
  sketches: [Sketch; 5],
  picks: [u8; 11],
  shrinking: Few,
  direction: grid.Direction,
) {
  set_time_limit(120s)
  plan = filled(sketched_hall(sketches), picks)
  for id, was in plan.hall.pieces {
    for change in [0, 1, -1, -2 - shrinking % 4] {
      resized = was.resized(change) else continue
      turned = resized.turned(was.at)
      for (now, is_turned) in [
        (resized, false),
        (resized.moved(direction, 1), false),
        (turned, true),
        (turned.turned(was.at), true),
      ] {
        after = plan.hall.with_pieces(Map.of_pairs([(id, now)])) catch _ { continue }
        pieces: List<PieceId> = if change != 0 or is_turned { [id] } else { [] }
        expect plan.seats_in(after) == seats_by_hand(plan, after, pieces)
      }
    }
  }
}

test "whichever joined table is turned as one, everybody sits where the rules say" (
  sketches: [Sketch; 8],
  picks: [u8; 11],
) {
  set_time_limit(120s)
  plan = filled(sketched_hall(sketches.map(sketch => Sketch { ..sketch, is_round: false })), picks)
  for joined in plan.hall.tables.all {
    for pivot in joined.pieces.map(id => plan.hall.pieces[id].at) {
      turned = Map.of(joined.pieces, id => (id, plan.hall.pieces[id].turned(pivot)))
      after = plan.hall.with_pieces(turned) catch _ { continue }
      expect plan.seats_in(after) == seats_by_hand(plan, after, joined.pieces)
    }
  }
}
