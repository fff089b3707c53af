import ./piece { Piece, PieceId }
import ./samples {
  Sketch, ann, bob, cat, hall_of, long, metres_between, plan_in, round, seat_at, sketched_hall,
}

// Ann and Cat feud, and sit on these squares.
fn feud_at(pieces: [Piece], first: (Int, Int), second: (Int, Int)) -> Plan {
  var plan = plan_in(hall_of(pieces))
  plan.set_feud(cat, ann, true)
  seat_at(edit plan, ann, first.0, first.1)
  seat_at(edit plan, cat, second.0, second.1)
  plan
}

fn said(plan: Plan) -> Text {
  warnings(plan).map(feud => describe(plan, feud, 78)).join("\n")
}

test "cousins at different tables are noticed back to back" {
  expect said(feud_at([long(1, 1), long(1, 4)], (2, 2), (2, 3)))
    == "Ann Lee and Cat Moss: back to back, 0.6 m"
  expect said(feud_at([round(2, 2), round(7, 2)], (4, 1), (5, 1))).ends_with("back to back, 0.6 m")
}

test "a warning says how the two are placed" {
  expect said(feud_at([long(1, 1)], (1, 0), (2, 0))).ends_with("side by side, 0.6 m")
  expect said(feud_at([long(1, 1)], (1, 0), (1, 2))).ends_with("face to face, 1.2 m")
  expect said(feud_at([long(1, 1, 4)], (1, 0), (4, 0))).ends_with("at the same table, 1.8 m")
  expect said(feud_at([round(2, 2)], (1, 0), (3, 4))).ends_with("face to face, 2.6 m")
  expect said(feud_at([long(1, 1), long(1, 4)], (2, 0), (2, 3)))
    .ends_with("at different tables, 1.8 m")
}

test "two are back to back only up to 1.8 m" {
  expect said(feud_at([round(3, 3), round(10, 3)], (5, 2), (8, 2)))
    .ends_with(": back to back, 1.8 m")
  expect said(feud_at([round(3, 3), round(11, 3)], (5, 2), (9, 2)))
    .ends_with(": at different tables, 2.4 m")
}

test "two are side by side only if there's no chair between them" {
  expect said(feud_at([round(3, 3)], (2, 1), (4, 1))).ends_with(": side by side, 1.2 m")
  expect said(feud_at([long(3, 3, 6)], (3, 2), (5, 2))).ends_with(": at the same table, 1.2 m")
}

test "two who share a table's corner are side by side" {
  expect said(feud_at([long(1, 1)], (1, 0), (0, 1))).ends_with("side by side, 0.8 m")
}

test "wherever two sit, what's said of them is true of the floor" (sketches: [Sketch; 4]) {
  set_time_limit(120s)
  var plan = plan_in(sketched_hall(sketches))
  plan.set_feud(ann, cat, true)
  hall = plan.hall
  for ours, first in hall.chairs {
    for theirs, second in hall.chairs {
      if ours == theirs { continue }
      plan.seat(ann, ours)
      plan.seat(cat, theirs)
      (a, b) = (first.square, second.square)
      metres = metres_between(a, b)
      shares_table = hall.tables.are_joined(ours.piece, theirs.piece)
      has_chair_between = hall.chairs.any((_, other) => {
        other.square != a
          and other.square != b
          and metres_between(a, other.square) + metres_between(other.square, b) < metres + 0.001
      })

      are_neighbors = shares_table and metres < 1.201 and not has_chair_between
      is_straight_behind = (b == a.step(first.facing, -1) or b == a.step(first.facing, -3))
        and first.facing == second.facing.opposite()

      stance = describe(plan, plan.feuds[0], 78).cut(':').1?.cut(',').0 else panic("no colon")
      if is_straight_behind { expect stance == " back to back" }
      expect match stance {
        " back to back" => metres < 1.801
        " face to face" => shares_table and first.facing == second.facing.opposite()
        " side by side" => are_neighbors
        " at the same table" => shares_table and not are_neighbors
        " at different tables" => not shares_table
        else => false
      }
    }
  }
}

test "the two ends of one long table are far enough apart" {
  expect said(feud_at([long(1, 1, 8)], (0, 1), (9, 1))) == ""
}

test "exactly the chosen distance is far enough" {
  var plan = feud_at([long(1, 1, 8)], (1, 0), (6, 0))
  expect said(plan) == ""
  plan.set_apart_cm(301)
  expect said(plan).ends_with("3.0 m")
}

test "a warning goes when a table is moved away, a guest gets up or the feud ends" {
  var plan = feud_at([long(1, 1), long(1, 4)], (2, 2), (2, 3))
  match each(0..4) {
    0 => plan.set_hall(plan.hall.with_pieces(Map.of_pairs([(PieceId(2), long(1, 9))])))
    1 => plan.unseat(cat)
    2 => plan.remove_guest(cat)
    else => plan.set_feud(ann, cat, false)
  }

  expect said(plan) == ""
}

test "a feud is the same from either side, and ends when a guest is removed" {
  var plan = feud_at([long(1, 1)], (1, 0), (2, 0))
  plan.set_feud(ann, cat, true)
  plan.set_feud(ann, bob, true)
  expect plan.foes_of(ann) == [cat, bob] and plan.foes_of(cat) == [ann]
  plan.remove_guest(ann)
  expect plan.feuds.is_empty()
}

test "ending one feud, or removing a guest, leaves the other feuds" {
  var plan = feud_at([long(1, 1)], (1, 0), (2, 0))
  plan.set_feud(bob, cat, true)
  plan.set_feud(ann, bob, true)
  plan.set_feud(bob, ann, false)
  expect plan.foes_of(cat) == [ann, bob] and plan.foes_of(bob) == [cat]
  plan.remove_guest(bob)
  expect said(plan) == "Ann Lee and Cat Moss: side by side, 0.6 m"
}

test "a chair is risky if it's too near a foe who is seated" {
  var plan = feud_at([long(1, 1, 8)], (1, 0), (8, 0))
  expect is_risky(zones_for(plan, ann), Square { x: 4, y: 0 })
  plan.set_feud(ann, bob, true)
  expect not is_risky(zones_for(plan, ann), Square { x: 3, y: 0 })
}

test "a pair's own distance may be longer or shorter, and exactly that is far enough" {
  (x, cm) = each((3, 120), (8, 420))
  (a, b) = each((ann, cat), (cat, ann))
  var plan = feud_at([long(1, 1, 8)], (1, 0), (x, 0))
  by_the_hall = warnings(plan)
  for (own_cm, is_warned) in [(cm, false), (cm + 1, true)] {
    plan.set_own_cm(a, b, ApartCm.of(own_cm))
    expect warnings(plan).size == if is_warned { 1 } else { 0 }
    expect is_risky(zones_for(plan, cat), Square { x, y: 0 }) == is_warned
  }

  plan.set_own_cm(b, a, none)
  expect warnings(plan) == by_the_hall
}

test "a warning ends with the pair's own distance, even if that's the same as the hall's" {
  (cm, shown) = each((300, "3"), (250, "2.5"), (361, "3.61"), (100_000, "1000"))
  var plan = feud_at([long(1, 1)], (1, 0), (2, 0))
  plan.set_own_cm(ann, cat, ApartCm.of(cm))
  expect said(plan) == "Ann Lee and Cat Moss: side by side, 0.6 m (keep {shown} m)"
}

test "a pair's own distance lasts until they're unticked, or one of them is removed" {
  var plan = feud_at([long(1, 1)], (1, 0), (2, 0))
  plan.set_own_cm(ann, cat, 300)
  plan.set_apart_cm(500)
  plan.set_feud(cat, ann, true)
  expect plan.feuds == [Feud { first: ann, second: cat, own_cm: 300 }]

  if each(true, false) {
    plan.set_feud(cat, ann, false)
  } else {
    person = plan.guests[cat]
    plan.remove_guest(cat)
    plan.put_guest(cat, person)
  }

  plan.set_feud(ann, cat, true)
  expect plan.feuds == [Feud { first: ann, second: cat }]
}
