import ./plan { ApartCm }
import ./samples {
  Sketch, ann, cat, feud_at, long, metres_between, plan_in, round, said, sketched_hall,
}

test "a warning says how the two are placed" {
  expect said(feud_at([long(1, 1)], (1, 0), (2, 0))).ends_with("side by side, 0.6 m")
  expect said(feud_at([long(1, 1)], (1, 0), (1, 2))).ends_with("face to face, 1.2 m")
  expect said(feud_at([long(1, 1, 4)], (1, 0), (4, 0))).ends_with("at the same table, 1.8 m")
  expect said(feud_at([round(2, 2)], (1, 0), (3, 4))).ends_with("face to face, 2.6 m")
  expect said(feud_at([long(1, 1), long(1, 4)], (2, 0), (2, 3)))
    .ends_with("at different tables, 1.8 m")
}

test "two are back to back only up to 1.8 m" {
  expect said(feud_at([round(3, 3), round(10, 3)], (5, 2), (8, 2)))
    .ends_with(": back to back, 1.8 m")
  expect said(feud_at([round(3, 3), round(11, 3)], (5, 2), (9, 2)))
    .ends_with(": at different tables, 2.4 m")
}

test "two are side by side only if there's no chair between them" {
  expect said(feud_at([round(3, 3)], (2, 1), (4, 1))).ends_with(": side by side, 1.2 m")
  expect said(feud_at([long(3, 3, 6)], (3, 2), (5, 2))).ends_with(": at the same table, 1.2 m")
}

test "two who share a table's corner are side by side" {
  expect said(feud_at([long(1, 1)], (1, 0), (0, 1))).ends_with("side by side, 0.8 m")
}

test "wherever two sit, what's said of them is true of the floor" (sketches: [Sketch; 4]) {
  set_time_limit(120s)
  var plan = plan_in(sketched_hall(sketches))
  plan.set_feud(ann, cat, true)
  hall = plan.hall
  for ours, first in hall.chairs {
    for theirs, second in hall.chairs {
      if ours == theirs { continue }
      plan.seat(ann, ours)
      plan.seat(cat, theirs)
      (a, b) = (first.square, second.square)
      metres = metres_between(a, b)
      shares_table = hall.tables.are_joined(ours.piece, theirs.piece)
      has_chair_between = hall.chairs.any((_, other) => {
        other.square != a
          and other.square != b
          and metres_between(a, other.square) + metres_between(other.square, b) < metres + 0.001
      })

      are_neighbors = shares_table and metres < 1.201 and not has_chair_between
      is_straight_behind = (b == a.step(first.facing, -1) or b == a.step(first.facing, -3))
        and first.facing == second.facing.opposite()

      stance = warning(plan, plan.feuds[0], 78).cut(':').1?.cut(',').0 else panic("no colon")
      if is_straight_behind { expect stance == " back to back" }
      expect match stance {
        " back to back" => metres < 1.801
        " face to face" => shares_table and first.facing == second.facing.opposite()
        " side by side" => are_neighbors
        " at the same table" => shares_table and not are_neighbors
        " at different tables" => not shares_table
        else => false
      }
    }
  }
}

test "a warning ends with the pair's own distance, even if that's the same as the hall's" {
  (cm, shown) = each((300, "3"), (250, "2.5"), (361, "3.61"), (100_000, "1000"))
  var plan = feud_at([long(1, 1)], (1, 0), (2, 0))
  plan.set_own_cm(ann, cat, ApartCm.of(cm))
  expect said(plan) == "Ann Lee and Cat Moss: side by side, 0.6 m (keep {shown} m)"
}
