import ./piece { PieceId }
import ./samples { ann, bob, cat, feud_at, long, round, said }

test "cousins at different tables are noticed back to back" {
  expect said(feud_at([long(1, 1), long(1, 4)], (2, 2), (2, 3)))
    == "Ann Lee and Cat Moss: back to back, 0.6 m"
  expect said(feud_at([round(2, 2), round(7, 2)], (4, 1), (5, 1))).ends_with("back to back, 0.6 m")
}

test "the two ends of one long table are far enough apart" {
  expect said(feud_at([long(1, 1, 8)], (0, 1), (9, 1))) == ""
}

test "exactly the chosen distance is far enough" {
  var plan = feud_at([long(1, 1, 8)], (1, 0), (6, 0))
  expect said(plan) == ""
  plan.set_apart_cm(301)
  expect said(plan).ends_with("3.0 m")
}

test "a warning goes when a table is moved away, a guest gets up or the feud ends" {
  var plan = feud_at([long(1, 1), long(1, 4)], (2, 2), (2, 3))
  match each(0..4) {
    0 => plan.set_hall(plan.hall.with_pieces(Map.of_pairs([(PieceId(2), long(1, 9))])))
    1 => plan.unseat(cat)
    2 => plan.remove_guest(cat)
    else => plan.set_feud(ann, cat, false)
  }

  expect said(plan) == ""
}

test "a feud is the same from either side, and ends when a guest is removed" {
  var plan = feud_at([long(1, 1)], (1, 0), (2, 0))
  plan.set_feud(ann, cat, true)
  plan.set_feud(ann, bob, true)
  expect plan.foes_of(ann) == [cat, bob] and plan.foes_of(cat) == [ann]
  plan.remove_guest(ann)
  expect plan.feuds.is_empty()
}

test "ending one feud, or removing a guest, leaves the other feuds" {
  var plan = feud_at([long(1, 1)], (1, 0), (2, 0))
  plan.set_feud(bob, cat, true)
  plan.set_feud(ann, bob, true)
  plan.set_feud(bob, ann, false)
  expect plan.foes_of(cat) == [ann, bob] and plan.foes_of(bob) == [cat]
  plan.remove_guest(bob)
  expect said(plan) == "Ann Lee and Cat Moss: side by side, 0.6 m"
}

test "a chair is risky if it's too near a foe who is seated" {
  var plan = feud_at([long(1, 1, 8)], (1, 0), (8, 0))
  expect is_risky(zones_for(plan, ann), Square { x: 4, y: 0 })
  plan.set_feud(ann, bob, true)
  expect not is_risky(zones_for(plan, ann), Square { x: 3, y: 0 })
}

test "a pair's own distance may be longer or shorter, and exactly that is far enough" {
  (x, cm) = each((3, 120), (8, 420))
  (a, b) = each((ann, cat), (cat, ann))
  var plan = feud_at([long(1, 1, 8)], (1, 0), (x, 0))
  by_the_hall = warnings(plan)
  for (own_cm, is_warned) in [(cm, false), (cm + 1, true)] {
    plan.set_own_cm(a, b, ApartCm.of(own_cm))
    expect warnings(plan).size == if is_warned { 1 } else { 0 }
    expect is_risky(zones_for(plan, cat), Square { x, y: 0 }) == is_warned
  }

  plan.set_own_cm(b, a, none)
  expect warnings(plan) == by_the_hall
}

test "a pair's own distance lasts until they're unticked, or one of them is removed" {
  var plan = feud_at([long(1, 1)], (1, 0), (2, 0))
  plan.set_own_cm(ann, cat, 300)
  plan.set_apart_cm(500)
  plan.set_feud(cat, ann, true)
  expect plan.feuds == [Feud { first: ann, second: cat, own_cm: 300 }]

  if each(true, false) {
    plan.set_feud(cat, ann, false)
  } else {
    person = plan.guests[cat]
    plan.remove_guest(cat)
    plan.put_guest(cat, person)
  }

  plan.set_feud(ann, cat, true)
  expect plan.feuds == [Feud { first: ann, second: cat }]
}
