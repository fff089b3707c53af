import ./piece { Piece, PieceId }
import ./samples { ann, bob, cat, hall_of, long, plan_in, round, seat_at }

// Ann and Cat feud, and sit on these squares.
fn feud_at(pieces: [Piece], first: (Int, Int), second: (Int, Int)) -> Plan {
  var party = plan_in(hall_of(pieces))
  party.set_feud(cat, ann, true)
  seat_at(edit party, ann, first.0, first.1)
  seat_at(edit party, cat, second.0, second.1)
  party
}

fn said(party: Plan) -> Text {
  warnings(party).map(feud => describe(party, feud, 78)).join("\n")
}

test "cousins at different tables are noticed back to back" {
  expect said(feud_at([long(1, 1), long(1, 4)], (2, 2), (2, 3)))
    == "Ann Lee and Cat Moss: back to back, 0.6 m"
  expect said(feud_at([round(2, 2), round(7, 2)], (4, 1), (5, 1))).ends_with("back to back, 0.6 m")
}

test "a warning says how the two are placed" {
  expect said(feud_at([long(1, 1)], (1, 0), (2, 0))).ends_with("side by side, 0.6 m")
  expect said(feud_at([long(1, 1)], (1, 0), (1, 2))).ends_with("face to face, 1.2 m")
  expect said(feud_at([long(1, 1, 4)], (1, 0), (4, 0))).ends_with("at the same table, 1.8 m")
  expect said(feud_at([round(2, 2)], (1, 0), (3, 4))).ends_with("face to face, 2.6 m")
  expect said(feud_at([long(1, 1), long(1, 4)], (2, 0), (2, 3)))
    .ends_with("at different tables, 1.8 m")
}

test "two who share a table's corner are side by side" {
  expect said(feud_at([long(1, 1)], (1, 0), (0, 1))).ends_with("side by side, 0.8 m")
}

test "the two ends of one long table are far enough apart" {
  expect said(feud_at([long(1, 1, 8)], (0, 1), (9, 1))) == ""
}

test "exactly the chosen distance is far enough" {
  var party = feud_at([long(1, 1, 8)], (1, 0), (6, 0))
  expect said(party) == ""
  party.set_apart_cm(301)
  expect said(party).ends_with("3.0 m")
}

test "a warning goes when a table is moved away, a guest gets up or the feud ends" {
  var party = feud_at([long(1, 1), long(1, 4)], (2, 2), (2, 3))
  match each(0..4) {
    0 => party.set_hall(party.hall.with_pieces(Map.of_pairs([(PieceId(2), long(1, 9))])))
    1 => party.unseat(cat)
    2 => party.remove_guest(cat)
    else => party.set_feud(ann, cat, false)
  }

  expect said(party) == ""
}

test "a feud is the same from either side, and ends when a guest is removed" {
  var party = feud_at([long(1, 1)], (1, 0), (2, 0))
  party.set_feud(ann, cat, true)
  party.set_feud(ann, bob, true)
  expect party.foes_of(ann) == [cat, bob] and party.foes_of(cat) == [ann]
  party.remove_guest(ann)
  expect party.feuds.is_empty()
}

test "ending one feud, or removing a guest, leaves the other feuds" {
  var party = feud_at([long(1, 1)], (1, 0), (2, 0))
  party.set_feud(bob, cat, true)
  party.set_feud(ann, bob, true)
  party.set_feud(bob, ann, false)
  expect party.foes_of(cat) == [ann, bob] and party.foes_of(bob) == [cat]
  party.remove_guest(bob)
  expect said(party) == "Ann Lee and Cat Moss: side by side, 0.6 m"
}

test "a chair is risky if it's too near a foe who is seated" {
  party = feud_at([long(1, 1, 8)], (1, 0), (8, 0))
  expect is_risky(party, [cat], Square { x: 4, y: 0 })
  expect not is_risky(party, [cat, bob], Square { x: 3, y: 0 })
}
