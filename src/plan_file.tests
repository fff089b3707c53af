import ./printouts { Printout }
import ./samples {
  Sketch, ann, bob, cat, dan, hall_of, long, plan_in, round, seat_at, sketched_hall,
}

fn sample() -> Plan {
  var plan = plan_in(hall_of([Piece { ..long(1, 1), name: "Top" }, round(12, 3)]))
  seat_at(edit plan, ann, 0, 1)
  seat_at(edit plan, cat, 4, 1)
  plan.set_feud(ann, cat, true)
  plan.set_feud(bob, dan, true)
  plan.set_own_cm(bob, dan, 600)
  plan.set_apart_cm(250)
  plan
}

test "a plan reads back as it was" { expect decode(encode(sample())) == sample() }

test "everybody is back in their place, even after deletions" (
  sketches: List<Sketch>,
  picks: [u8; 4],
) {
  var plan = plan_in(sketched_hall(sketches))
  chairs = plan.hall.chairs.keys()
  for index, id in [ann, bob, cat, dan] {
    if chairs.get(Int(picks[index]) % (chairs.size + 1)) is some(chair) { plan.seat(id, chair) }
  }

  plan.set_feud(bob, dan, true)
  plan.set_own_cm(bob, dan, 300)
  plan.remove_guest(ann)
  plan.set_hall(plan.hall.without_pieces([PieceId(1)]))

  reopened = decode(encode(plan))
  expect reopened.hall.pieces.values() == plan.hall.pieces.values()
  expect reopened.guests.map((id, _) => reopened.place_of(id))
    == plan.guests.map((id, _) => plan.place_of(id))
  expect reopened.foes_of(GuestId(1)) == [GuestId(3)]
  expect reopened.feud_between(GuestId(1), GuestId(3))?.own_cm == 300
  for printout in Printout.all {
    expect printouts.text(reopened, printout) == printouts.text(plan, printout)
  }
}

test "whatever was typed reads back the same" (typed: List<Details>, table_name: Text) {
  var plan = Plan(hall_of([Piece { ..long(1, 1), name: tidy(table_name) }]))
  for details in typed {
    plan.put_guest(plan.unused_guest_id(), Guest(details)) catch _ { continue }
  }

  expect decode(encode(plan)) == plan
}

// The squares around a round piece at (3, 3) that heads east, going clockwise.
const ring: [(Int, Int); 12] = [
  (2, 1),
  (3, 1),
  (4, 1),
  (5, 2),
  (5, 3),
  (5, 4),
  (4, 5),
  (3, 5),
  (2, 5),
  (1, 4),
  (1, 3),
  (1, 2),
]

test "a saved seat at a round piece counts its chairs clockwise, as it always has" {
  (size, turns) = (each(4..13), each(0..4))
  var top = round(3, 3, size), squares = ring.map(((x, y)) => Square { x, y })
  for _ in 0..turns {
    top = top.turned(top.at)
    squares = squares.map(square => square.turned(top.at))
  }

  var plan = plan_in(hall_of([top]))
  for number, chair in squares.filter_map(square => plan.hall.chair_at(square)) {
    plan.seat(ann, chair)
    saved = encode(plan)
    expect saved.replace("\n", "").replace(" ", "").contains(`"slot":` + "{number}}")
    expect decode(saved) == plan
  }
}

test "a file that breaks a rule is refused" {
  (before, after, reason) = each(
    (`"slot":1`, `"slot":0`, "Cat Moss is in a chair that's missing or taken"),
    (`"slot":1`, `"slot":99`, "Cat Moss is in a chair that's missing or taken"),
    (`"x":12`, `"x":65535`, "stick out"),
    (`"x":12,"y":3`, `"x":2,"y":2`, "on top of another"),
    (`"Bob"`, `"ann"`, "already on the list"),
    (`[0,2]`, `[2,2]`, "isn't two of the guests"),
    (`[0,2]`, `[0,4]`, "isn't two of the guests"),
    (`"pair":[1,3]`, `"pair":[1,2]`, "two who aren't kept apart"),
    (`"pair":[1,3]`, `"pair":[1,1]`, "two who aren't kept apart"),
    (`"pair":[1,3]`, `"pair":[1,4]`, "two who aren't kept apart"),
    (`600}`, `600},{"pair":[3,1],"apart_cm":700}`, "two distances"),
    (`600}`, `99}`, "apart_cm"),
    (`"width":25`, `"width":0`, "width"),
    (`"width":25`, `"width":25,"band":true`, "known to this version"),
  )
  compact = encode(sample()).replace("\n", "").replace(" ", "")
  _ = decode(compact.replace(before, after)) catch damaged {
    expect damaged.reason.contains(reason)
    return
  }

  panic("it was accepted")
}

test "a plan still opens if only an invisible mark sets a name apart" {
  (first, last, name) = each(("Ann", "Lee\u{200b}", "Ann Lee\u{200b} (3)"), ("\u{200e}", "", "(3)"))
  plan = decode(encode(sample()).replace("Cat", first).replace("Moss", last))
  expect plan.guests[cat].name() == name and plan.guests[ann].name() == "Ann Lee"
  expect plan.seats == sample().seats and plan.feuds == sample().feuds
}

// The plan that would be saved if its guests, who are all seated, could have these last names. The
// first two are kept apart.
fn saved_sams(last_names: [Str]) -> Text {
  var plan = Plan(hall_of([long(1, 1, 4)]))
  for index, _ in last_names {
    samples.add_guest(edit plan, "Sam", "#{index}")
    seat_at(edit plan, GuestId(index + 1), index + 1, 0)
  }

  plan.set_feud(GuestId(1), GuestId(2), true)
  var text = encode(plan)
  for index, name in last_names { text = text.replace("#{index}", name) }
  text
}

test "a plan still opens if only an apostrophe sets a name apart" {
  expect encode(decode(saved_sams(["O'Neil", "O’Neil"]))) == saved_sams(["O'Neil", "O’Neil (2)"])
}

test "a plan opens with its seats and feuds, whichever names an apostrophe once set apart" {
  names: [Str; 5] = ["O'Neil", "O’Neil", "O‘Neil", "O'Neil (2)", "O’Neil (3)"]
  last_names = [names[each(0..5)], names[each(0..5)], names[each(0..5)]]
  if Set.of(last_names.map(name => Text(name))).size < 3 { return }

  plan = decode(saved_sams(last_names))
  expect plan.foes_of(GuestId(1)) == [GuestId(2)]
  for index, name in last_names {
    expect plan.guests[GuestId(index + 1)].name().starts_with("Sam {name}")
    expect plan.place_of(GuestId(index + 1))?.square == Square { x: index + 1, y: 0 }
  }
}
