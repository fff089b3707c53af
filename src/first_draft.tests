import ./guest { Details }
import ./piece { Piece }
import ./samples {
  Few, Sketch, ann, bob, cat, invited, long, metres_between, named, printed_order, round, seat_at,
  squares_of,
}
import ./tables { Table }

fn two_rounds(names: Str) -> Plan { invited([round(3, 3), round(9, 3)], names) }

fn set_group(edit plan: Plan, first_name: Str, group: Str) {
  id = named(plan, first_name)
  plan.put_guest(id, Guest(Details { ..plan.guests[id].details, group }))
}

fn squares_after(before: Plan) -> List<(Int, Int)?> { squares_of(seat_the_rest(before).seated) }

const six: Str = "Ann Lee, Bob Lee, Cat Lee, Dan Moss, Eva Moss, Fay Dunn"

test "the larger parties go first, each to the emptiest table" {
  expect squares_after(two_rounds(six)) == [(1, 2), (2, 1), (4, 1), (7, 2), (8, 1), (10, 1)]
}

test "a party joins somebody of its group" {
  var before = two_rounds(six)
  set_group(edit before, "Bob", "Choir")
  set_group(edit before, "Dan", "choir")
  expect squares_after(before) == [(1, 2), (2, 1), (4, 1), (5, 2), (5, 4), (7, 2)]
}

test "a party starts where nobody is too near, or stays unseated" {
  var before = invited([round(3, 3), round(8, 3)], "Ann Lee, Dan Moss, Eva Moss")
  (dan, eva) = (named(before, "Dan"), named(before, "Eva"))
  seat_at(edit before, ann, 5, 2)
  before.set_feud(ann, dan, true)
  expect squares_after(before) == [(5, 2), (10, 2), (10, 4)]

  before.set_apart_cm(400)
  expect seat_the_rest(before)
    == Draft { seated: before, left_over: [(dan, :too_near), (eva, :too_near)] }
}

test "a pair's own distance counts in place of the hall's, whether it's shorter or longer" {
  var before = invited([round(3, 3), round(8, 3)], "Ann Lee, Dan Moss, Eva Moss")
  dan = named(before, "Dan")
  seat_at(edit before, ann, 5, 2)
  before.set_feud(ann, dan, true)
  before.set_own_cm(ann, dan, 120)
  expect squares_after(before) == [(5, 2), (7, 1), (9, 1)]

  before.set_own_cm(ann, dan, 400)
  expect squares_after(before) == [(5, 2), none, none]
}

test "a guest sits beside their household, even around the end of the table's order" {
  var before = two_rounds("Ann Lee, Bob Lee, Gus Orr")
  seat_at(edit before, ann, 1, 2)
  seat_at(edit before, named(before, "Gus"), 2, 1)
  expect squares_after(before) == [(1, 2), (1, 4), (2, 1)]
}

test "at a long table along a wall, a guest sits near their household and not at the far end" {
  var before = invited([long(3, 0, 12)], "Ann Lee, Bob Lee")
  seat_at(edit before, ann, 2, 0)
  expect squares_after(before) == [(2, 0), (3, 1)]

  for (name, x) in [("Gus", 3), ("Hal", 4)] {
    samples.add_guest(edit before, name, "Orr")
    seat_at(edit before, named(before, name), x, 1)
  }

  expect squares_after(before) == [(2, 0), (5, 1), (3, 1), (4, 1)]
}

test "at a round table by a wall, a couple isn't put on opposite sides" {
  expect squares_after(invited([round(3, 1)], "Ann Lee, Bob Lee")) == [(5, 0), (5, 2)]
  expect squares_after(invited([round(3, 3)], "Ann Lee, Bob Lee")) == [(1, 2), (2, 1)]
}

test "a foe at a reserved table is still kept apart from" {
  var before =
    invited([Piece { ..round(3, 3), is_reserved: true }, round(8, 3)], "Ann Lee, Dan Moss")
  seat_at(edit before, ann, 5, 2)
  before.set_feud(ann, named(before, "Dan"), true)
  expect squares_after(before) == [(5, 2), (10, 2)]
}

test "two of one party who are kept apart get a start that parts them, if there is one" {
  var before = invited([long(2, 2, 6)], "Ann Lee, Bob Lee, Cat Lee")
  before.set_feud(ann, cat, true)
  expect seat_the_rest(before).left_over == [(ann, :too_near), (bob, :too_near), (cat, :too_near)]

  before.set_apart_cm(130)
  expect squares_after(before) == [(6, 1), (7, 1), (8, 2)]
}

test "a warning that's there already stops nobody" {
  var before = two_rounds("Ann Lee, Bob Lee, Cat Lee")
  seat_at(edit before, ann, 2, 1)
  seat_at(edit before, bob, 4, 1)
  before.set_feud(ann, bob, true)
  expect squares_after(before) == [(2, 1), (4, 1), (1, 2)]
}

test "with no tables there's no room" {
  expect seat_the_rest(invited([], "Bob Moss, Ann Lee")).left_over
    == [(GuestId(2), :no_room), (GuestId(1), :no_room)]
}

// The rest of this file is a slow model, which follows the rules a sentence at a time.

fn are_kin(plan: Plan, a: GuestId, b: GuestId) -> Bool {
  (ours, theirs) = (plan.guests[a].details.household, plan.guests[b].details.household)
  a == b or (not ours.is_empty() and ours.equals_no_case_ascii(theirs))
}

fn sitters(plan: Plan, joined: Table) -> List<GuestId> {
  plan.seats.keys().filter(id => joined.pieces.has(plan.seats[id].piece))
}

fn open_tables(plan: Plan) -> List<Table> {
  plan.hall.tables.all.filter(
    joined => joined.pieces.all(id => not plan.hall.pieces[id].is_reserved)
  )
}

fn household_tables(plan: Plan, id: GuestId) -> List<Table> {
  open_tables(plan).filter(joined => sitters(plan, joined).any(other => are_kin(plan, id, other)))
}

// Walks around the table from each chair, until it has passed all of the guest's household.
fn stretch_by_hand(plan: Plan, around: [ChairId], id: GuestId) -> Int {
  is_kin = around.map(chair => plan.occupant(chair) is some(other) and are_kin(plan, id, other))
  var shortest = around.size
  for from in 0..around.size {
    walk = is_kin[from..] + is_kin[..from]
    shortest = min(shortest, 1 + (walk.find_last_where(it_is => it_is) else panic("they sit here")))
  }

  shortest
}

// The metres between two chairs as f counts them, where all up to 1.5 are equal.
fn counted_gap(plan: Plan, a: ChairId, b: ChairId) -> F64 {
  max(1.5, metres_between(plan.hall.chairs[a].square, plan.hall.chairs[b].square))
}

// The farthest that one of the guest's household at this table is from the nearest other.
fn gap_by_hand(plan: Plan, joined: Table, id: GuestId) -> F64 {
  chairs =
    sitters(plan, joined).filter(other => are_kin(plan, id, other)).map(other => plan.seats[other])
  var greatest = 1.5
  for chair in chairs {
    nearest = chairs
        .filter(other => other != chair)
        .min_by(other => counted_gap(plan, chair, other))
      else continue
    greatest = max(greatest, counted_gap(plan, chair, nearest))
  }

  greatest
}

// The plan with the party at this table, from the best start.
fn seated_by_hand(plan: Plan, joined: Table, party: [GuestId]) -> Plan? {
  around = plan.hall.chairs_around(joined)
  if around.size - sitters(plan, joined).size < party.size { return none }

  var trials = List<Plan>()
  for start, chair in around {
    if plan.occupant(chair) is not none { continue }
    var trial = plan, at = start
    for id in party {
      while trial.occupant(around[at]) is not none { at = (at + 1) % around.size }
      trial.seat(id, around[at])
    }

    if keep_apart.warnings(trial) == keep_apart.warnings(plan) { trials.push(trial) }
  }

  trials.min_by(
    trial => (gap_by_hand(trial, joined, party[0]), stretch_by_hand(trial, around, party[0]))
  )
}

// Seats the party, or says why it can't.
fn take_turn_by_hand(edit plan: Plan, party: [GuestId]) -> Obstacle? {
  group = party.map(id => plan.guests[id].details.group).first_where(name => not name.is_empty())
  theirs = household_tables(plan, party[0])
  var best: ((Bool, Int), Plan)? = none, had_room = false
  for joined in if theirs.is_empty() { open_tables(plan) } else { theirs } {
    empty = plan.hall.chairs_around(joined).size - sitters(plan, joined).size
    if empty >= party.size { had_room = true }
    trial = seated_by_hand(plan, joined, party) else continue
    has_group = group is some(name)
      and sitters(plan, joined).any(id => plan.guests[id].details.group.equals_no_case_ascii(name))
    if (has_group, empty) > (best?.0 else (false, 0)) { best = ((has_group, empty), trial) }
  }

  if best is some((_, trial)) {
    plan = trial
    return none
  }

  if had_room { :too_near } else if theirs.is_empty() { :no_room } else { :no_room_with_household }
}

fn draft_by_hand(before: Plan) -> Draft {
  waiting = printed_order(before).filter(id => not before.seats.has(id))
  var plan = before, reasons = Map<GuestId, Obstacle>()
  for is_first_lot in [true, false] {
    for size in reverse 1..waiting.size + 1 {
      for first in waiting {
        party = waiting.filter(id => are_kin(before, first, id))
        if party[0] != first or party.size != size { continue }
        if household_tables(before, first).is_empty() == is_first_lot { continue }
        obstacle = take_turn_by_hand(edit plan, party) else continue
        for id in party { reasons[id] = obstacle }
      }
    }
  }

  Draft { seated: plan, left_over: waiting.filter_map(id => (id, try reasons.get(id))) }
}

// A guest for a test to generate. Few households and groups, so that they're often shared.
data DrawnGuest { surname: Few, household: Few, group: Few, seat: u8, foe: u8, own: Few }

fn drawn_plan(sketches: [Sketch], reserved: [Few], guests: [DrawnGuest], distance: Few) -> Plan {
  hall = samples.sketched_hall(sketches)
  var pieces = copy hall.pieces
  for index, id in pieces.keys() { pieces[id].is_reserved = reserved[index] == 5 }

  var plan = Plan(hall.with_pieces(pieces))
  plan.set_apart_cm(100 + 40 * distance)
  chairs = plan.hall.chairs.keys()
  for index, drawn in guests {
    id = GuestId(index + 1)
    samples.add_guest(
      edit plan,
      "G{index.zero_pad(2)}",
      "Lee{drawn.surname}",
      ["", "Lees", "Poes", "lees", "Orrs", "", "Kims", "Roys"][drawn.household],
      group: ["", "Choir", "Work", "choir"][drawn.group % 4],
    )
    if drawn.seat % 3 == 1 and not chairs.is_empty() {
      plan.seat(id, chairs[Int(drawn.seat / 3) % chairs.size])
    }

    if drawn.foe % 2 == 1 and index > 0 {
      foe = GuestId(1 + Int(drawn.foe / 2) % index)
      plan.set_feud(id, foe, true)
      if drawn.own % 2 == 1 { plan.set_own_cm(id, foe, 60 + 60 * drawn.own) }
    }
  }

  plan
}

test "whatever the hall and the guests, everybody sits where the rules say" (
  sketches: [Sketch; 6],
  reserved: [Few; 6],
  guests: [DrawnGuest; 20],
  distance: Few,
) {
  set_time_limit(120s)
  before = drawn_plan(sketches, reserved, guests[..each(8, 20)], distance)
  expect seat_the_rest(before) == draft_by_hand(before)
}

test "whatever the table's shape, nobody is put far from their partner if a nearer chair is empty" (
  sketches: [Sketch; 6],
  picks: [Few; 7],
) {
  set_time_limit(120s)
  var others = Plan(samples.sketched_hall(sketches))
  for name in ["Ann", "Bob"] { samples.add_guest(edit others, name, "Lee", "Lees") }
  var empty = List<ChairId>()
  for index, chair in others.hall.chairs.keys() {
    if picks[index % picks.size] % 2 == 0 {
      empty.push(chair)
    } else {
      id = others.unused_guest_id()
      samples.add_guest(edit others, "G{index}", "Orr")
      others.seat(id, chair)
    }
  }

  for hers in empty {
    var before = copy others
    before.seat(ann, hers)
    after = seat_the_rest(before).seated
    for chair in empty {
      if chair == hers or not before.hall.tables.are_joined(hers.piece, chair.piece) { continue }
      expect counted_gap(after, hers, after.seats[bob]) <= counted_gap(after, hers, chair)
    }
  }
}
