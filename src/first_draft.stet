// Seats the unseated guests by household and group, as a first draft for the couple to adjust.
// Throughout, a table is one that isn't reserved, and is given as its chairs in the order that
// Space visits them.
import ./grid { Square }
import ./guest { Guest, GuestId }
import ./hall { ChairId }
import ./keep_apart
import ./plan { Feud, Plan }

// Why a party stays unseated.
pub table Obstacle       | message: Str {
  too_near               | "too near somebody"
  no_room_with_household | "no room with their household"
  no_room                | "no room"
}

// Those who are left over are in the order of the printed list.
pub data Draft { seated: Plan, left_over: List<(GuestId, Obstacle)> }

pub fn seat_the_rest(before: Plan) -> Draft {
  room = before.hall
  tables = room.tables.all
    .filter(joined => not room.is_reserved(joined))
    .map(joined => room.chairs_around(joined))

  var draft = before, obstacles = Map<GuestId, Obstacle>()
  for party in parties(before) {
    chairs = choose_chairs(draft, tables, party) catch obstacle {
      for id in party { obstacles[id] = obstacle }
      continue
    }

    draft.seat_each(party, chairs)
  }

  unseated = draft.alphabetical().filter(id => not draft.seats.has(id))
  Draft { left_over: unseated.map(id => (id, obstacles[id])), seated: draft }
}

// What the guests of one party have in common.
type PartyKey = household(Text) | alone(GuestId)

fn party_key(id: GuestId, person: Guest) -> PartyKey {
  if person.household_key.is_empty() { :alone(id) } else { :household(person.household_key) }
}

// The parties in the order of their turns, each with its guests in the order of the printed list.
fn parties(draft: Plan) -> List<List<GuestId>> {
  var at_tables = Set<PartyKey>()
  for id, person in draft.guests {
    if draft.table_of(id) is some(joined) and not draft.hall.is_reserved(joined) {
      _ = at_tables.add(party_key(id, person))
    }
  }

  // The sort is stable, so a tie goes by the parties' first guests.
  draft.alphabetical()
    .filter(id => not draft.seats.has(id))
    .group_by(id => party_key(id, draft.guests[id]))
    .values()
    .sorted_by(
      party => (not at_tables.has(party_key(party[0], draft.guests[party[0]])), -party.size)
    )
}

// A table as a party finds it at its turn. The lists hold positions among the table's chairs.
data Prospect { index: Size, empty: List<Size>, household: List<Size>, has_group: Bool }

fn prospects(draft: Plan, tables: [List<ChairId>], party: [GuestId]) -> List<Prospect> {
  first = draft.guests[party[0]]
  group = party.map(id => draft.guests[id].group_key).first_where(key => not key.is_empty())
  occupants = draft.occupants()
  List.filled_by(tables.size, index => {
    var prospect = Prospect { index, empty: [], household: [], has_group: false }
    for position, chair in tables[index] {
      if occupants.get(chair) is some(id) {
        person = draft.guests[id]
        if first.shares_household(person) { prospect.household.push(position) }
        if group == person.group_key { prospect.has_group = true }
      } else {
        prospect.empty.push(position)
      }
    }

    prospect
  })
}

// Returns a chair for each of the party, or fails with the Obstacle.
fn choose_chairs(draft: Plan, tables: [List<ChairId>], party: [GuestId]) -> List<ChairId> {
  all = prospects(draft, tables, party)
  is_tied = all.any(prospect => not prospect.household.is_empty())
  roomy = all
    .filter(prospect => prospect.empty.size >= party.size)
    .filter(prospect => not (is_tied and prospect.household.is_empty()))
    .sorted_by(prospect => (not prospect.has_group, -prospect.empty.size, prospect.index))
  if roomy.is_empty() {
    fail if is_tied { Obstacle.no_room_with_household } else { Obstacle.no_room }
  }

  feuds = draft.feuds.filter(feud => party.has(feud.first) or party.has(feud.second))
  for prospect in roomy {
    if best_chairs(draft, tables[prospect.index], prospect, party, feuds) is some(chairs) {
      return chairs
    }
  }

  fail Obstacle.too_near
}

// The party's chairs from the best start at this table, or none if every start would add a warning.
fn best_chairs(
  draft: Plan,
  around: [ChairId],
  prospect: Prospect,
  party: [GuestId],
  feuds: [Feud],
) -> List<ChairId>? {
  var best: List<ChairId>? = none, shortest = around.size + 1
  for start in 0..prospect.empty.size {
    positions = successive(prospect.empty, start, party.size)
    length = stretch(copy prospect.household + positions, around.size)
    if length >= shortest { continue }

    chairs = positions.map(position => around[position])
    if feuds.any(feud => would_warn(draft, party, chairs, feud)) { continue }
    (best, shortest) = (chairs, length)
  }

  best
}

// That many of the positions from `start` on, wrapping around.
fn successive(positions: [Size], start: Size, count: Size) -> List<Size> {
  end = start + count
  if end <= positions.size {
    copy positions[start..end]
  } else {
    positions[start..] + positions[..end - positions.size]
  }
}

// The fewest successive chairs that take in all these positions, which is the whole table but for
// the widest gap between them.
fn stretch(take positions: List<Size>, chair_count: Size) -> Int {
  positions.sort()
  var widest_step = positions[0] + chair_count - positions[positions.size - 1]
  for index in 1..positions.size {
    widest_step = max(widest_step, positions[index] - positions[index - 1])
  }

  chair_count - widest_step + 1
}

// Whether the two would be too near with the party in those chairs. Both may be of the party.
fn would_warn(draft: Plan, party: [GuestId], chairs: [ChairId], feud: Feud) -> Bool {
  square_of(draft, party, chairs, feud.first) is some(first)
    and square_of(draft, party, chairs, feud.second) is some(second)
    and keep_apart.is_too_near(first, second, draft.apart_cm)
}

fn square_of(draft: Plan, party: [GuestId], chairs: [ChairId], id: GuestId) -> Square? {
  chair = if party.find(id) is some(index) { chairs[index] } else { try draft.seats.get(id) }
  draft.hall.chairs[chair].square
}
