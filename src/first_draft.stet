// Seats the unseated guests by household and group, as a first draft for the couple to adjust.
// Throughout, a table is one that isn't reserved, and is given as its chairs in the order that
// Space visits them.
import ./counting
import ./grid { Square, square_cm }
import ./guest { Guest, GuestId }
import ./hall { ChairId, Hall }
import ./keep_apart { are_too_near }
import ./plan { Feud, Plan }

// Why a party stays unseated.
pub table Obstacle       | message: Str {
  too_near               | "too near somebody"
  no_room_with_household | "no room with their household"
  no_room                | "no room"
}

// Those who are left over are in the order of the printed list.
pub data Draft { seated: Plan, left_over: List<(GuestId, Obstacle)> }

pub fn seat_the_rest(before: Plan) -> Draft {
  claim only_fills_chairs(before, result.seated)
  claim adds_no_warning(before, result.seated)
  claim keeps_parties_whole(before, result.seated)
  claim every id: GuestId {
    result.left_over.any(entry => entry.0 == id)
      == (before.guests.has(id) and not result.seated.seats.has(id))
  }

  hall = before.hall
  tables = hall.tables.all
    .filter(joined => not hall.is_reserved(joined))
    .map(joined => hall.chairs_around(joined))

  prove every around in tables { is_open_table(hall, around) }

  var plan = before, obstacles = Map<GuestId, Obstacle>()
  turns = parties_by_turn(before)
  for turn, party in turns {
    invariant only_fills_chairs(before, plan)
    invariant adds_no_warning(before, plan)
    invariant keeps_parties_whole(before, plan)
    invariant every later in turn..turns.size {
      every id in turns[later] { not plan.seats.has(id) }
    }

    chairs = choose_chairs(plan, tables, party) catch obstacle {
      for id in party { obstacles[id] = obstacle }
      continue
    }

    plan.seat_each(party, chairs)
  }

  unseated = plan.alphabetical().filter(id => not plan.seats.has(id))
  Draft { left_over: unseated.map(id => (id, obstacles[id])), seated: plan }
}

// Nobody is moved or unseated, no new seat is at a reserved table, and only the seats change.
pub spec fn only_fills_chairs(before: Plan, after: Plan) -> Bool {
  identical(after.hall, before.hall)
    and identical(after.guests, before.guests)
    and after.feuds == before.feuds
    and after.apart_cm == before.apart_cm
    and (every id, chair in before.seats { after.seats.get(id) == chair })
    and (every id, chair in after.seats { before.seats.has(id) or is_open(before.hall, chair) })
}

// Whether no piece of that chair's table is reserved.
spec fn is_open(hall: Hall, chair: ChairId) -> Bool {
  every id, part in hall.pieces {
    not (part.is_reserved and hall.tables.are_joined(id, chair.piece))
  }
}

pub spec fn adds_no_warning(before: Plan, after: Plan) -> Bool {
  every feud in after.feuds {
    if are_too_near(after, feud) { are_too_near(before, feud) }
  }
}

// Any two of a household who were unseated are now at one table, or are both still unseated.
pub spec fn keeps_parties_whole(before: Plan, after: Plan) -> Bool {
  every a, first in before.guests {
    every b, second in before.guests {
      if first.shares_household(second) and not before.seats.has(a) and not before.seats.has(b) {
        if after.seats.get(a) is some(ours) {
          after.seats.get(b) is some(theirs)
            and before.hall.tables.are_joined(ours.piece, theirs.piece)
        }
      }
    }
  }
}

// Whether these are different chairs of one table that isn't reserved.
spec fn is_open_table(hall: Hall, chairs: [ChairId]) -> Bool {
  every chair in chairs {
    hall.chairs.has(chair)
      and chairs.count_of(chair) == 1
      and is_open(hall, chair)
      and every other in chairs { hall.tables.are_joined(chair.piece, other.piece) }
  }
}

// What the guests of one party have in common.
type PartyKey = household(Text) | alone(GuestId)

fn party_key(id: GuestId, person: Guest) -> PartyKey {
  if person.household_key.is_empty() { :alone(id) } else { :household(person.household_key) }
}

// The parties, and the guests within each, in the order of the printed list.
fn parties(plan: Plan) -> List<List<GuestId>> {
  claim every party in result { is_party(plan, party) }
  claim are_disjoint(result)

  order = plan.alphabetical()
  prove every id: GuestId { order.count_of(id) == plan.guests.keys().count_of(id) }
  prove every id: GuestId {
    order.count_of(id) == if plan.guests.has(id) { 1 } else { 0 }
  }

  waiting = order.filter(id => not plan.seats.has(id))
  prove every id: GuestId {
    waiting.count_of(id) == if plan.seats.has(id) { 0 } else { order.count_of(id) }
  }

  prove every id: GuestId {
    waiting.count_of(id) == if plan.guests.has(id) and not plan.seats.has(id) { 1 } else { 0 }
  }

  by_key = waiting.group_by(id => party_key(id, plan.guests[id]))
  prove every key, party in by_key {
    every id in party { waiting.has(id) and party_key(id, plan.guests[id]) == key }
  }

  prove every key, party in by_key {
    every id in waiting {
      if party_key(id, plan.guests[id]) == key { party.has(id) }
    }
  }

  prove every _, party in by_key {
    every id in party { party.count_of(id) == 1 }
  }

  spec lists = by_key.values()
  prove every i in 0..lists.size {
    every j in 0..i {
      every id in lists[i] { not lists[j].has(id) }
    }
  }

  prove every i in 0..lists.size {
    every j in 0..i { lists[i] != lists[j] }
  }

  by_key.values()
}

// The sort is stable, so a tie goes by the parties' first guests.
fn parties_by_turn(plan: Plan) -> List<List<GuestId>> {
  claim every party in result { is_party(plan, party) }
  claim are_disjoint(result)

  var at_tables = Set<PartyKey>()
  for id, person in plan.guests {
    if plan.table_of(id) is some(joined) and not plan.hall.is_reserved(joined) {
      _ = at_tables.add(party_key(id, person))
    }
  }

  parties(plan).sorted_by(
    party => (not at_tables.has(party_key(party[0], plan.guests[party[0]])), -party.size)
  )
}

spec fn are_disjoint(lists: [List<GuestId>]) -> Bool {
  every list in lists {
    lists.count_of(list) == 1 and every other in lists {
      other == list or every id in list { not other.has(id) }
    }
  }
}

// Whether these are unseated guests, each given once, with all the unseated of their households.
spec fn is_party(plan: Plan, party: [GuestId]) -> Bool {
  every id in party {
    party.count_of(id) == 1
      and not plan.seats.has(id)
      and plan.guests.get(id) is some(person)
      and every other, member in plan.guests {
        if person.shares_household(member) and not plan.seats.has(other) { party.has(other) }
      }
  }
}

// A table as a party finds it at its turn. The lists hold positions among the table's chairs.
data Prospect { index: Size, empty: List<Size>, household: List<Size>, has_group: Bool }

fn prospects(plan: Plan, tables: [List<ChairId>], party: [GuestId]) -> List<Prospect> {
  claim every prospect in result {
    prospect.index < tables.size and are_empty(plan, tables[prospect.index], prospect.empty)
  }

  first = plan.guests[party[0]]
  group = party.map(id => plan.guests[id].group_key).first_where(key => not key.is_empty())
  occupants = plan.occupants()
  List.filled_by(tables.size, index => {
    var prospect = Prospect { index, empty: [], household: [], has_group: false }
    for position, chair in tables[index] {
      invariant prospect.index == index and are_empty(plan, tables[index], prospect.empty)

      if occupants.get(chair) is some(id) {
        person = plan.guests[id]
        if first.shares_household(person) { prospect.household.push(position) }
        if group == person.group_key { prospect.has_group = true }
      } else {
        prospect.empty.push(position)
      }
    }

    prospect
  })
}

spec fn are_empty(plan: Plan, around: [ChairId], positions: [Size]) -> Bool {
  every position in positions {
    positions.count_of(position) == 1
      and position < around.size
      and every _, taken in plan.seats { taken != around[position] }
  }
}

// Whether there's one of these chairs for each of the party, and they're empty and at one table
// that isn't reserved.
spec fn can_take(plan: Plan, party: [GuestId], chairs: [ChairId]) -> Bool {
  chairs.size == party.size
    and is_open_table(plan.hall, chairs)
    and (every chair in chairs {
      every _, taken in plan.seats { taken != chair }
    })
}

// Returns a chair for each of the party, or fails with the Obstacle.
fn choose_chairs(plan: Plan, tables: [List<ChairId>], party: [GuestId]) -> List<ChairId> {
  proved require every around in tables { is_open_table(plan.hall, around) }
  claim if succeeds { can_take(plan, party, result) }
  claim if succeeds {
    every feud in plan.feuds {
      if party.has(feud.first) or party.has(feud.second) {
        not would_warn(plan, party, result, feud)
      }
    }
  }

  all = prospects(plan, tables, party)
  has_household_table = all.any(prospect => not prospect.household.is_empty())
  roomy = all
    .filter(prospect => prospect.empty.size >= party.size)
    .filter(prospect => not (has_household_table and prospect.household.is_empty()))
    .sorted_by(prospect => (not prospect.has_group, -prospect.empty.size, prospect.index))
  if roomy.is_empty() {
    fail if has_household_table { Obstacle.no_room_with_household } else { Obstacle.no_room }
  }

  feuds = plan.feuds.filter(feud => party.has(feud.first) or party.has(feud.second))
  for prospect in roomy {
    if best_chairs(plan, tables[prospect.index], prospect, party, feuds) is some(chairs) {
      return chairs
    }
  }

  fail Obstacle.too_near
}

// The party's chairs from the best start at this table, or none if every start would add a warning.
fn best_chairs(
  plan: Plan,
  around: [ChairId],
  prospect: Prospect,
  party: [GuestId],
  feuds: [Feud],
) -> List<ChairId>? {
  require party.size <= prospect.empty.size
  proved require is_open_table(plan.hall, around) and are_empty(plan, around, prospect.empty)
  claim if result is some(chairs) {
    can_take(plan, party, chairs)
      and every feud in feuds { not would_warn(plan, party, chairs, feud) }
  }

  // The best start has the least gap, and then the shortest stretch.
  var best: List<ChairId>? = none, best_rank = (Int.max_value(), 0)
  squares = around.map(chair => plan.hall.chairs[chair].square)
  for start in 0..prospect.empty.size {
    invariant if best is some(chairs) {
      can_take(plan, party, chairs)
        and every feud in feuds { not would_warn(plan, party, chairs, feud) }
    }

    positions = successive(prospect.empty, start, party.size)
    var members = copy prospect.household + positions
    members.sort()
    length = stretch(members, around.size)
    if (least_gap, length) >= best_rank { continue }  // This spares working out the gap.
    rank = (widest_gap(members.map(position => squares[position])), length)
    if rank >= best_rank { continue }

    chairs = positions.map(position => around[position])
    proof counting.picks_once(around, positions, chairs)
    prove can_take(plan, party, chairs)
    if feuds.any(feud => would_warn(plan, party, chairs, feud)) { continue }
    (best, best_rank) = (chairs, rank)
  }

  best
}

// That many of the positions from `start` on, wrapping around.
fn successive(positions: [Size], start: Size, count: Size) -> List<Size> {
  require start < positions.size, count <= positions.size
  claim result.size == count
  claim every position: Size { result.count_of(position) <= positions.count_of(position) }

  end = start + count
  if end <= positions.size {
    copy positions[start..end]
  } else {
    positions[start..] + positions[..end - positions.size]
  }
}

// A gap is a `distance_squared`. All distances up to 1.5 m count as equal.
const least_gap = 150 * 150 / (square_cm * square_cm)

// The farthest that one of these squares is from the nearest other, and never less than
// `least_gap`.
fn widest_gap(squares: [Square]) -> Int {
  // Everybody has another that near, and unless it's the least, somebody has none nearer.
  claim result >= least_gap
  claim every index in 0..squares.size {
    squares.size == 1 or has_other_within(squares, index, result)
  }

  claim result == least_gap
    or any index in 0..squares.size { not has_other_within(squares, index, result - 1) }

  if squares.size < 2 { return least_gap }

  var widest = least_gap
  for index, square in squares {
    // The squares go around a table, so a search outward from this one can nearly always stop soon.
    var nearest = Int.max_value()
    for step in 1..squares.size {
      invariant every other in 0..squares.size {
        if 0 < (other - index).abs() < step { nearest <= square.distance_squared(squares[other]) }
      }

      if squares.get(index - step) is some(other) {
        nearest = min(nearest, square.distance_squared(other))
      }

      if squares.get(index + step) is some(other) {
        nearest = min(nearest, square.distance_squared(other))
      }

      if nearest <= widest { break }
    }

    widest = max(widest, nearest)
  }

  widest
}

spec fn has_other_within(squares: [Square], index: Int, gap: Int) -> Bool {
  any other in 0..squares.size {
    other != index and squares[index].distance_squared(squares[other]) <= gap
  }
}

// The fewest successive chairs that take in all these sorted positions, which is the whole table
// but for the widest step between them.
fn stretch(positions: [Size], chair_count: Size) -> Int {
  var widest_step = positions[0] + chair_count - positions[positions.size - 1]
  for index in 1..positions.size {
    widest_step = max(widest_step, positions[index] - positions[index - 1])
  }

  chair_count - widest_step + 1
}

// Whether the two would be too near with the party in those chairs. Both may be of the party.
fn would_warn(plan: Plan, party: [GuestId], chairs: [ChairId], feud: Feud) -> Bool {
  square_of(plan, party, chairs, feud.first) is some(first)
    and square_of(plan, party, chairs, feud.second) is some(second)
    and keep_apart.is_too_near(first, second, plan.apart_cm_for(feud))
}

fn square_of(plan: Plan, party: [GuestId], chairs: [ChairId], id: GuestId) -> Square? {
  chair = if party.find(id) is some(index) { chairs[index] } else { try plan.seats.get(id) }
  plan.hall.chairs[chair].square
}
