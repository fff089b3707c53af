// The whole plan: the hall, the guests and who sits where.
part reseating

import ./counting
import ./guest { Guest, GuestId, NameProblem }
import ./hall { ChairId, Hall }
import ./piece { Place }
import ./tables { Table }

// Two guests who are best kept apart. Without a distance of their own, they go by the hall's.
pub data Feud { first: GuestId, second: GuestId, own_cm: ApartCm? = none } where first < second

// The other of the two, if this guest is one of them.
pub fn Feud.foe_of(self, id: GuestId) -> GuestId? {
  if @first == id { @second } else if @second == id { @first } else { none }
}

fn Feud.is_between(self, a: GuestId, b: GuestId) -> Bool {
  (@first == a and @second == b) or (@first == b and @second == a)
}

// How far apart their chairs should be. A metre is enough to catch neighbors, and no hall is a
// kilometre across.
pub type ApartCm = Int where 100 <= it <= 100_000

pub type Seats = Map<GuestId, ChairId>

// A guest has at most one entry in `seats`, and is on the unseated list if they have none. The hall
// and the guests are frozen so that the versions kept for undo can share them.
pub type Plan {
  pub readonly hall: Frozen<Hall>,
  pub readonly guests: Map<GuestId, Frozen<Guest>> = Map(),
  pub readonly seats: Seats = Map(),
  pub readonly feuds: List<Feud> = [],
  pub readonly apart_cm: ApartCm = 300,
}
  // Whoever is seated is on the guest list, and in a chair that's standing in the hall.
  claim every id, chair in @seats { @guests.has(id) and @hall.chairs.has(chair) }
  // No two guests share a chair.
  claim are_unshared(@seats)
  claim every feud in @feuds { @guests.has(feud.first) and @guests.has(feud.second) }
  // No pair is listed twice, so none is warned about twice or has two distances.
  claim every feud in @feuds { @feuds.count_of(feud) == 1 }
  claim every a in @feuds {
    every b in @feuds { a == b or a.first != b.first or a.second != b.second }
  }
  // No two guests have the same name.
  claim every a, first in @guests {
    every b, second in @guests { a == b or first.name_key != second.name_key }
  }

spec fn are_unshared(seats: Seats) -> Bool {
  every a, first in seats {
    every b, second in seats { a == b or first != second }
  }
}

pub fn Plan.new(take hall: Hall) -> Plan { Plan { hall: Frozen.of(hall) } }

pub fn Plan.unseated(self) -> List<GuestId> {
  claim every id, _ in @guests {
    result.count_of(id) == if @seats.has(id) { 0 } else { 1 }
  }

  claim every id in result { @guests.has(id) }
  claim result.size + @seats.size == @guests.size by {
    counting.unseated_are_the_rest(@guests, @seats)
  }

  @guests.keys().filter(id => not @seats.has(id))
}

// The order of the printed guest list.
pub fn Plan.alphabetical(self) -> List<GuestId> {
  claim is_permutation(result, @guests.keys())
  claim every index in 1..result.size {
    @guests[result[index - 1]].alphabetical_key <= @guests[result[index]].alphabetical_key
  }

  @guests.keys().sorted_by(id => @guests[id].alphabetical_key)
}

pub fn Plan.occupant(self, chair: ChairId) -> GuestId? {
  claim if result is some(id) { @seats.get(id) == chair }
  claim if result is none {
    every _, taken in @seats { taken != chair }
  }

  for id, taken in @seats {
    if taken == chair { return id }
  }

  none
}

// For when `occupant` would be called many times.
pub fn Plan.occupants(self) -> Map<ChairId, GuestId> {
  claim @has_occupants(result)

  var occupants = Map<ChairId, GuestId>()
  for id, chair in @seats {
    invariant every taken, occupant in occupants { @seats.get(occupant) == taken }
    invariant every done, taken in @seats { _rest.has(done) or occupants.get(taken) == done }

    occupants[chair] = id
  }

  occupants
}

pub spec fn Plan.has_occupants(self, occupants: Map<ChairId, GuestId>) -> Bool {
  (every id, chair in @seats { occupants.get(chair) == id })
    and (every chair, id in occupants { @seats.get(id) == chair })
}

pub fn Plan.place_of(self, id: GuestId) -> Place? { @hall.chairs[try @seats.get(id)] }

pub spec fn Plan.sits_at(self, id: GuestId, joined: Table) -> Bool {
  @seats.get(id) is some(chair) and joined.pieces.has(chair.piece)
}

pub fn Plan.table_of(self, id: GuestId) -> read Table? {
  claim (result is not none) == @seats.has(id)
  claim if result is some(joined) { @hall.tables.all.has(joined) }
  claim every joined in @hall.tables.all { (result == joined) == @sits_at(id, joined) }

  @hall.tables.with_piece((try @seats.get(id)).piece)
}

// If somebody is in that chair, the two change places, even if one place is the unseated list.
pub fn Plan.seat(edit self, id: GuestId, chair: ChairId) {
  require @guests.has(id), @hall.chairs.has(chair)
  claim identical(self, Plan { ..old self, seats: @seats })
  claim @seats.get(id) == chair
  claim every other: GuestId {
    was = (old @seats).get(other)
    other == id or @seats.get(other) == if was == chair { (old @seats).get(id) } else { was }
  }

  if @occupant(chair) is some(other) and other != id {
    if @seats.get(id) is some(vacated) {
      @seats[other] = vacated
    } else {
      _ = @seats.swap_remove(other)
    }
  }

  @seats[id] = chair
}

// Puts some unseated guests in the first of these empty chairs, and moves nobody else.
pub fn Plan.seat_each(edit self, ids: [GuestId], chairs: [ChairId]) {
  require ids.size <= chairs.size
  proved require every id in ids { ids.count_of(id) == 1 and not @seats.has(id) }
  proved require every chair in chairs {
    chairs.count_of(chair) == 1 and every _, taken in @seats { taken != chair }
  }

  claim identical(self, Plan { ..old self, seats: @seats })
  claim every index, id in ids { @seats.get(id) == chairs[index] }
  claim every other: GuestId {
    ids.has(other) or @seats.get(other) == (old @seats).get(other)
  }

  for index, id in ids {
    invariant every done in 0..index { @seats.get(ids[done]) == chairs[done] }

    @seat(id, chairs[index])
  }
}

pub fn Plan.unseat(edit self, id: GuestId) {
  claim identical(self, Plan { ..old self, seats: @seats })
  claim every other: GuestId {
    @seats.get(other) == if other == id { none } else { (old @seats).get(other) }
  }

  _ = @seats.swap_remove(id)
}

pub fn Plan.find_guest(self, name_key: Str) -> GuestId? {
  claim every id, known in @guests { (result == id) == (known.name_key == name_key) }
  claim if result is some(id) { @guests.has(id) }

  for id, known in @guests {
    if known.name_key == name_key { return id }
  }

  none
}

// Names one or two guests, and counts any more.
pub fn Plan.names(self, ids: [GuestId]) -> Text {
  if ids.size > 2 { return "{ids.size} guests" }
  ids.map(id => @guests[id].name()).join(" and ")
}

pub fn Plan.unused_guest_id(self) -> GuestId {
  claim not @guests.has(result)

  GuestId(Int(@guests.keys().max() else GuestId(0)) + 1)
}

// Adds a guest, or changes the one who has this id. Names have to differ, or two people looking at
// the printed list couldn't tell which table is whose.
pub fn Plan.put_guest(edit self, id: GuestId, take person: Guest) {
  claim identical(self, Plan { ..old self, guests: @guests })
  claim every other: GuestId {
    other == id or @guests.get(other) == (old @guests).get(other)
  }

  // It's refused only for a name that somebody else has, and then nothing changes.
  claim fails
    == any other, known in old @guests { other != id and known.name_key == (old person).name_key }
  claim if fails { identical(self, old self) } else { @guests.get(id) == Frozen.of(old person) }

  if @find_guest(person.name_key) is some(namesake) and namesake != id {
    fail NameProblem.taken(person.name())
  }

  @guests[id] = Frozen.of(person)
}

pub spec fn differ_only_in_guests(before: Plan, after: Plan) -> Bool {
  identical(after.hall, before.hall)
    and identical(after.seats, before.seats)
    and after.feuds == before.feuds
    and after.apart_cm == before.apart_cm
}

pub fn Plan.remove_guest(edit self, id: GuestId) {
  claim identical(self, Plan { ..old self, guests: @guests, seats: @seats, feuds: @feuds })
  claim not @guests.has(id)
  claim every other: GuestId {
    other == id
      or (@guests.get(other) == (old @guests).get(other)
        and @seats.get(other) == (old @seats).get(other))
  }

  // Their own feuds end, and everybody else's are kept.
  claim every a: GuestId {
    every b: GuestId {
      are_foes(@feuds, a, b) == (are_foes(old @feuds, a, b) and a != id and b != id)
    }
  }

  claim every feud: Feud {
    @feuds.has(feud) == ((old @feuds).has(feud) and feud.first != id and feud.second != id)
  }

  @unseat(id)
  @feuds.retain(feud => feud.first != id and feud.second != id)
  @guests.retain((other, _) => other != id)
}

pub fn Plan.set_feud(edit self, a: GuestId, b: GuestId, is_feuding: Bool) {
  require a != b, @guests.has(a), @guests.has(b)
  claim identical(self, Plan { ..old self, feuds: @feuds })
  claim are_foes(@feuds, a, b) == is_feuding
  claim every c: GuestId {
    every d: GuestId {
      (c == a and d == b)
        or (c == b and d == a)
        or are_foes(@feuds, c, d) == are_foes(old @feuds, c, d)
    }
  }

  // Every other pair keeps its distance. So does this one if it stays, and if it's new it has none.
  claim every feud: Feud {
    feud.is_between(a, b) or @feuds.has(feud) == (old @feuds).has(feud)
  }

  claim if is_feuding and are_foes(old @feuds, a, b) { @feuds == old @feuds }
  claim if not are_foes(old @feuds, a, b) {
    every feud in @feuds { not feud.is_between(a, b) or feud.own_cm is none }
  }

  if not is_feuding {
    @feuds.retain(feud => not feud.is_between(a, b))
  } else if @feud_between(a, b) is none {
    @feuds.push(if a < b { Feud { first: a, second: b } } else { Feud { first: b, second: a } })
  }
}

pub fn Plan.feud_between(self, a: GuestId, b: GuestId) -> Feud? {
  claim (result is not none) == are_foes(@feuds, a, b)
  claim every feud in @feuds { (result == feud) == are_foes([feud], a, b) }

  @feuds.first_where(feud => feud.is_between(a, b))
}

// Gives two who are kept apart a distance of their own, or with none puts them back on the hall's.
pub fn Plan.set_own_cm(edit self, a: GuestId, b: GuestId, own_cm: ApartCm?) {
  claim sets_only_own_cm(old self, self, a, b, own_cm)

  index = @feuds.find_where(feud => feud.is_between(a, b)) else panic("the two are kept apart")
  @feuds[index].own_cm = own_cm
}

// Whether the pair now has that distance, whichever is named first, and all else is as it was.
pub spec fn sets_only_own_cm(
  before: Plan,
  after: Plan,
  a: GuestId,
  b: GuestId,
  own_cm: ApartCm?,
) -> Bool {
  after.hall == before.hall
    and after.guests == before.guests
    and after.seats == before.seats
    and after.apart_cm == before.apart_cm
    and after.feuds.size == before.feuds.size
    and every index, was in before.feuds {
      now = after.feuds[index]
      is_theirs = (was.first == a and was.second == b) or (was.first == b and was.second == a)
      now.first == was.first
        and now.second == was.second
        and now.own_cm == if is_theirs { own_cm } else { was.own_cm }
    }
}

pub fn Plan.apart_cm_for(self, feud: Feud) -> ApartCm { feud.own_cm else @apart_cm }

// Whether the two are marked to be kept apart, whichever of them is named first.
pub spec fn are_foes(feuds: [Feud], a: GuestId, b: GuestId) -> Bool {
  any feud in feuds {
    (feud.first == a and feud.second == b) or (feud.first == b and feud.second == a)
  }
}

pub fn Plan.foes_of(self, id: GuestId) -> List<GuestId> {
  claim every other: GuestId { result.has(other) == are_foes(@feuds, id, other) }

  @feuds.filter_map(feud => feud.foe_of(id))
}

pub fn Plan.set_apart_cm(edit self, apart_cm: ApartCm) {
  claim identical(self, Plan { ..old self, apart_cm })

  @apart_cm = apart_cm
}
