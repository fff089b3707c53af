// The whole plan: the hall, the guests and who sits where.
import ./guest { Guest, GuestId, NameProblem }
import ./hall { ChairId, Hall }
import ./piece { Place }
import ./tables { Table }

// Two guests who are best kept apart.
pub data Feud { first: GuestId, second: GuestId } where first < second

// How far apart their chairs should be. A metre is enough to catch neighbors, and no hall is a
// kilometre across.
pub type ApartCm = Int where 100 <= it <= 100_000

// A guest has at most one entry in `seats`, and is on the unseated list if they have none. The hall
// and the guests are frozen so that the versions kept for undo can share them.
pub type Plan {
  pub readonly hall: Frozen<Hall>,
  pub readonly guests: Map<GuestId, Frozen<Guest>> = Map(),
  pub readonly seats: Map<GuestId, ChairId> = Map(),
  pub readonly feuds: List<Feud> = [],
  pub readonly apart_cm: ApartCm = 300,
}
  // Whoever is seated is on the guest list, and in a chair that's standing in the hall.
  claim every id, chair in @seats { @guests.has(id) and @hall.chairs.has(chair) }
  // No two guests share a chair.
  claim every a, first in @seats {
    every b, second in @seats { a == b or first != second }
  }
  claim every feud in @feuds { @guests.has(feud.first) and @guests.has(feud.second) }

pub fn Plan.new(take hall: Hall) -> Plan { Plan { hall: Frozen.of(hall) } }

pub fn Plan.unseated(self) -> List<GuestId> {
  claim every id, _ in @guests {
    result.count_of(id) == if @seats.has(id) { 0 } else { 1 }
  }

  claim every id in result { @guests.has(id) }

  @guests.keys().filter(id => not @seats.has(id))
}

pub fn Plan.occupant(self, chair: ChairId) -> GuestId? {
  claim if result is some(id) { @seats.get(id) == chair }
  claim if result is none {
    every _, taken in @seats { taken != chair }
  }

  for id, taken in @seats {
    if taken == chair { return id }
  }

  none
}

pub fn Plan.place_of(self, id: GuestId) -> Place? { @hall.chairs[try @seats.get(id)] }

pub fn Plan.table_of(self, id: GuestId) -> read Table? {
  @hall.tables.with_piece((try @seats.get(id)).piece)
}

// Every change to the furniture comes through here.
pub fn Plan.set_hall(edit self, take hall: Hall) {
  claim identical(self, Plan { ..old self, hall: Frozen.of(old hall), seats: @seats })

  // A guest keeps their chair if it's still standing, and is otherwise unseated.
  claim every id, chair in old @seats {
    if @hall.chairs.has(chair) { @seats.get(id) == chair } else { not @seats.has(id) }
  }

  claim every id, _ in @seats { (old @seats).has(id) }

  @seats.retain((_, chair) => hall.chairs.has(chair))
  @hall = Frozen.of(hall)
}

// If somebody is in that chair, the two change places, even if one place is the unseated list.
pub fn Plan.seat(edit self, id: GuestId, chair: ChairId) {
  require @guests.has(id), @hall.chairs.has(chair)
  claim identical(self, Plan { ..old self, seats: @seats })
  claim @seats.get(id) == chair
  claim every other: GuestId {
    was = (old @seats).get(other)
    other == id or @seats.get(other) == if was == chair { (old @seats).get(id) } else { was }
  }

  if @occupant(chair) is some(other) and other != id {
    if @seats.get(id) is some(vacated) {
      @seats[other] = vacated
    } else {
      _ = @seats.swap_remove(other)
    }
  }

  @seats[id] = chair
}

pub fn Plan.unseat(edit self, id: GuestId) {
  claim identical(self, Plan { ..old self, seats: @seats })
  claim every other: GuestId {
    @seats.get(other) == if other == id { none } else { (old @seats).get(other) }
  }

  _ = @seats.swap_remove(id)
}

pub fn Plan.find_guest(self, name_key: Str) -> GuestId? {
  for id, known in @guests {
    if known.name_key == name_key { return id }
  }

  none
}

pub fn Plan.unused_guest_id(self) -> GuestId {
  claim not @guests.has(result)

  GuestId(Int(@guests.keys().max() else GuestId(0)) + 1)
}

// Adds a guest, or changes the one who has this id. Names have to differ, or two people looking at
// the printed list couldn't tell which table is whose.
pub fn Plan.put_guest(edit self, id: GuestId, take person: Guest) {
  claim identical(self, Plan { ..old self, guests: @guests })
  claim every other: GuestId {
    other == id or @guests.get(other) == (old @guests).get(other)
  }

  if @find_guest(person.name_key) is some(namesake) and namesake != id {
    fail NameProblem.taken(person.name())
  }

  @guests[id] = Frozen.of(person)
}

pub fn Plan.remove_guest(edit self, id: GuestId) {
  claim not @guests.has(id)
  claim every other: GuestId {
    other == id
      or (@guests.get(other) == (old @guests).get(other)
        and @seats.get(other) == (old @seats).get(other))
  }

  @unseat(id)
  @feuds.retain(feud => feud.first != id and feud.second != id)
  @guests.retain((other, _) => other != id)
}

pub fn Plan.set_feud(edit self, a: GuestId, b: GuestId, is_feuding: Bool) {
  require a != b, @guests.has(a), @guests.has(b)

  feud = if a < b { Feud { first: a, second: b } } else { Feud { first: b, second: a } }
  if is_feuding { @feuds.push_unique(feud) } else { @feuds.retain(other => other != feud) }
}

pub fn Plan.foes_of(self, id: GuestId) -> List<GuestId> {
  @feuds.filter_map(feud => if feud.first == id {
    feud.second
  } else if feud.second == id {
    feud.first
  } else {
    none
  })
}

pub fn Plan.set_apart_cm(edit self, apart_cm: ApartCm) { @apart_cm = apart_cm }
