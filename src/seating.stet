// Putting guests in chairs.
part of app

import ./first_draft
import ./hall { ChairId }

pub fn App.chair_here(self) -> ChairId? { @plan.hall.chair_at(@cursor) }

pub fn App.guest_here(self) -> GuestId? { @plan.occupant(try @chair_here()) }

// Whether the selected guest would be too near somebody at the cursor.
pub fn App.is_risky_here(self) -> Bool {
  id = @selected() else return false
  keep_apart.is_risky(keep_apart.zones_for(@plan.value, id), @cursor)
}

// Seats the selected guest at the cursor. If they were unseated, the next who is gets selected.
pub fn App.seat_selected(edit self) {
  id = @selected() else return @say("There's nobody to seat. Press a to add a guest.")
  chair = @chair_here() else return @say("There's no chair here. Space goes to an empty one.")
  was_seated = @plan.seats.has(id)
  if @guest_here() is some(other) and other != id {
    @say(
      if was_seated {
        "{@plan.names([id, other])} changed places."
      } else {
        "Unseated {@plan.names([other])}."
      }
    )
  }

  var next = @plan.value
  next.seat(id, chair)
  if was_seated { @commit(next) } else { @commit_and_select_next(next) }
}

// Seats those of the selected guest's household who are unseated, all or none, in the empty chairs
// of this table that are nearest to the cursor.
pub fn App.seat_household(edit self) {
  // Those who were already seated stay where they are.
  claim every id, chair in (old @plan).seats { @plan.seats.get(id) == chair }

  // Nobody is seated, or else just the selected guest's household is, and all of it.
  claim @plan.seats == (old @plan).seats
    or ((old self).selected() is some(chosen) and every other, member in (old @plan).guests {
      @plan.seats.has(other)
        == ((old @plan).seats.has(other)
          or other == chosen
          or (old @plan).guests[chosen].shares_household(member))
    })

  id = @selected() else return @say("There's nobody to seat. Press a to add a guest.")
  joined = @table_here() else return @say("There's no table here.")
  person = @plan.guests[id]
  waiting =
    @plan.unseated().filter(other => other == id or person.shares_household(@plan.guests[other]))
  if waiting.is_empty() {
    return @say("All of {person.name()}'s household are seated.")
  }

  free = @plan.hall.chairs_around(joined)
    .filter(chair => @plan.occupant(chair) is none)
    .sorted_by(chair => @plan.hall.chairs[chair].square.distance_squared(@cursor))
  if free.size < waiting.size {
    return @say(
      "There isn't room here for {@plan.names(waiting)}: {free.size.with_noun("chair is", "chairs are")} empty."
    )
  }

  var next = @plan.value
  next.seat_each(waiting, free)
  @say("Seated {@plan.names(waiting)}.")
  @commit_and_select_next(next)
}

pub fn App.seat_the_rest(edit self) {
  claim first_draft.only_fills_chairs((old @plan).value, @plan.value)
  claim first_draft.keeps_parties_whole((old @plan).value, @plan.value)
  claim first_draft.adds_no_warning((old @plan).value, @plan.value)

  waiting = @plan.unseated().size
  if waiting == 0 { return @say("Everybody is seated.") }

  draft = first_draft.seat_the_rest(@plan.value)
  lines = draft.left_over.map(((id, obstacle)) => "{@plan.guests[id].name()}: {obstacle.message}")
  if not lines.is_empty() { @dialog = :report("Still unseated", Frozen.of(lines)) }
  @say("Seated {waiting - lines.size} of {waiting}.")
  @commit_and_select_next(draft.seated)
}

fn App.commit_and_select_next(edit self, take changed: Plan) {
  claim @plan.seats == (old changed).seats

  next = (@listed[@selected_row..] + @listed[..@selected_row]).first_where(
    id => not changed.seats.has(id)
  )
  @commit(changed)
  if next is some(id) { @select(id) }
}

pub fn App.unseat(edit self, id: GuestId) {
  var next = @plan.value
  next.unseat(id)
  @commit(next)
  @select(id)
}

// Goes around each table in turn.
pub fn App.go_to_empty_chair(edit self) {
  hall = @plan.hall
  chairs = hall.tables.all.flat_map(joined => hall.chairs_around(joined))
  start = if @chair_here() is some(here) {
    (chairs.find(here) else panic("every chair is at a table")) + 1
  } else if @table_here() is some(joined) {
    hall.tables.all[..joined.number - 1].sum(earlier => hall.chairs_around(earlier).size)
  } else {
    0
  }

  taken = Set.of(@plan.seats.values())
  empty = (chairs[start..] + chairs[..start]).first_where(chair => not taken.has(chair))
    else return @say("There are no empty chairs.")
  @cursor = hall.chairs[empty].square
}

// Goes to the guest's chair, or to an empty one if they need one.
pub fn App.go_to_guest(edit self, id: GuestId) {
  @select(id)
  if @plan.place_of(id) is some(place) {
    @cursor = place.square
  } else if @chair_here() is none or @guest_here() is not none {
    @go_to_empty_chair()
  }
}

// Brings the next warning to the top, and goes to one of its two guests.
pub fn App.go_to_warning(edit self) {
  if @warnings.is_empty() { return @say("Nobody is sitting too near.") }
  if @guest_here() == @warnings[0].first { @warnings = @warnings[1..] + @warnings[..1] }
  @go_to_guest(@warnings[0].first)
}
