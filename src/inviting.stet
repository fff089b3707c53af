// The guest list: choosing, adding, changing, removing and searching for guests, reading them from
// a file, and setting who is kept apart and how far.
part of app

import text_search
import ./guest { Details, Guest }
import ./guest_csv
import ./words { visible }

// The unseated come first. Within each part, a household stays together.
fn list_order(plan: Plan) -> List<GuestId> {
  claim is_list_of(plan, result)

  plan.guests.keys().sorted_by(id => {
    person = plan.guests[id]
    filed_under = if person.household_key.is_empty() {
      person.name_key[..]
    } else {
      person.household_key[..]
    }

    (plan.seats.has(id), filed_under)
  })
}

// Whether every guest is listed once, with all the unseated above all the seated.
spec fn is_list_of(plan: Plan, ids: [GuestId]) -> Bool {
  is_permutation(ids, plan.guests.keys()) and every below in 0..ids.size {
    every above in 0..below {
      if plan.seats.has(ids[above]) { plan.seats.has(ids[below]) }
    }
  }
}

// Each has the number of guests under it.
pub type Heading = unseated(Int) | seated(Int)

// The first of the unseated and the first of the seated each have a heading above them.
pub fn App.heading_above(self, row: Size) -> Heading? {
  require row < @listed.size
  claim (result is some(:unseated(_))) == (@listed.find_where(id => not @plan.seats.has(id)) == row)
  claim (result is some(:seated(_))) == (@listed.find_where(id => @plan.seats.has(id)) == row)
  claim if result is some(:unseated(count)) { count == @plan.unseated().size }
  claim if result is some(:seated(count)) { count == @plan.seats.size }

  is_seated = @plan.seats.has(@listed[row])
  if row > 0 and @plan.seats.has(@listed[row - 1]) == is_seated { return none }
  if is_seated { :seated(@plan.seats.size) } else { :unseated(@listed.size - @plan.seats.size) }
}

pub fn App.selected(self) -> GuestId? { @listed.get(@selected_row) }

pub fn App.select_row(edit self, row: Size) { @selected_row = row }

pub fn App.select(edit self, id: GuestId) {
  @selected_row = @listed.find(id) else panic("every guest is listed")
}

// Keeps the same guest selected, or the same row if they've gone.
fn App.reselect(edit self, was: GuestId?) {
  if was is some(id) and @plan.guests.has(id) { return @select(id) }
  @selected_row = min(@selected_row, max(@listed.size - 1, 0))
}

// Adds a guest, or changes the one who has this id.
pub fn App.put_guest(edit self, id: GuestId, details: Details) {
  var next = @plan.value
  next.put_guest(id, Guest(details))
  @commit(next)
  @select(id)
}

pub fn App.read_list(edit self, csv_text: Str) {
  reading = guest_csv.merge(@plan.value, csv_text)
  lines = reading.report_lines(@plan.value)
  if not lines.is_empty() { @dialog = :report("Read the guest list", Frozen.of(lines)) }
  added = reading.plan.guests.size - @plan.guests.size
  @say("Read the list, which had {added.with_noun("new guest", "new guests")}.")
  @commit(reading.plan)
}

pub fn App.remove_selected(edit self) {
  id = @selected() else return
  @say("Removed {@plan.names([id])}. Press z to undo.")
  var next = @plan.value
  next.remove_guest(id)
  @commit(next)
}

pub fn App.toggle_feud(edit self, a: GuestId, b: GuestId) {
  var next = @plan.value
  next.set_feud(a, b, next.feud_between(a, b) is none)
  @commit(next)
}

pub fn App.open_distances(edit self, id: GuestId) {
  foes = Set.of(@plan.foes_of(id))
  if foes.is_empty() {
    return @say("{@plan.names([id])} isn't kept apart from anybody.")
  }

  @dialog =
    :distances(Distances { id, foes: @plan.alphabetical().filter(other => foes.has(other)) })
}

pub fn App.set_own_cm(edit self, a: GuestId, b: GuestId, own_cm: ApartCm?) {
  claim sets_only_own_cm((old @plan).value, @plan.value, a, b, own_cm)

  var next = @plan.value
  next.set_own_cm(a, b, own_cm)
  @commit(next)
}

// The guests whose name or household has the query in it, ignoring invisible marks and spare
// spaces.
pub fn App.search(self, query: Str) -> List<GuestId> {
  wanted = visible(tidy(query))
  @listed.filter(id => {
    person = @plan.guests[id]
    text_search.contains(visible(person.name()), wanted)
      or text_search.contains(visible(person.details.household), wanted)
  })
}
