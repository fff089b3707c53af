// What reading a guest list changed in the plan.
import ./guest { Guest, GuestId }
import ./plan { Plan }

pub type Field = name | household | meal

pub type Change = added(GuestId) | edited(GuestId, Field) | kept_apart(GuestId, GuestId)

// How a guest differs from the one who had their id in that plan.
pub fn changes_to(before: Plan, id: GuestId, person: Guest) -> List<Change> {
  known = before.guests.get(id) else return [:added(id)]
  (was, now) = (known.details, person.details)
  var changes = List<Change>()
  if was.first_name != now.first_name or was.last_name != now.last_name {
    changes.push(:edited(id, :name))
  }

  if was.household != now.household { changes.push(:edited(id, :household)) }
  if was.meal != now.meal { changes.push(:edited(id, :meal)) }
  changes
}

// A guest goes by the name that they have after the reading.
pub fn Change.line(self, before: Plan, after: Plan) -> Text {
  match self {
    :added(id) => "Added {after.guests[id].name()}"
    :edited(id, field) => edited_line(field, before.guests[id], after.guests[id])
    :kept_apart(a, b) => "Keep apart: {after.guests[a].name()} and {after.guests[b].name()}"
  }
}

fn edited_line(field: Field, was: Guest, now: Guest) -> Text {
  (from, to) = match field {
    // The same words were split another way, which shows only with the last name first.
    :name if was.name() == now.name() => (was.listed_name(), now.listed_name())
    :name => (was.name(), now.name())
    :household => (or_none(was.details.household), or_none(now.details.household))
    :meal => (or_none(was.details.meal), or_none(now.details.meal))
  }

  "{now.name()}: {field.name} {from} -> {to}"
}

fn or_none(value: Str) -> Text {
  if value.is_empty() { "(none)" } else { value }
}
