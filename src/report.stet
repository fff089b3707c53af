// What reading a guest list changed in the plan.
import ./guest { Details, Guest, GuestId }
import ./plan { Plan, are_foes }

pub type Field = name | household | meal | group

pub type Change = added(GuestId) | edited(GuestId, Field) | kept_apart(GuestId, GuestId)

// Whether these are all the differences between the two plans, and each of them is one.
pub spec fn tells_all(before: Plan, after: Plan, changes: [Change]) -> Bool {
  identical(after.hall, before.hall)
    and identical(after.seats, before.seats)
    and after.apart_cm == before.apart_cm
    and (every feud in before.feuds { after.feuds.has(feud) })
    and (every feud in after.feuds { before.feuds.has(feud) or feud.own_cm is none })
    and (every id, _ in before.guests { after.guests.has(id) })
    and (every id: GuestId {
      changes.has(:added(id)) == (after.guests.has(id) and not before.guests.has(id))
    })
    and (every id: GuestId {
      every field: Field {
        changes.has(:edited(id, field))
          == (before.guests.get(id) is some(was)
            and after.guests.get(id) is some(now)
            and differs_in(field, was.details, now.details))
      }
    })
    and (every a: GuestId {
      every b: GuestId {
        is_reported = changes.has(:kept_apart(a, b)) or changes.has(:kept_apart(b, a))
        if are_foes(before.feuds, a, b) {
          are_foes(after.feuds, a, b) and not is_reported
        } else {
          are_foes(after.feuds, a, b) == is_reported
        }
      }
    })
}

fn differs_in(field: Field, was: Details, now: Details) -> Bool {
  match field {
    :name => was.first_name != now.first_name or was.last_name != now.last_name
    :household => was.household != now.household
    :meal => was.meal != now.meal
    :group => was.group != now.group
  }
}

// No part of a guest can change without a field to report it under.
claim every was: Details {
  every now: Details {
    (was != now) == any field: Field { differs_in(field, was, now) }
  }
}

// How a guest differs from the one who had their id in that plan.
pub fn changes_to(before: Plan, id: GuestId, person: Guest) -> List<Change> {
  claim every change: Change {
    result.has(change) == match change {
      :added(whom) => whom == id and not before.guests.has(id)
      :edited(whose, field) => whose == id
        and before.guests.get(id) is some(known)
        and differs_in(field, known.details, person.details)
      :kept_apart(_, _) => false
    }
  }

  known = before.guests.get(id) else return [:added(id)]
  Field.all
    .filter(field => differs_in(field, known.details, person.details))
    .map(field => Change.edited(id, field))
}

// A guest goes by the name that they have after the reading.
pub fn Change.line(self, before: Plan, after: Plan) -> Text {
  match self {
    :added(id) => "Added {after.guests[id].name()}"
    :edited(id, field) => edited_line(field, before.guests[id], after.guests[id])
    :kept_apart(a, b) => "Keep apart: {after.guests[a].name()} and {after.guests[b].name()}"
  }
}

fn edited_line(field: Field, was: Guest, now: Guest) -> Text {
  (from, to) = match field {
    // The same words were split another way, which shows only with the last name first.
    :name if was.name() == now.name() => (was.listed_name(), now.listed_name())
    :name => (was.name(), now.name())
    :household => (or_none(was.details.household), or_none(now.details.household))
    :meal => (or_none(was.details.meal), or_none(now.details.meal))
    :group => (or_none(was.details.group), or_none(now.details.group))
  }

  "{now.name()}: {field.name} {from} -> {to}"
}

fn or_none(value: Str) -> Text {
  if value.is_empty() { "(none)" } else { value }
}
