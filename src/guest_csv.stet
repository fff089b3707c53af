// Reads a guest list that was kept in a spreadsheet.
import csv
import ./guest { Details, Guest, GuestId }
import ./plan { Plan }
import ./report { Change }
import ./words { key_of, tidy }

pub data Unreadable { reason: Text }

// The plan with a list's guests in it. The changes go by the list's rows, with the new feuds last.
pub data Reading { party: Plan, changes: List<Change> }

data Row { line: Int, details: Details, foes: List<Text> }

fn problem(row: Row, reason: Str) -> Unreadable {
  Unreadable { reason: "line {row.line}: {reason}" }
}

fn read_rows(text: Str) -> List<Row> {
  var reader = csv.named_reader(text, csv.guess_separator(text)), rows = List<Row>()
  reader.rename_columns(name => key_of(name))
  if not (reader.names.has("first name") and reader.names.has("last name")) {
    fail Unreadable { reason: "the first row needs the headings First name and Last name" }
  }

  while reader.next() {
    if reader.row.all(cell => tidy(cell).is_empty()) { continue }
    details = Details {
      first_name: reader.get("first name") else "",
      last_name: reader.get("last name") else "",
      household: reader.get("household") else "",
      meal: reader.get("meal") else "",
    }

    foes = (reader.get("keep apart") else "").split(';').map(name => tidy(name))
    rows.push(Row { line: reader.line, details, foes: foes.filter(name => not name.is_empty()) })
  }

  rows
}

// Nothing is taken away, so a list can be read again as the replies come in.
pub fn merge(before: Plan, text: Str) -> Reading {
  rows = read_rows(text) catch csv.ParseError(e) { fail Unreadable { reason: "{e}" } }
  var party = before, ids = List<GuestId>()
  for row in rows {
    id = enter(edit party, row.details) catch e { fail problem(row, e.message()) }
    if ids.has(id) {
      fail problem(row, guest.NameProblem.taken(party.guests[id].name()).message())
    }

    ids.push(id)
  }

  var changes = ids.flat_map(id => report.changes_to(before, id, party.guests[id]))

  // A foe may be in a later row.
  for index, row in rows {
    for name in row.foes {
      foe = party.find_guest(key_of(name)) else fail problem(row, "{name} isn't on the list.")
      if foe == ids[index] {
        fail problem(row, "Nobody can be kept apart from themselves.")
      }

      if party.foes_of(ids[index]).has(foe) { continue }
      party.set_feud(ids[index], foe, true)
      changes.push(:kept_apart(ids[index], foe))
    }
  }

  Reading { party, changes }
}

// What the couple are told. If the plan had no guests, everything is new, so none of it is listed.
pub fn Reading.report_lines(self, before: Plan) -> List<Text> {
  if before.guests.is_empty() { return [] }
  @changes.map(change => change.line(before, @party))
}

// A guest who is already in the plan keeps their seat, and whatever the row leaves blank.
fn enter(edit party: Plan, details: Details) -> GuestId {
  person = Guest(details)
  var merged = person.details
  id = party.find_guest(person.name_key) else party.unused_guest_id()
  if party.guests.get(id) is some(known) {
    if merged.first_name.is_empty() or merged.last_name.is_empty() {
      merged.first_name = known.details.first_name
      merged.last_name = known.details.last_name
    }

    if merged.household.is_empty() { merged.household = known.details.household }
    if merged.meal.is_empty() { merged.meal = known.details.meal }
  }

  party.put_guest(id, Guest(merged))
  id
}
