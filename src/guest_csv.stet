// Reads a guest list that was kept in a spreadsheet.
import csv
import unicode
import ./guest { Details, Guest, GuestId }
import ./plan { Plan, differ_only_in_guests }
import ./report { Change }
import ./words { key_of, tidy }

pub data Unreadable { reason: Text }

// The plan with a list's guests in it. The changes go by the list's rows, with the new feuds last.
pub data Reading { plan: Plan, ignored_headings: List<Text>, changes: List<Change> }

data Row { line: Int, details: Details, foes: List<Text> }

fn problem(row: Row, reason: Str) -> Unreadable {
  Unreadable { reason: "line {row.line}: {reason}" }
}

// Each is named for its heading, with nothing between the words.
type Column = firstname | lastname | household | meal | group | keepapart

// Spaces, hyphens and underscores are ignored, and there's no more guessing than that.
fn column_of(heading: Str) -> Column? {
  words =
    unicode.split_where(key_of(heading), char => char is ' ' | '-' | '\u{2010}' | '\u{2011}' | '_')
  Column.from_name(words.join(""))
}

fn cell(reader: csv.Reader, column: Column) -> Text { reader.get(column.name) else "" }

// Returns the headings that are ignored, and the rows.
fn read_rows(text: Str) -> (List<Text>, List<Row>) {
  var reader = csv.named_reader(text, csv.guess_separator(text)), rows = List<Row>()
  ignored = reader.names
    .map(heading => tidy(heading))
    .filter(heading => not heading.is_empty() and column_of(heading) is none)

  // This refuses two columns that come to the same name.
  reader.rename_columns(heading => column_of(heading)?.name else unicode.name_key(tidy(heading)))
  if not (reader.names.has(Column.firstname.name) and reader.names.has(Column.lastname.name)) {
    fail Unreadable { reason: "the first row needs the headings First name and Last name" }
  }

  while reader.next() {
    if reader.row.all(typed => tidy(typed).is_empty()) { continue }
    details = Details {
      first_name: cell(reader, :firstname),
      last_name: cell(reader, :lastname),
      household: cell(reader, :household),
      meal: cell(reader, :meal),
      group: cell(reader, :group),
    }

    foes = cell(reader, :keepapart).split(';').map(name => tidy(name))
    rows.push(Row { line: reader.line, details, foes: foes.filter(name => not name.is_empty()) })
  }

  (ignored, rows)
}

// Nothing is taken away, so a list can be read again as the replies come in.
pub fn merge(before: Plan, text: Str) -> Reading {
  claim if succeeds { report.tells_all(before, result.plan, result.changes) }

  (ignored_headings, rows) = read_rows(text) catch csv.ParseError(e) {
    fail Unreadable { reason: "{e}" }
  }

  var plan = before, ids = List<GuestId>()
  for row in rows {
    // The rows change only guests, so there are no seats or feuds to report yet.
    invariant differ_only_in_guests(before, plan)
    invariant every id in ids { plan.guests.has(id) }
    invariant every id: GuestId { ids.has(id) or plan.guests.get(id) == before.guests.get(id) }

    id = enter(edit plan, row.details) catch e { fail problem(row, e.message()) }
    if ids.has(id) {
      fail problem(row, guest.NameProblem.taken(plan.guests[id].name()).message())
    }

    ids.push(id)
  }

  var changes = ids.flat_map(id => report.changes_to(before, id, plan.guests[id]))
  prove every a: GuestId {
    every b: GuestId { not changes.has(:kept_apart(a, b)) }
  }

  prove every id: GuestId {
    every field: report.Field {
      changes.has(:edited(id, field))
        == (ids.has(id) and report.changes_to(before, id, plan.guests[id]).has(:edited(id, field)))
    }
  }

  // A foe may be in a later row.
  for index, row in rows {
    invariant report.tells_all(before, plan, changes)

    for name in row.foes {
      foe = plan.find_guest(key_of(name)) else fail problem(row, "{name} isn't on the list.")
      if foe == ids[index] {
        fail problem(row, "Nobody can be kept apart from themselves.")
      }

      if plan.feud_between(ids[index], foe) is not none { continue }
      plan.set_feud(ids[index], foe, true)
      changes.push(:kept_apart(ids[index], foe))
    }
  }

  Reading { plan, ignored_headings, changes }
}

// What the couple are told. If the plan had no guests, everything is new, so none of it is listed.
pub fn Reading.report_lines(self, before: Plan) -> List<Text> {
  ignored = @ignored_headings.map(heading => "Ignored column: {heading}")
  if before.guests.is_empty() { return ignored }
  ignored + @changes.map(change => change.line(before, @plan))
}

// A guest who is already in the plan keeps their seat, and whatever the row leaves blank.
fn enter(edit plan: Plan, details: Details) -> GuestId {
  claim differ_only_in_guests(old plan, plan)
  claim if succeeds {
    plan.guests.has(result) and every other: GuestId {
      other == result or plan.guests.get(other) == (old plan).guests.get(other)
    }
  }

  person = Guest(details)
  var merged = person.details
  id = plan.find_guest(person.name_key) else plan.unused_guest_id()
  if plan.guests.get(id) is some(known) {
    if merged.first_name.is_empty() or merged.last_name.is_empty() {
      merged.first_name = known.details.first_name
      merged.last_name = known.details.last_name
    }

    if merged.household.is_empty() { merged.household = known.details.household }
    if merged.meal.is_empty() { merged.meal = known.details.meal }
    if merged.group.is_empty() { merged.group = known.details.group }
  }

  plan.put_guest(id, Guest(merged))
  id
}
