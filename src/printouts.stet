// The sheets to print, as plain text.
import unicode
import ./guest { GuestId }
import ./meals
import ./plan { Plan }
import ./tables { Table }

pub table Printout | title: Str    | file_name: Str {
  cards            | "Table cards" | "table-cards.txt"
  guests           | "Guest list"  | "guest-list.txt"
  meals            | "Meal counts" | "meal-counts.txt"
}

// A sheet is this wide, unless a long name needs more.
const columns = 56
const lines_per_page = 60

pub fn text(party: Plan, printout: Printout) -> Text {
  match printout {
    :cards => table_cards(party)
    :guests => guest_list(party)
    :meals => meal_counts(party)
  }
}

// The guests at each table, in the order that they sit around it.
fn guests_by_table(party: Plan) -> List<List<GuestId>> {
  occupants = Map.of_pairs(party.seats.map((id, chair) => (chair, id)))
  party.hall.tables.all.map(
    joined => party.hall.chairs_around(joined).filter_map(chair => occupants.get(chair))
  )
}

// Two texts at either end of a line, with dots between them.
fn with_leader(left: Str, right: Str, width: Int) -> Text {
  gap = width - unicode.display_width(left) - unicode.display_width(right)
  "{left} {".".repeat(max(gap - 2, 2))} {right}"
}

// A form feed goes before a card that would otherwise be cut by the end of a page.
fn table_cards(party: Plan) -> Text {
  var sheets = "", lines_used = 0
  for index, seated in guests_by_table(party) {
    lines = card(party, party.hall.tables.all[index], seated)
    if lines_used > 0 and lines_used + lines.size > lines_per_page {
      sheets.add("\x0c")
      lines_used = 0
    }

    sheets.add(lines.join("\n") + "\n\n")
    lines_used += lines.size + 1
  }

  sheets
}

fn card(party: Plan, joined: Table, seated: [GuestId]) -> List<Text> {
  var lines: List<Text> = ["", "T A B L E   {joined.number}"]
  if not joined.name.is_empty() { lines.push(joined.name) }
  lines.push("~")
  for id in seated {
    person = party.guests[id]
    meal = person.details.meal
    lines.push(if meal.is_empty() { person.name() } else { "{person.name()} ({meal})" })
  }

  lines.push("")
  var width = columns - 2
  for line in lines { width = max(width, unicode.display_width(line) + 4) }
  var boxed: List<Text> = ["╭{"─".repeat(width)}╮"]
  for line in lines { boxed.push("│{unicode.center(line, width)}│") }
  boxed.push("╰{"─".repeat(width)}╯")
  boxed
}

fn guest_list(party: Plan) -> Text {
  var sheet = "GUEST LIST\n\n"
  for id in party.guests.keys().sorted_by(id => party.guests[id].alphabetical_key) {
    place = if party.table_of(id) is some(joined) { joined.title() } else { "Not seated" }
    sheet.add(with_leader(party.guests[id].listed_name(), place, columns) + "\n")
  }

  sheet
}

fn meal_counts(party: Plan) -> Text {
  var sheet = "MEAL COUNTS\n\n"
  for (meal, count) in meals.labeled(party, meals.of_seated(party)) {
    sheet.add(with_leader(meal, "{count}", columns) + "\n")
  }

  sheet.add(with_leader("Total seated", "{party.seats.size}", columns) + "\n")
  unseated = party.unseated().size
  if unseated > 0 {
    sheet.add("\nThis leaves out {unseated.with_noun("unseated guest", "unseated guests")}.\n")
  }

  for index, seated in guests_by_table(party) {
    if seated.is_empty() { continue }
    sheet.add("\n{party.hall.tables.all[index].title()}\n")
    for (meal, count) in meals.labeled(party, meals.of_guests(party, seated)) {
      sheet.add(with_leader("  {meal}", "{count}", columns) + "\n")
    }
  }

  sheet
}
