// The sheets to print, as plain text.
import unicode
import ./counting
import ./guest { GuestId }
import ./hall { ChairId }
import ./meals
import ./plan { Plan }
import ./tables { Table }

pub table Printout | title: Str    | file_name: Str {
  cards            | "Table cards" | "table-cards.txt"
  guests           | "Guest list"  | "guest-list.txt"
  meals            | "Meal counts" | "meal-counts.txt"
}

// A sheet is this wide, unless a long name needs more.
const columns = 56
const lines_per_page = 60

pub fn text(plan: Plan, printout: Printout) -> Text {
  match printout {
    :cards => table_cards(plan)
    :guests => guest_list(plan)
    :meals => meal_counts(plan)
  }
}

// The guests at each table, in the order that they sit around it.
fn guests_by_table(plan: Plan) -> List<List<GuestId>> {
  claim result.size == plan.hall.tables.all.size
  claim every index, joined in plan.hall.tables.all { are_guests_at(plan, joined, result[index]) }

  // Every seated guest is there once, and nobody else is there at all.
  claim every id: GuestId {
    result.sum(seated => seated.count_of(id)) == if plan.seats.has(id) { 1 } else { 0 }
  }

  claim result.sum(seated => seated.size) == plan.seats.size

  occupants = plan.occupants()
  by_table = plan.hall.tables.all.map(joined => guests_at(plan, occupants, joined))
  prove every id: GuestId {
    by_table.sum(seated => seated.count_of(id)) == if plan.seats.has(id) { 1 } else { 0 }
  }

  proof counting.sizes_add_up(by_table, plan.seats.keys())
  by_table
}

fn guests_at(plan: Plan, occupants: Map<ChairId, GuestId>, joined: Table) -> List<GuestId> {
  proved require plan.has_occupants(occupants)
  claim are_guests_at(plan, joined, result)

  chairs = plan.hall.chairs_around(joined)
  var seated = List<GuestId>()
  for index, chair in chairs {
    invariant every id: GuestId {
      seated.count_of(id)
        == if plan.seats.get(id) is some(taken) { chairs[..index].count_of(taken) } else { 0 }
    }

    if occupants.get(chair) is some(id) { seated.push(id) }
  }

  seated
}

spec fn are_guests_at(plan: Plan, joined: Table, ids: [GuestId]) -> Bool {
  every id: GuestId {
    ids.count_of(id) == if plan.sits_at(id, joined) { 1 } else { 0 }
  }
}

// Two texts at either end of a line, with dots between them.
fn with_leader(left: Str, right: Str, width: Int) -> Text {
  gap = width - unicode.display_width(left) - unicode.display_width(right)
  "{left} {".".repeat(max(gap - 2, 2))} {right}"
}

// A form feed goes before a card that would otherwise be cut by the end of a page.
fn table_cards(plan: Plan) -> Text {
  var sheets = "", lines_used = 0
  for index, seated in guests_by_table(plan) {
    lines = card(plan, plan.hall.tables.all[index], seated)
    if lines_used > 0 and lines_used + lines.size > lines_per_page {
      sheets.add("\x0c")
      lines_used = 0
    }

    sheets.add(lines.join("\n") + "\n\n")
    lines_used += lines.size + 1
  }

  sheets
}

fn card(plan: Plan, joined: Table, seated: [GuestId]) -> List<Text> {
  var lines: List<Text> = ["", "T A B L E   {joined.number}"]
  if not joined.name.is_empty() { lines.push(joined.name) }
  lines.push("~")
  for id in seated {
    person = plan.guests[id]
    meal = person.details.meal
    lines.push(if meal.is_empty() { person.name() } else { "{person.name()} ({meal})" })
  }

  lines.push("")
  var width = columns - 2
  for line in lines { width = max(width, unicode.display_width(line) + 4) }
  var boxed: List<Text> = ["╭{"─".repeat(width)}╮"]
  for line in lines { boxed.push("│{unicode.center(line, width)}│") }
  boxed.push("╰{"─".repeat(width)}╯")
  boxed
}

fn guest_list(plan: Plan) -> Text {
  var sheet = "GUEST LIST\n\n"
  for id in plan.alphabetical() {
    place = if plan.table_of(id) is some(joined) { joined.title() } else { "Not seated" }
    sheet.add(with_leader(plan.guests[id].listed_name(), place, columns) + "\n")
  }

  sheet
}

data MealSheet { in_all: meals.Lines, by_table: List<meals.Lines> }

fn meal_sheet(plan: Plan) -> MealSheet {
  claim meals.are_lines_for(plan, plan.seats.keys(), result.in_all)
  claim result.by_table.size == plan.hall.tables.all.size
  claim every index, seated in guests_by_table(plan) {
    meals.are_lines_for(plan, seated, result.by_table[index])
  }

  // The tables' counts add up to the number seated too.
  claim result.by_table.sum(lines => lines.sum(line => line.1)) == plan.seats.size

  MealSheet {
    in_all: meals.lines_for(plan, plan.seats.keys()),
    by_table: guests_by_table(plan).map(seated => meals.lines_for(plan, seated)),
  }
}

fn meal_counts(plan: Plan) -> Text {
  counts = meal_sheet(plan)
  var sheet = "MEAL COUNTS\n\n"
  for (meal, count) in counts.in_all { sheet.add(with_leader(meal, "{count}", columns) + "\n") }

  sheet.add(with_leader("Total seated", "{plan.seats.size}", columns) + "\n")
  unseated = plan.unseated().size
  if unseated > 0 {
    sheet.add("\nThis leaves out {unseated.with_noun("unseated guest", "unseated guests")}.\n")
  }

  for index, lines in counts.by_table {
    if lines.is_empty() { continue }
    sheet.add("\n{plan.hall.tables.all[index].title()}\n")
    for (meal, count) in lines {
      sheet.add(with_leader("  {meal}", "{count}", columns) + "\n")
    }
  }

  sheet
}
