import ./samples { ann, bob, cat, hall_of, long, plan_in, seat_at }

const heading = "First name,Last name,Household,Meal,Keep apart\n"

fn merged(plan: Plan, text: Str) -> Plan { merge(plan, text).plan }

test "a list has households, meals and feuds" {
  plan = merged(
    Plan(hall_of([])),
    heading + "Ann,Lee,Lees,Fish,cat moss; Bob Lee\nBob,Lee,Lees,,\n,,,,\nCat,Moss,,Beef,Ann Lee\n",
  )
  expect plan.guests.size == 3 and plan.foes_of(ann) == [cat, bob]
  expect plan.guests[ann].details
    == Details { first_name: "Ann", last_name: "Lee", household: "Lees", meal: "Fish" }
}

test "a spreadsheet's own habits are put up with" {
  plan = merged(
    Plan(hall_of([])),
    "\u{feff}LAST NAME ;Phone;first name\r\nØdegaard;555;\"Ann\nMarie\"\r\n\r\n",
  )
  expect plan.guests.map((_, person) => person.name()) == ["Ann Marie Ødegaard"]
}

test "reading a list again keeps the seats, and fills in the replies" {
  var before = plan_in(hall_of([long(1, 1)]))
  seat_at(edit before, ann, 1, 0)
  list = heading + "Ann,Lee,,Veg,\nBob,Lee,,,\nEve,Poe,,,Dan Abara\n"
  after = merged(before, list)
  expect after.seats == before.seats and after.guests.size == 5
  expect after.guests[ann].details == Details { ..before.guests[ann].details, meal: "Veg" }
  expect after.guests[bob] == before.guests[bob]
  expect merged(after, list) == after
}

test "a list that names a pair again leaves their own distance" {
  var before = plan_in(hall_of([]))
  before.set_feud(ann, cat, true)
  before.set_own_cm(ann, cat, 600)
  reading = merge(before, heading + "Cat,Moss,,,Ann Lee\n")
  expect reading.plan == before and reading.changes.is_empty()
}

test "a mistake is reported with its line" {
  (text, reason) = each(
    ("Name\nAnn Lee\n", "the first row needs"),
    ("", "the first row needs"),
    (heading + "Ann,Lee,,,\nann,lee,,,\n", "line 3: ann lee is already on the list."),
    (heading + ",,Lees,,\n", "line 2: A guest needs a name."),
    (heading + "Ann,Lee,,,Zed\n", "line 2: Zed isn't on the list."),
    (heading + "Ann,Lee,,,Ann Lee\n", "line 2: Nobody can"),
    (heading + "\"Ann,Lee,,,\n", "line"),
  )
  empty = Plan(hall_of([]))
  _ = merge(empty, text) catch e {
    expect e.reason.contains(reason)
    return
  }

  panic("it was accepted")
}

test "a row with the whole name in one cell doesn't wipe the guest's last name" {
  plan = merged(plan_in(hall_of([])), heading + "Ann Lee,,,Veg,\n")
  expect plan.guests[ann].listed_name() == "Lee, Ann" and plan.guests[ann].details.meal == "Veg"
}

// A name of three words can be split between the two cells in four ways.
fn cells_of_mary(household: Str, meal: Str) -> List<Text> {
  name: List<Text> = ["Mary", "Ann", "Lee"]
  split = each(0..4)
  [name[..split].join(" "), name[split..].join(" "), each("", household), each("", meal)]
}

test "whichever cells are blank, reading a list again takes nothing away" {
  (earlier, later) = (cells_of_mary("Lees", "Fish"), cells_of_mary("Poes", "Veg"))
  before = merged(Plan(hall_of([])), heading + earlier.join(",") + ",\n")
  after = merged(before, heading + later.join(",") + ",\n")
  [person] = after.guests.values() else panic("she was listed twice")
  expect person.name() == "Mary Ann Lee"

  kept = person.details
  for column, cell in [kept.first_name, kept.last_name, kept.household, kept.meal] {
    if later[column].is_empty() { expect cell == earlier[column] }
    if not later.has("") { expect cell == later[column] }
  }
}

// Text that's pasted from a phone or a web page often has these marks in it.
test "an invisible mark doesn't make a second guest or a second meal" {
  plan = merged(plan_in(hall_of([])), heading + "\u{202a}Ann,Lee\u{200b},,Beef\u{200e},\n")
  expect plan.guests.size == 4 and plan.guests[ann].meal_key == plan.guests[bob].meal_key
}

const invisible: Str =
  "\u{ad}\u{200b}\u{200c}\u{200d}\u{200e}\u{200f}\u{202a}\u{202e}\u{2060}\u{2067}\u{fe0f}\u{feff}"

test "a list that looks the same means the same, wherever an invisible mark is" {
  list = heading + "Ann,Lee,Lee,Beef,Cat Moss\nBob,Lee,,,\n,,,,\n"
  for mark in invisible.chars {
    for at in 0..list.size {
      plan = merged(plan_in(hall_of([])), "{list[..at]}{mark}{list[at..]}")
      expect plan.guests.size == 4 and plan.foes_of(ann) == [cat]
      expect plan.guests[ann].shares_household(plan.guests[bob])
      expect plan.guests[ann].meal_key == plan.guests[bob].meal_key
      expect not plan.guests[ann].name().char_list().any(char => char.is_unsafe_to_print())
    }
  }
}

fn reported(plan: Plan, text: Str) -> List<Text> { merge(plan, text).report_lines(plan) }

test "a respelled name and a new household are reported like a meal" {
  expect reported(plan_in(hall_of([])), heading + "Dan,ABARA,Abaras,Veg,\nBob,Lee,Poe,,\n") == [
    "Dan ABARA: name Dan Abara -> Dan ABARA",
    "Dan ABARA: household (none) -> Abaras",
    "Dan ABARA: meal (none) -> Veg",
    "Bob Lee: household Lee -> Poe",
  ]
}

test "a group is matched like a household" {
  plan = merged(
    Plan(hall_of([])),
    "First name,Last name,GROUP\nAnn,Lee, St  Mary's\nBob,Lee,st mary’s\u{200b}\nCat,Moss,St Marys\n",
  )
  expect plan.guests[ann].details.group == "St Mary's"
  expect plan.guests[ann].group_key == plan.guests[bob].group_key
  expect plan.guests[ann].group_key != plan.guests[cat].group_key
}

test "a name that's only split another way is reported as the printed list has it" {
  plan = merged(Plan(hall_of([])), heading + "Mary Ann,Lee,,,\n")
  expect reported(plan, heading + "Mary,Ann Lee,,,\n")
    == ["Mary Ann Lee: name Lee, Mary Ann -> Ann Lee, Mary"]
}

test "a plan that had no guests gets no line for each" {
  expect reported(Plan(hall_of([long(1, 1)])), heading + "Ann,Lee,,,Bob Lee\nBob,Lee,,,\n") == []
}

// A heading for a test to generate: some words, with a mark before, between and after them.
data DrawnHeading { words: Wording, marks: [Mark; 3], is_upper: Bool }
type Wording = Int where 0 <= it <= 7
type Mark = Int where 0 <= it <= 5

// The first three are the optional columns. The rest are near misses, or have no words at all.
const wordings: [(Str, Str); 8] = [
  ("house", "hold"),
  ("me", "al"),
  ("keep", "apart"),
  ("meal", "choice"),
  ("meal", "s"),
  ("keep.", "apart"),
  ("name", ""),
  ("", ""),
]

fn DrawnHeading.text(self) -> Text {
  marks = @marks.map(mark => ["", " ", "-", "_", " - ", "\u{2011}"][mark])
  (first, second) = wordings[@words]
  written = "{marks[0]}{first}{marks[1]}{second}{marks[2]}"
  if @is_upper { written.upper_ascii() } else { written }
}

test "every column is read, reported or has no heading" (drawn: [DrawnHeading; 4]) {
  headings = drawn.map(column => tidy(column.text()))
  list = "first-name,LastName,{headings.join(",")}\nDan,Abara{",Bob Lee".repeat(4)}\n"

  var expected = List<Text>(), is_doubled = false
  for index, column in drawn {
    written = headings[index]
    if written.is_empty() { continue }
    if column.words > 2 { expected.push("Ignored column: {written}") }
    is_doubled = is_doubled
      or headings[..index].any(earlier => earlier.equals_no_case_ascii(written))
      or (column.words <= 2 and drawn[..index].any(earlier => earlier.words == column.words))
  }

  for words, line in [
    "Dan Abara: household (none) -> Bob Lee",
    "Dan Abara: meal (none) -> Bob Lee",
    "Keep apart: Dan Abara and Bob Lee",
  ] {
    if drawn.any(column => column.words == words) { expected.push(line) }
  }

  plan = plan_in(hall_of([]))
  if is_doubled {
    expect merge(plan, list) fails Unreadable { .. }
  } else {
    expect reported(plan, list) == expected
  }
}
