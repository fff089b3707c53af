// Slow models of what the screen and the printouts have to show, for any test to check against.
import ../app { App }
import ../grid { Square }
import ../guest { Details, GuestId }
import ../piece { Place }
import ../plan { ApartCm, Plan }
import ../plan_file
import ../printouts
import ../wording
import ./user { User }

// How far apart the two have to be, or none if they aren't kept apart.
fn distance_by_hand(plan: Plan, a: GuestId, b: GuestId) -> Int? {
  found = plan.feuds.filter(feud => [feud.first, feud.second].sorted() == [a, b].sorted())
  expect found.size <= 1
  if (try found.first()).own_cm is some(cm) { cm } else { plan.apart_cm }
}

fn is_risky_by_hand(state: App, square: Square) -> Bool {
  id = state.selected() else return false
  state.plan.seats.any((other, chair) => {
    theirs = state.plan.hall.chairs[chair].square
    cm = F64((square.x - theirs.x).pow(2) + (square.y - theirs.y).pow(2)).sqrt() * 60.0
    distance_by_hand(state.plan.value, id, other) is some(far_enough) and cm < F64(far_enough)
  })
}

// What the printouts and the warnings have to say, worked out slowly from the chairs.
pub fn expect_consistent(state: App) {
  plan = state.plan.value
  var sitting = List<(GuestId, Square)>()
  for chair, place in plan.hall.chairs {
    here = plan.seats.keys().filter(id => plan.seats[id] == chair)
    expect here.size <= 1
    for id in here { sitting.push((id, place.square)) }
  }

  expect (sitting.map(((id, _)) => id) + plan.unseated()).sorted() == plan.guests.keys().sorted()
  expect state.listed.sorted() == plan.guests.keys().sorted()

  var near = Set<(GuestId, GuestId)>()
  for (a, from) in sitting {
    for (b, to) in sitting {
      cm = F64((from.x - to.x).pow(2) + (from.y - to.y).pow(2)).sqrt() * 60.0
      if a < b and distance_by_hand(plan, a, b) is some(far_enough) and cm < F64(far_enough) {
        _ = near.add((a, b))
      }
    }
  }

  expect Set.of(state.warnings.map(feud => (feud.first, feud.second))) == near

  expect names_on_cards(plan).sorted() == sitting.map(((id, _)) => plan.guests[id].name()).sorted()

  totals = printouts.text(plan, :meals).cut_text("Total seated").0.lines()[2..]
  expect totals.sum(line => line.words().last()?.to_int() else panic("no count")) == sitting.size
}

// On each card the guests are below the ~, with their meals in brackets.
fn names_on_cards(plan: Plan) -> List<Text> {
  printouts.text(plan, :cards)
    .split_text("~")
    .list()[1..]
    .flat_map(card => card.cut_text("╰").0.replace("│", "").lines().map(line => Text(line)))
    .map(line => Text(line.cut('(').0.trim()))
    .filter(name => not name.is_empty())
}

// The guest list as it's drawn: each heading, and under it the names with their table numbers.
pub fn expect_list_shown(user: User) {
  plan = user.app.plan.value
  if plan.guests.is_empty() { return }

  var expected = List<Text>()
  for (heading, is_seated) in [("Unseated", false), ("Seated", true)] {
    ids = user.app.listed.filter(id => plan.seats.has(id) == is_seated)
    if not ids.is_empty() { expected.push("{heading} ({ids.size})") }
    for id in ids {
      name = plan.guests[id].name()
      expected.push(if plan.table_of(id) is some(joined) { "{name} {joined.number}" } else { name })
    }
  }

  rows = user.screen.lines()[1..=expected.size]
  expect rows.map(row => (row.cut_text("││").1 else "").replace("│", "").words().list().join(" "))
    == expected
}

// The warnings as they're drawn, for as many as there's room.
pub fn expect_warnings_shown(user: User) {
  all = user.app.warnings.map(feud => "! {wording.warning(user.app.plan.value, feud, 78)}")
  expect user.warnings()
    == if all.size <= 3 {
      all
    } else {
      all[..2] + ["! and {all.size - 2} more. Press w to visit each."]
    }
}

// The chairs as they're drawn. While a table is carried, they're those that Enter would leave.
pub fn expect_chairs_shown(user: User) {
  var settled = user.app
  settled.put_down()
  if settled.carry is not none { return }

  plan = settled.plan.value
  for chair, place in plan.hall.chairs {
    mark = user.mark_at(place.square.x, place.square.y)
    if plan.occupant(chair) is some(id) {
      expect mark == plan.guests[id].initials()
    } else {
      is_marked = user.app.carry is none and is_risky_by_hand(user.app, place.square)
      expect mark == if is_marked { "><" } else { "()" }
    }
  }

  floor = user.screen.lines()[1..=plan.hall.depth].join("")
  expect floor.count("()") + floor.count("><") == plan.hall.chairs.size - plan.seats.size
}

// Ids aren't saved, so this compares everything else.
pub fn expect_reopens(plan: Plan) {
  reopened = plan_file.decode(plan_file.encode(plan))
  expect reopened.hall.floor() == plan.hall.floor() and reopened.apart_cm == plan.apart_cm
  expect reopened.hall.pieces.values() == plan.hall.pieces.values()
  expect guests_of(reopened) == guests_of(plan)
}

fn guests_of(plan: Plan) -> List<(Details, Place?, List<(Text, ApartCm?)>)> {
  plan.guests.map(
    (id, person) => (
      person.details,
      plan.place_of(id),
      plan.foes_of(id).map(foe => (plan.guests[foe].name(), plan.feud_between(id, foe)?.own_cm)),
    )
  )
}
