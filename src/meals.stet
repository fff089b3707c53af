// Counts the meals that the kitchen has to serve.
import ./guest { GuestId }
import ./plan { Plan }

// The counts are by `Guest.meal_key`. Those who haven't chosen are counted under an empty key.
pub type Counts = Map<Text, Int>

pub fn of_seated(party: Plan) -> Counts {
  claim result.values().sum() == party.seats.size
  claim every meal: Text {
    (result.get(meal) else 0) == party.seats.keys().count(id => party.guests[id].meal_key == meal)
  }

  of_guests(party, party.seats.keys())
}

pub fn of_guests(party: Plan, ids: [GuestId]) -> Counts {
  require ids.all(id => party.guests.has(id))
  claim result.values().sum() == ids.size
  claim every meal: Text {
    (result.get(meal) else 0) == ids.count(id => party.guests[id].meal_key == meal)
  }

  var counts: Counts = Map()
  for id in ids { counts.increment(party.guests[id].meal_key) }
  counts
}

// Each meal's name and count, in alphabetical order, with those who haven't chosen last. A meal is
// spelled as it is for the first guest on the list who chose it.
pub fn labeled(party: Plan, counts: Counts) -> List<(Text, Int)> {
  keys = counts.keys().sorted_by(key => (key.is_empty(), key[..]))
  keys.map(key => (label(party, key), counts[key]))
}

fn label(party: Plan, meal_key: Str) -> Text {
  if meal_key.is_empty() { return "Not chosen" }
  for _, person in party.guests {
    if person.meal_key == meal_key { return person.details.meal }
  }

  panic("a meal is counted because a guest chose it")
}
