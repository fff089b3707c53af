// Counts the meals that the kitchen has to serve.
import ./guest { GuestId, not_chosen }
import ./plan { Plan }
import ./words { key_of }

// The counts are by `Guest.meal_key`. Those who haven't chosen are counted under an empty key.
type Counts = Map<Text, Int>

// A meal's name and its count, for each line of a printout.
pub type Lines = List<(Text, Int)>

// The lines add up to the number of guests, none is for nobody, and each guest's meal has one line
// with the number of them who chose it.
pub spec fn are_lines_for(plan: Plan, ids: [GuestId], lines: Lines) -> Bool {
  lines.sum(line => line.1) == ids.size
    and are_distinct(lines)
    and (every line in lines { line.1 > 0 })
    and (every id in ids {
      plan.guests.get(id) is some(person) and any line in lines {
        is_label(plan, person.meal_key, line.0) and line.1 == orders(plan, ids, person.meal_key)
      }
    })
}

// No two lines read the same, or the kitchen might see only one of them.
spec fn are_distinct(lines: Lines) -> Bool {
  every index, line in lines {
    every earlier in 0..index { key_of(lines[earlier].0) != key_of(line.0) }
  }
}

spec fn orders(plan: Plan, ids: [GuestId], meal_key: Text) -> Int {
  ids.count(id => plan.guests.get(id) is some(person) and person.meal_key == meal_key)
}

spec fn is_label(plan: Plan, meal_key: Str, label: Str) -> Bool {
  if meal_key.is_empty() { return label == "Not chosen" }
  any _, person in plan.guests { person.meal_key == meal_key and person.details.meal == label }
}

pub fn lines_for(plan: Plan, ids: [GuestId]) -> Lines {
  require ids.all(id => plan.guests.has(id))
  claim are_lines_for(plan, ids, result)

  labeled(plan, of_guests(plan, ids))
}

fn of_guests(plan: Plan, ids: [GuestId]) -> Counts {
  require ids.all(id => plan.guests.has(id))
  claim result.values().sum() == ids.size
  claim every meal: Text { (result.get(meal) else 0) == orders(plan, ids, meal) }
  claim every _, count in result { count > 0 }

  var counts: Counts = Map()
  for id in ids { counts.increment(plan.guests[id].meal_key) }
  counts
}

// Each meal's name and count, in alphabetical order, with those who haven't chosen last. A meal is
// spelled as it is for the first guest on the list who chose it.
fn labeled(plan: Plan, counts: Counts) -> Lines {
  claim result.sum(line => line.1) == counts.values().sum()
  claim every line in result {
    any meal, count in counts { is_label(plan, meal, line.0) and line.1 == count }
  }

  claim every meal, count in counts {
    any line in result { is_label(plan, meal, line.0) and line.1 == count }
  }

  claim are_distinct(result)

  keys = counts.keys().sorted_by(key => (key.is_empty(), key[..]))
  proof permutation_distinct(keys, counts.keys(), key => key)
  prove every index, key in keys {
    every earlier in 0..index { keys[earlier] != key }
  }

  lines = keys.map(key => (label(plan, key), counts[key]))
  prove every index, line in lines { guest.meal_key_of(line.0) == keys[index] }
  lines
}

fn label(plan: Plan, meal_key: Str) -> Text {
  claim is_label(plan, meal_key, result)
  claim guest.meal_key_of(result) == meal_key

  if meal_key.is_empty() { return not_chosen }
  for _, person in plan.guests {
    if person.meal_key == meal_key { return person.details.meal }
  }

  panic("a meal is counted because a guest chose it")
}
