// Shortens a line that's too wide for the screen, so that what matters most is left whole.
import unicode
import ./guest { GuestId }
import ./plan { Plan }

// The guests' names between those two texts. Only the names give way.
pub fn naming(opening: Str, plan: Plan, ids: [GuestId], ending: Str, columns: Int) -> Text {
  name_columns = columns - unicode.display_width(opening) - unicode.display_width(ending)
  "{opening}{names_within(plan, ids, name_columns)}{ending}"
}

fn names_within(plan: Plan, ids: [GuestId], columns: Int) -> Text {
  match ids {
    [id] => unicode.truncate(plan.names([id]), columns)
    [first, second] => {
      (a, b) = shortened(plan.names([first]), plan.names([second]), columns - " and ".size)
      "{a} and {b}"
    }
    else => plan.names(ids)
  }
}

// Fits two names in that many columns. The longer gives way first, and then both do.
fn shortened(a: Str, b: Str, columns: Int) -> (Text, Text) {
  is_a_shorter = unicode.display_width(a) <= unicode.display_width(b)
  shorter = unicode.truncate(if is_a_shorter { a } else { b }, columns.ceil_div(2))
  longer =
    unicode.truncate(if is_a_shorter { b } else { a }, columns - unicode.display_width(shorter))
  if is_a_shorter { (shorter, longer) } else { (longer, shorter) }
}

// Two sentences, of which the first gives way. It's left out if not a letter of it would show.
pub fn after_lead(lead: Str, sentence: Str, columns: Int) -> Text {
  start = unicode.truncate(lead, columns - unicode.display_width(sentence) - " ".size)
  if start is "" | "…" { sentence } else { "{start} {sentence}" }
}

// A line and its ending. If they're too wide, the line is cut and the ending stays.
pub fn cut_before(line: Str, ending: Str, columns: Int) -> Text {
  unicode.truncate(line, columns - unicode.display_width(ending)) + ending
}
