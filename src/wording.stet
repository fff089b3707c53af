// The words of the warnings and of the status line. Each is given the columns that it has to fit.
import ./app { App, Carry }
import ./fitting
import ./grid { metres, typed_metres }
import ./plan { Feud, Plan }
import ./stance

// Says how two seated guests are placed, as in "Ann Lee and Cat Moss: back to back, 0.6 m", and
// then their own distance, if any.
pub fn warning(plan: Plan, feud: Feud, columns: Int) -> Text {
  keep: Text = if feud.own_cm is some(cm) { " (keep {typed_metres(cm)} m)" } else { "" }
  pair = [feud.first, feud.second]
  line = fitting.naming("", plan, pair, ": {placing(plan, feud)}", columns - keep.size)
  fitting.cut_before(line, keep, columns)
}

fn placing(plan: Plan, feud: Feud) -> Text {
  (some(a), some(b)) = (plan.seats.get(feud.first), plan.seats.get(feud.second)) else {
    panic("a warning is about two seated guests")
  }

  cm = plan.hall.chairs[a].square.cm_squared_to(plan.hall.chairs[b].square).isqrt()
  "{stance.between(plan.hall, a, b).words}, {metres(cm)}"
}

// Says what's at the cursor, and what Enter would do there.
pub fn cursor_status(state: App, columns: Int) -> Text {
  if state.plan.hall.pieces.is_empty() { return "Press r for a round table, or l for a long one." }
  joined = state.table_here()
    else return "{state.plan.seats.size} of {state.plan.guests.size} guests are seated, and there are {state.plan.hall.chairs.size} chairs."
  title = joined.title() + if state.plan.hall.is_reserved(joined) { ", reserved" } else { "" }
  if state.chair_here() is none {
    chairs = state.plan.hall.chairs_around(joined)
    taken = state.plan.seats.count((_, chair) => joined.pieces.has(chair.piece))
    return "{title}, with {taken} of {chairs.size} chairs taken."
  }

  occupant = state.guest_here()
  who: Text = if occupant is some(id) { state.plan.names([id]) } else { "empty chair" }
  lead = "{title}, {who}."
  if state.selected() is some(id) and id != occupant {
    caution = if state.is_risky_here() { ", too near somebody" } else { "" }
    sentence = fitting.naming("Enter seats ", state.plan.value, [id], " here{caution}.", columns)
    return fitting.after_lead(lead, sentence, columns)
  }

  lead
}

// Says what putting the pieces down would do.
pub fn carry_status(state: App, carry: Carry, columns: Int) -> Text {
  preview = state.plan.hall.with_pieces(carry.pieces) catch misfit { return misfit.message }
  joined = preview.tables.with_piece(carry.pieces.keys()[0])
  chairs = preview.chairs_around(joined).size.with_noun("chair", "chairs")
  verb = if joined.pieces.size > carry.pieces.size { "Joins into" } else { "Makes" }
  lead = "{verb} one table with {chairs}."
  losers = state.unseated_by(preview)
  if losers.is_empty() { return lead }
  sentence = fitting.naming("Unseats ", state.plan.value, losers, ".", columns)
  fitting.after_lead(lead, sentence, columns)
}
