// The list of guests beside the hall.
import extra/term_ui as ui
import extra/tui { Style }
import ./app { App }
import ./dialogs { GuestForm, Picker }
import ./guest { GuestId }
import ./view { pressed }

const heading_style = Style { bold: true, color: :magenta }

pub fn show(edit state: App) {
  ui.panel("Guests", width: :percent(35), height: :fill, () => {
    if state.listed.is_empty() { ui.text("Nobody yet. Press a to add a guest.") }
    row = ui.list("guests", state.listed.size, state.selected_row, index => guest_row(state, index))
    state.select_row(row)
    if state.selected() is some(id) {
      details(state, id)
      if state.carry is none { keys(edit state, id) }
    }
  })
}

fn guest_row(state: App, index: Size) {
  id = state.listed[index]
  match state.heading_above(index) {
    some(:unseated(count)) => ui.label("Unseated ({count})", style: heading_style)
    some(:seated(count)) => ui.label("Seated ({count})", style: heading_style)
    none => {}
  }

  ui.row(gap: 1, () => {
    ui.label(" {state.plan.guests[id].name()}", width: :fill)
    if state.plan.table_of(id) is some(joined) { ui.label("{joined.number}") }
  })
}

fn details(state: App, id: GuestId) {
  about = state.plan.guests[id].details
  ui.separator()
  ui.label("Household: {about.household}")
  ui.label("Meal: {about.meal}")
  ui.label("Group: {about.group}")
  ui.label("Apart from: {state.plan.names(state.plan.foes_of(id))}")
}

fn keys(edit state: App, id: GuestId) {
  if ui.is_pressed(:enter, help: "seat") {
    state.go_to_guest(id)
    ui.focus("hall")
  }

  if pressed('k', "keep apart") { state.dialog = :keep_apart(id, Picker {}) }
  if pressed('d') { state.open_distances(id) }
  if pressed('u') { state.unseat(id) }
  if pressed('e', "edit") {
    state.dialog = :guest_form(GuestForm { id, details: state.plan.guests[id].details })
  }

  if pressed('x', "remove") { state.remove_selected() }
}
