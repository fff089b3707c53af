// The boxes that open over the plan.
import extra/term_ui as ui
import extra/tui { Style }
import ./app { App }
import ./guest { Details, GuestId }

pub type Dialog = guest_form(GuestForm) | find(Picker) | keep_apart(GuestId, Picker)

// `id` is none for a new guest.
pub data GuestForm { id: GuestId? = none, details: Details = Details {}, remark: Text = "" }

pub data Picker { query: Text = "", row: Size = 0 }

// Each box returns whether it stays open.
pub fn show(edit state: App) {
  var open = state.dialog else return
  stays_open = match edit open {
    :guest_form(form) => guest_form(edit state, edit form)
    :find(picker) => find(edit state, edit picker)
    :keep_apart(id, picker) => choose_foes(edit state, id, edit picker)
  }

  state.dialog = if stays_open { open } else { none }
}

// Draws a box, which Esc closes. `contents` returns true when the box has done its job.
fn boxed(title: Str, width: ui.Length = :fixed(56), contents: fn() -> Bool) -> Bool {
  var is_done = false
  ui.dialog(title, title, width: width, () => {
    is_done = contents()
    if ui.is_pressed(:escape, help: "close") { is_done = true }
    ui.key_help()
  })

  not is_done
}

// Returns true at Enter.
fn field(label: Str, edit value: Text) -> Bool {
  var is_entered = false
  ui.row(() => {
    ui.label(label, style: Style { bold: ui.has_focus(label) }, width: :fixed(16))
    is_entered = ui.text_input(label, edit value)
  })

  is_entered
}

fn remark(text: Str) { ui.text(text, style: Style { color: :yellow }) }

// After adding a guest it stays open, ready for the next of their household.
fn guest_form(edit state: App, edit form: GuestForm) -> Bool {
  boxed(if form.id is none { "Add guests" } else { "Change a guest" }, () => {
    entered = [
      field("First name", edit form.details.first_name),
      field("Last name", edit form.details.last_name),
      field("Household", edit form.details.household),
      field("Meal", edit form.details.meal),
    ]
    remark(
      if form.remark.is_empty() {
        "Tab goes to the next line, and Enter saves."
      } else {
        form.remark
      }
    )
    if not entered.has(true) { return false }

    id = form.id else state.plan.unused_guest_id()
    state.put_guest(id, form.details) catch problem {
      form.remark = problem.message()
      return false
    }

    form.remark = "Added {state.names([id])}. Who's next?"
    form.details = Details { ..form.details, first_name: "", meal: "" }
    ui.focus("First name")
    form.id is not none
  })
}

// A search field above the guests that it finds. Returns the one who is chosen with Enter.
fn pick_guest(
  state: App,
  edit picker: Picker,
  except: GuestId?,
  mark: fn(GuestId) -> Text,
) -> GuestId? {
  is_entered = field("Name", edit picker.query)
  if ui.has_changed("query", picker.query) { picker.row = 0 }
  found = state.search(picker.query).filter(id => id != except)
  picker.row = ui.list(
    "found",
    found.size,
    picker.row,
    takes_focus: false,
    height: :fixed(10),
    index => {
      person = state.plan.guests[found[index]]
      ui.row(gap: 1, () => {
        ui.label("{mark(found[index])}{person.name()}", width: :fill)
        ui.label(person.details.household, style: Style { dim: true }, width: :at_most(20))
      })
    },
  )

  if is_entered { found.get(picker.row) } else { none }
}

fn find(edit state: App, edit picker: Picker) -> Bool {
  boxed("Find a guest", () => {
    id = pick_guest(state, edit picker, none, _ => "") else return false
    state.go_to_guest(id)
    ui.focus("hall")
    true
  })
}

fn choose_foes(edit state: App, id: GuestId, edit picker: Picker) -> Bool {
  boxed("Keep {state.names([id])} apart from", () => {
    foes = state.plan.foes_of(id)
    chosen =
      pick_guest(state, edit picker, id, other => if foes.has(other) { "[x] " } else { "[ ] " })
    remark("Enter ticks or unticks a guest.")
    if chosen is some(other) { state.toggle_feud(id, other) }
    false
  })
}
