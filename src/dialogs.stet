// The boxes that open over the plan.
import extra/term_ui as ui
import extra/tui { Style }
import ./app { App }
import ./grid { Metres, square_cm, typed_metres }
import ./guest { Details, GuestId }
import ./hall { Side }
import ./plan { ApartCm, Plan }
import ./printouts { Printout }
import ./tables { Table }

pub type Dialog =
  | guest_form(GuestForm)
  | find(Picker)
  | keep_apart(GuestId, Picker)
  | distances(Distances)
  | table_name(Table, Text)
  | settings(Settings)
  | print(Preview)
  | report(title: Text, lines: Frozen<List<Text>>)
  | help

// `id` is none for a new guest.
pub data GuestForm { id: GuestId? = none, details: Details = Details {}, remark: Text = "" }

pub data Picker { query: Text = "", row: Size = 0 }

// A guest's foes, in the order of the printed list. `asking` is for the one in the chosen row.
pub data Distances { id: GuestId, foes: List<GuestId>, row: Size = 0, asking: DistanceForm? = none }

pub data DistanceForm { typed: Text = "", remark: Text = "Leave it blank for the hall's distance." }

// Lengths in metres, as they're typed.
pub data Settings { width: Text, depth: Text, apart: Text, remark: Text }

// The lines of each printout, in the order of `Printout.all`.
pub data Preview { sheets: Frozen<List<List<Text>>>, tab: Size = 0 }

const help_text: Str = embed "help.txt"

const distance_refusal: Str =
  "The distance has to be from 1 to 1000 metres, with at most two decimals."

pub fn Settings.new(plan: Plan) -> Settings {
  Settings {
    width: typed_metres(plan.hall.width * square_cm),
    depth: typed_metres(plan.hall.depth * square_cm),
    apart: typed_metres(plan.apart_cm),
    remark: "Walls are rounded down to whole squares of 0.6 m.",
  }
}

pub fn Preview.new(plan: Plan) -> Preview {
  sheets = Printout.all.map(
    printout => printouts.text(plan, printout).replace("\x0c", "").lines().map(line => Text(line))
  )
  Preview { sheets: Frozen.of(sheets) }
}

// Either mark can be the decimal one, but with three digits after it, it may mean thousands.
fn read_cm(typed: Str) -> Int? {
  number = typed.trim().replace(",", ".")
  if number.cut('.').1 is some(decimals) and decimals.size > 2 { return none }
  Metres.read(number)?.units
}

fn read_side(typed: Str) -> Side? { Side.of((try read_cm(typed)) / square_cm) }

fn read_apart(typed: Str) -> ApartCm? { ApartCm.of(try read_cm(typed)) }

// Each box returns whether it stays open.
pub fn show(edit state: App) {
  var open = state.dialog else return
  stays_open = match edit open {
    :guest_form(form) => guest_form(edit state, edit form)
    :find(picker) => find(edit state, edit picker)
    :keep_apart(id, picker) => choose_foes(edit state, id, edit picker)
    :distances(box) => distances(edit state, edit box)
    :table_name(joined, name) => name_table(edit state, joined, edit name)
    :settings(typed) => settings(edit state, edit typed)
    :print(preview) => print(edit state, edit preview)
    :report(title, lines) => report(title, lines.value)
    :help => help()
  }

  state.dialog = if stays_open { open } else { none }
}

// Draws a box, which Esc closes. `contents` returns true when the box has done its job.
fn boxed(
  title: Str,
  width: ui.Length = :fixed(56),
  height: ui.Length = :fit,
  contents: fn() -> Bool,
) -> Bool {
  var is_done = false
  ui.dialog(title, title, width: width, height: height, () => {
    is_done = contents()
    if ui.is_pressed(:escape, help: "close") { is_done = true }
    ui.key_help()
  })

  not is_done
}

// Returns true at Enter.
fn field(label: Str, edit value: Text) -> Bool {
  var is_entered = false
  ui.row(() => {
    ui.label(label, style: Style { bold: ui.has_focus(label) }, width: :fixed(16))
    is_entered = ui.text_input(label, edit value)
  })

  is_entered
}

fn remark(text: Str) { ui.text(text, style: Style { color: :yellow }) }

// After adding a guest it stays open, ready for the next of their household.
fn guest_form(edit state: App, edit form: GuestForm) -> Bool {
  boxed(if form.id is none { "Add guests" } else { "Change a guest" }, () => {
    entered = [
      field("First name", edit form.details.first_name),
      field("Last name", edit form.details.last_name),
      field("Household", edit form.details.household),
      field("Meal", edit form.details.meal),
      field("Group", edit form.details.group),
    ]
    remark(
      if form.remark.is_empty() {
        "Tab goes to the next line, and Enter saves."
      } else {
        form.remark
      }
    )
    if not entered.has(true) { return false }

    id = form.id else state.plan.unused_guest_id()
    state.put_guest(id, form.details) catch problem {
      form.remark = problem.message()
      return false
    }

    form.remark = "Added {state.plan.names([id])}. Who's next?"
    form.details = Details { ..form.details, first_name: "", meal: "" }
    ui.focus("First name")
    form.id is not none
  })
}

// A search field above the guests that it finds. Returns the one who is chosen with Enter.
fn pick_guest(
  state: App,
  edit picker: Picker,
  except: GuestId?,
  mark: fn(GuestId) -> Text,
) -> GuestId? {
  is_entered = field("Name", edit picker.query)
  if ui.has_changed("query", picker.query) { picker.row = 0 }
  found = state.search(picker.query).filter(id => id != except)
  picker.row = ui.list(
    "found",
    found.size,
    picker.row,
    takes_focus: false,
    height: :fixed(10),
    index => {
      person = state.plan.guests[found[index]]
      ui.row(gap: 1, () => {
        ui.label("{mark(found[index])}{person.name()}", width: :fill)
        ui.label(person.details.household, style: Style { dim: true }, width: :at_most(20))
      })
    },
  )

  if is_entered { found.get(picker.row) } else { none }
}

fn find(edit state: App, edit picker: Picker) -> Bool {
  boxed("Find a guest", () => {
    id = pick_guest(state, edit picker, none, _ => "") else return false
    state.go_to_guest(id)
    ui.focus("hall")
    true
  })
}

fn choose_foes(edit state: App, id: GuestId, edit picker: Picker) -> Bool {
  boxed("Keep {state.plan.names([id])} apart from", () => {
    foes = state.plan.foes_of(id)
    chosen =
      pick_guest(state, edit picker, id, other => if foes.has(other) { "[x] " } else { "[ ] " })
    remark("Enter ticks or unticks a guest.")
    if chosen is some(other) { state.toggle_feud(id, other) }
    false
  })
}

fn distances(edit state: App, edit box: Distances) -> Bool {
  if edit box.asking is some(form) {
    if not ask_distance(edit state, box.id, box.foes[box.row], edit form) { box.asking = none }
    return true
  }

  boxed("Distances from {state.plan.names([box.id])}", () => {
    box.row = ui.list("foes", box.foes.size, box.row, height: :at_most(10), index => {
      foe = box.foes[index]
      ui.row(gap: 1, () => {
        ui.label(state.plan.names([foe]), width: :fill)
        ui.label(distance_between(state.plan.value, box.id, foe))
      })
    })

    if ui.is_pressed(:enter, help: "change") { box.asking = DistanceForm {} }
    false
  })
}

fn distance_between(plan: Plan, a: GuestId, b: GuestId) -> Text {
  feud = plan.feud_between(a, b) else panic("the two are kept apart")
  whose = if feud.own_cm is none { " (hall's)" } else { "" }
  "{typed_metres(plan.apart_cm_for(feud))} m{whose}"
}

fn ask_distance(edit state: App, a: GuestId, b: GuestId, edit form: DistanceForm) -> Bool {
  boxed("{state.plan.names([a, b])}, in metres", () => {
    is_entered = field("Keep apart by", edit form.typed)
    remark(form.remark)
    if not is_entered { return false }

    own_cm = read_apart(form.typed)
    if own_cm is none and not form.typed.is_blank() {
      form.remark = distance_refusal
      return false
    }

    state.set_own_cm(a, b, own_cm)
    true
  })
}

fn name_table(edit state: App, joined: Table, edit name: Text) -> Bool {
  boxed("Table {joined.number}", () => {
    is_entered = field("Name", edit name)
    if is_entered { state.name_table(joined, name) }
    is_entered
  })
}

fn settings(edit state: App, edit typed: Settings) -> Bool {
  boxed("Settings, in metres", () => {
    entered = [
      field("Hall width", edit typed.width),
      field("Hall depth", edit typed.depth),
      field("Keep apart by", edit typed.apart),
    ]
    remark(typed.remark)
    if not entered.has(true) { return false }

    typed.remark = apply_settings(edit state, typed) else return true
    false
  })
}

// Returns why they're refused, if they are.
fn apply_settings(edit state: App, typed: Settings) -> Text? {
  (some(width), some(depth)) = (read_side(typed.width), read_side(typed.depth))
    else return "A wall has to be from 0.6 to 600 metres, with at most two decimals."

  apart_cm = read_apart(typed.apart) else return distance_refusal
  state.change_settings(width, depth, apart_cm) catch misfit { return misfit.message }
  none
}

fn print(edit state: App, edit preview: Preview) -> Bool {
  boxed("Print", width: :fixed(64), height: :percent(90), () => {
    ui.tabs(
      "printout",
      Printout.all.map(printout => printout.title),
      edit preview.tab,
      takes_focus: false,
    )
    lines = preview.sheets.value[preview.tab]
    ui.scroll_list("sheet {preview.tab}", lines.size, index => ui.label(lines[index]))
    if not state.warnings.is_empty() {
      remark("Some guests who are best kept apart are still too near.")
    }

    is_asked = ui.is_pressed(:enter, help: "write all three to files")
    if is_asked { state.wants_printouts = true }
    is_asked
  })
}

// A long line wraps, since its end has the new value or the reason.
fn report(title: Str, lines: [Text]) -> Bool {
  boxed(title, width: :fixed(72), height: :percent(80), () => {
    ui.scroll_list("lines", lines.size, index => ui.text(lines[index]))
    ui.is_pressed(:enter, help: "close")
  })
}

fn help() -> Bool {
  boxed("Keys", width: :fixed(78), () => {
    for line in help_text.lines() {
      ui.label(line, style: Style { bold: not line.starts_with(" ") })
    }

    false
  })
}
