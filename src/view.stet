// What the screen shows, and what each key does.
import extra/term_ui as ui
import extra/tui { Key, Style }
import ./app { App }
import ./dialogs { GuestForm, Picker, Preview, Settings }
import ./floor
import ./grid { Direction, metres, square_cm }
import ./guest_panel
import ./wording

const arrows: [(Key, Direction); 4] = [
  (:up, :north),
  (:right, :east),
  (:down, :south),
  (:left, :west),
]

// How many squares an arrow moves with Shift.
const long_step = 5

const max_warning_lines = 3

// This runs again after every key or timer, so it changes the state only inside a handler.
pub fn show(edit state: App) {
  // A notice stays until the next key, and the focus stays in the hall while a table is carried.
  ui.intercept_keys(event => {
    state.say("")
    state.carry is not none and event is :key(:tab, _)
  })

  ui.row(height: :fill, () => {
    hall_panel(edit state)
    guest_panel.show(edit state)
  })

  warning_lines(state)
  status_line(state)
  if state.carry is none { general_keys(edit state) }
  ui.key_help()
  dialogs.show(edit state)
}

pub fn pressed(char: Char, help: Str = "") -> Bool { ui.is_pressed(:char(char), help: help) }

fn general_keys(edit state: App) {
  if pressed('a', "add guest") { state.dialog = :guest_form(GuestForm {}) }
  if pressed('/') { state.dialog = :find(Picker {}) }
  if pressed('f') { state.seat_the_rest() }
  if pressed('w') {
    state.go_to_warning()
    ui.focus("hall")
  }

  if pressed('s') { state.dialog = :settings(Settings(state.plan.value)) }
  if pressed('p', "print") { state.dialog = :print(Preview(state.plan.value)) }
  if pressed('?', "keys") { state.dialog = :help }
  if pressed('z') { state.undo() }
  if pressed('y') { state.redo() }
  if pressed('q', "quit") { ui.quit() }
}

fn hall_panel(edit state: App) {
  (width, depth) = (state.plan.hall.width, state.plan.hall.depth)
  title = "Hall, {metres(width * square_cm)} by {metres(depth * square_cm)}"
  ui.panel(title, width: :fill, height: :fill, () => {
    ui.control("hall", height: :fill, _ => {
      ui.canvas((edit frame) => floor.draw(edit frame, state))
      for (key, direction) in arrows {
        if ui.is_pressed(key) { state.move_cursor(direction, 1) }
        if ui.is_pressed(key, mods: :shift) { state.move_cursor(direction, long_step) }
      }

      if state.carry is none { hall_keys(edit state) } else { carrying_keys(edit state) }
    })
  })
}

fn hall_keys(edit state: App) {
  if ui.is_pressed(:enter, help: "seat") { state.seat_selected() }
  if pressed('h') { state.seat_household() }
  if pressed(' ') { state.go_to_empty_chair() }
  if state.guest_here() is some(id) {
    if pressed('g') { state.select(id) }
    if pressed('u') { state.unseat(id) }
  }

  if pressed('r', "round") { state.bring_in(:round(8)) }
  if pressed('l', "long") { state.bring_in(:long(3)) }
  if pressed('m', "move") { state.pick_up_table() }
  if state.table_here() is some(joined) and pressed('n') {
    state.dialog = :table_name(joined, joined.name)
  }

  if pressed('R') { state.toggle_reserved() }
  if pressed('M') { state.pick_up_piece() }
  if pressed('x') { state.delete_table() }
}

fn carrying_keys(edit state: App) {
  if ui.is_pressed(:enter, help: "put down") { state.put_down() }
  if pressed('t', "turn") { state.turn_carried() }
  if pressed('+', "larger") or pressed('=') { state.resize_carried(1) }
  if pressed('-', "smaller") { state.resize_carried(-1) }
  if pressed('x', "delete") { state.delete_table() }
  if ui.is_pressed(:escape, help: "cancel") { state.put_back() }
}

fn warning_lines(state: App) {
  feuds = state.warnings
  shown = if feuds.size > max_warning_lines { max_warning_lines - 1 } else { feuds.size }
  style = Style { color: :red, bold: true }
  ui.with_size(height: :fixed(shown), (columns, _) => {
    for feud in feuds[..shown] {
      ui.label("! {wording.warning(state.plan.value, feud, columns - "! ".size)}", style: style)
    }
  })

  if shown < feuds.size {
    ui.label("! and {feuds.size - shown} more. Press w to visit each.", style: style)
  }
}

fn status_line(state: App) {
  if not state.save_problem.is_empty() {
    ui.label("NOT SAVED: {state.save_problem}", style: Style {
      color: :red,
      bold: true,
      reverse: true,
    })
  }

  ui.with_size(height: :fixed(1), (columns, _) => {
    if not state.notice.is_empty() {
      ui.label(state.notice, style: Style { color: :yellow })
    } else if state.carry is some(carry) {
      ui.label(wording.carry_status(state, carry, columns))
    } else {
      ui.label(wording.cursor_status(state, columns))
    }
  })
}
