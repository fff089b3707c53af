// What the screen shows, and what each key does.
import extra/term_ui as ui
import extra/tui { Key }
import ./app { App }
import ./floor
import ./grid { Direction, metres, square_cm }

const arrows: [(Key, Direction); 4] = [
  (:up, :north),
  (:right, :east),
  (:down, :south),
  (:left, :west),
]

// How many squares an arrow moves with Shift.
const long_step = 5

// This runs again after every key or timer, so it changes the state only inside a handler.
pub fn show(edit app: App) {
  hall_panel(edit app)
  if ui.is_pressed(:char('q'), help: "quit") { ui.quit() }
  ui.key_help()
}

fn hall_panel(edit app: App) {
  title = "Hall, {metres(app.hall.width * square_cm)} by {metres(app.hall.depth * square_cm)}"
  ui.panel(title, width: :fill, height: :fill, () => {
    ui.control("hall", height: :fill, _ => {
      ui.canvas((edit frame) => floor.draw(edit frame, app.hall, app.cursor))
      for (key, direction) in arrows {
        if ui.is_pressed(key) { app.move_cursor(direction, 1) }
        if ui.is_pressed(key, mods: :shift) { app.move_cursor(direction, long_step) }
      }
    })
  })
}
