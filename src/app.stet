// The state of the interface, and what the user can do to it. Nothing here knows about the screen.
import ./grid { Direction, Square }
import ./hall { Hall }

pub data App { hall: Hall = Hall.empty(25, 15), cursor: Square = Square { x: 3, y: 3 } }

pub fn App.move_cursor(edit self, direction: Direction, count: Int) {
  @cursor = @hall.floor().nearest(@cursor.step(direction, count))
}
