// Draws the hall from above. A square is two columns by one row, which looks square on a terminal.
import extra/tui { Frame, Style }
import ./grid { Square }
import ./hall { Hall }

const floor_style = Style { dim: true }
const cursor_style = Style { color: :yellow, bold: true, reverse: true }

// `origin` is the square at the frame's top left corner.
type Sheet { frame: Frame, origin: Square }

fn Sheet.put(edit self, square: Square, text: Str, style: Style) {
  @frame.put((square.x - @origin.x) * 2, square.y - @origin.y, text, style)
}

// The first square to show along one wall. A hall that's too large scrolls to keep the cursor
// near the middle.
fn first_shown(cursor: Int, hall_squares: Int, screen_squares: Int) -> Int {
  max(0, min(cursor - screen_squares / 2, hall_squares - screen_squares))
}

pub fn draw(edit frame: Frame, hall: Hall, cursor: Square) {
  origin = Square {
    x: first_shown(cursor.x, hall.width, frame.columns / 2),
    y: first_shown(cursor.y, hall.depth, frame.rows),
  }

  var sheet = Sheet { frame: Frame.new((frame.columns, frame.rows)), origin }
  for y in origin.y..min(hall.depth, origin.y + frame.rows) {
    sheet.put(Square { x: 0, y }, "· ".repeat(hall.width), floor_style)
  }

  sheet.put(cursor, "[]", cursor_style)
  frame = sheet.frame
}
