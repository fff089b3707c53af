// Draws the hall from above. A square is two columns by one row, which looks square on a terminal.
import unicode
import extra/tui { Color, Frame, Style }
import ./app { App }
import ./grid { Square }
import ./hall { Hall }
import ./keep_apart
import ./piece { Piece, PieceId }

const floor_style = Style { dim: true }
const guest_style = Style { color: :green, bold: true }
const selected_style = Style { color: :magenta, bold: true, underline: true }
const warned_style = Style { color: :red, bold: true, reverse: true }
const risky_style = Style { color: :yellow }
const cursor_style = Style { color: :cyan, bold: true, reverse: true }

// `origin` is the square at the frame's top left corner.
type Sheet { frame: Frame, origin: Square }

fn Sheet.put(edit self, square: Square, text: Str, style: Style) {
  @frame.put((square.x - @origin.x) * 2, square.y - @origin.y, text, style)
}

// The first square to show along one wall. A hall that's too large scrolls to keep the cursor near
// the middle.
fn first_shown(cursor: Int, hall_squares: Int, screen_squares: Int) -> Int {
  max(0, min(cursor - screen_squares / 2, hall_squares - screen_squares))
}

pub fn draw(edit frame: Frame, state: App) {
  hall = state.plan.hall
  origin = Square {
    x: first_shown(state.cursor.x, hall.width, frame.columns / 2),
    y: first_shown(state.cursor.y, hall.depth, frame.rows),
  }

  var sheet = Sheet { frame: Frame.new((frame.columns, frame.rows)), origin }
  for y in origin.y..min(hall.depth, origin.y + frame.rows) {
    sheet.put(Square { x: 0, y }, "· ".repeat(hall.width), floor_style)
  }

  if state.carry is some(carry) {
    sheet.draw_carrying(state, carry)
  } else {
    sheet.draw_furniture(state, hall, [])
    sheet.draw_cursor(state)
  }

  frame = sheet.frame
}

// Shows the hall as it will be if the pieces are put down here, so chairs come and go at a join as
// they move.
fn Sheet.draw_carrying(edit self, state: App, carry: app.Carry) {
  preview = state.plan.hall.with_pieces(carry.pieces) catch _ {
    @draw_furniture(state, state.plan.hall.without_pieces(carry.pieces.keys()), [])
    for _, carried in carry.pieces { @draw_piece(carried, "✗", :red, carried.is_reserved) }
    return
  }

  @draw_furniture(state, preview, carry.pieces.keys())
}

fn Sheet.draw_furniture(edit self, state: App, hall: Hall, carried: [PieceId]) {
  for joined in hall.tables.all {
    is_reserved = hall.is_reserved(joined)
    for index, id in joined.pieces {
      label = if index == 0 { "{joined.number}" } else { "" }
      color: Color = if carried.has(id) { :cyan } else if is_reserved { :blue } else { :usual }
      @draw_piece(hall.pieces[id], label, color, is_reserved)
    }
  }

  @draw_chairs(state, hall)
}

// An empty chair is marked if the selected guest shouldn't sit there. That goes by the plan, so the
// marks are left off while a table is carried.
fn Sheet.draw_chairs(edit self, state: App, hall: Hall) {
  zones = if state.carry is none and state.selected() is some(id) {
    keep_apart.zones_for(state.plan.value, id)
  } else {
    []
  }

  for _, chair in hall.chairs {
    if keep_apart.is_risky(zones, chair.square) {
      @put(chair.square, "><", risky_style)
    } else {
      @put(chair.square, "()", Style {})
    }
  }

  warned = Set.of(state.warnings.flat_map(feud => [feud.first, feud.second]))
  for id, chair in state.plan.seats_in(hall) {
    style = if warned.has(id) {
      warned_style
    } else if id == state.selected() {
      selected_style
    } else {
      guest_style
    }

    @put(hall.chairs[chair].square, state.plan.guests[id].initials(), style)
  }
}

// A reserved top is shaded, so that it can be told without colors.
fn Sheet.draw_piece(edit self, shown: Piece, label: Str, color: Color, is_reserved: Bool) {
  fill = if is_reserved { "▒▒" } else { "██" }
  top = shown.top()
  (cloth, rim) = (Style { color, reverse: not is_reserved }, Style { color })
  for y in top.top..=top.bottom {
    is_curved = shown.shape is :round(_) and y != shown.at.y
    start = Square { x: top.left, y }
    if is_curved {
      @put(start, if y == top.top { "▄{fill}{fill}▄" } else { "▀{fill}{fill}▀" }, rim)
    } else {
      @put(start, fill.repeat(top.right - top.left + 1), rim)
    }
  }

  middle = Square { x: (top.left + top.right) / 2, y: (top.top + top.bottom) / 2 }
  if not label.is_empty() {
    columns = 2 * (top.right - middle.x + 1)
    padded = label.pad_start(2).replace(" ", if is_reserved { "▒" } else { " " })
    @put(middle, unicode.truncate(padded, columns), Style { ..cloth, bold: true })
  }
}

fn Sheet.draw_cursor(edit self, state: App) {
  mark: Text = if state.guest_here() is some(id) {
    state.plan.guests[id].initials()
  } else if state.chair_here() is not none {
    if state.is_risky_here() { "><" } else { "()" }
  } else {
    "[]"
  }

  @put(state.cursor, mark, cursor_style)
}
