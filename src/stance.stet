// How two seated guests are placed toward each other. It only chooses a warning's words, and has no
// say in whether there is one.
import ./grid { Square }
import ./hall { ChairId, Hall }
import ./piece { Place }

pub table Stance   | words: Str {
  back_to_back     | "back to back"
  face_to_face     | "face to face"
  side_by_side     | "side by side"
  same_table       | "at the same table"
  different_tables | "at different tables"
}

const max_back_to_back_cm = 180
const max_side_by_side_cm = 120

pub fn between(hall: Hall, a: ChairId, b: ChairId) -> Stance {
  (first, second) = (hall.chairs[a], hall.chairs[b])
  shares_table = hall.tables.are_joined(a.piece, b.piece)
  match (bearing(first, second.square), bearing(second, first.square)) {
    (:behind, :behind) if are_at_most(first.square, second.square, max_back_to_back_cm) =>
      :back_to_back
    _ if not shares_table => :different_tables
    (:ahead, :ahead) if first.facing == second.facing.opposite() => :face_to_face
    _ if are_neighbors(hall, first.square, second.square) => :side_by_side
    else => :same_table
  }
}

fn are_at_most(a: Square, b: Square, cm: Int) -> Bool { a.cm_squared_to(b) <= cm * cm }

// Whether two chairs touch, if only at a corner, or have one square between them with no chair on
// it.
fn are_neighbors(hall: Hall, a: Square, b: Square) -> Bool {
  are_touching = (a.x - b.x).abs() <= 1 and (a.y - b.y).abs() <= 1
  middle = Square { x: (a.x + b.x) / 2, y: (a.y + b.y) / 2 }
  are_touching or (are_at_most(a, b, max_side_by_side_cm) and hall.chair_at(middle) is none)
}

type Bearing = ahead | behind | aside

// Where a square is for the guest in this place. Ahead and behind take in 45 degrees to each side.
fn bearing(place: Place, square: Square) -> Bearing {
  (dx, dy) = (square.x - place.square.x, square.y - place.square.y)
  forward = dx * place.facing.dx + dy * place.facing.dy
  sideways = (dx * place.facing.dy - dy * place.facing.dx).abs()
  if forward >= sideways { :ahead } else if -forward >= sideways { :behind } else { :aside }
}
