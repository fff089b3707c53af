// Finds people who are best kept apart and are sitting too near each other. That's judged only by
// where their chairs stand, and never by which tables they're at.
import unicode
import ./fitting
import ./grid { Square, square_cm }
import ./guest { GuestId }
import ./hall { Hall }
import ./piece { Place }
import ./plan { ApartCm, Feud, Plan }

pub fn is_too_near(a: Square, b: Square, apart_cm: Int) -> Bool {
  // By Pythagoras, from the middle of one chair to the middle of the other.
  claim result == ((60 * (a.x - b.x)).pow(2) + (60 * (a.y - b.y)).pow(2) < apart_cm * apart_cm)

  a.distance_squared(b) * square_cm * square_cm < apart_cm * apart_cm
}

// The feuds that need a warning.
pub fn warnings(plan: Plan) -> List<Feud> {
  claim every feud in result { plan.feuds.has(feud) }
  claim every feud in plan.feuds { result.has(feud) == are_too_near(plan, feud) }

  claim every feud in result { result.count_of(feud) == 1 }

  // Whatever distance the couple chose, two who feud never sit on neighboring squares unnoticed.
  claim every feud in plan.feuds {
    if are_within(plan, feud, 90) { result.has(feud) }
  }

  plan.feuds.filter(feud => {
    plan.place_of(feud.first) is some(first)
      and plan.place_of(feud.second) is some(second)
      and is_too_near(first.square, second.square, plan.apart_cm_for(feud))
  })
}

// Whether both are seated, and nearer than their own distance, or the hall's if they have none.
pub spec fn are_too_near(plan: Plan, feud: Feud) -> Bool {
  are_within(plan, feud, feud.own_cm else plan.apart_cm)
}

spec fn are_within(plan: Plan, feud: Feud, cm: Int) -> Bool {
  first_chair = plan.seats.get(feud.first) else return false
  second_chair = plan.seats.get(feud.second) else return false
  is_within(plan.hall.chairs[first_chair].square, plan.hall.chairs[second_chair].square, cm)
}

spec fn is_within(a: Square, b: Square, cm: Int) -> Bool {
  (dx, dy) = (a.x - b.x, a.y - b.y)
  3600 * (dx * dx + dy * dy) < cm * cm
}

// The floor around a seated foe's chair that's too near them.
pub data Zone { middle: Square, apart_cm: ApartCm }

// Where a guest shouldn't sit.
pub fn zones_for(plan: Plan, id: GuestId) -> List<Zone> {
  claim every square: Square {
    (any zone in result { is_within(zone.middle, square, zone.apart_cm) })
      == any feud in plan.feuds {
        feud.foe_of(id) is some(foe)
          and plan.seats.get(foe) is some(chair)
          and is_within(plan.hall.chairs[chair].square, square, feud.own_cm else plan.apart_cm)
      }
  }

  plan.feuds.filter_map(feud => {
    place = try plan.place_of(try feud.foe_of(id))
    Zone { middle: place.square, apart_cm: plan.apart_cm_for(feud) }
  })
}

pub fn is_risky(zones: [Zone], square: Square) -> Bool {
  claim result == any zone in zones { is_within(zone.middle, square, zone.apart_cm) }

  zones.any(zone => is_too_near(square, zone.middle, zone.apart_cm))
}

// Says how two seated guests are placed, as in "Ann Lee and Cat Moss: back to back, 0.6 m", and
// then their own distance, if any. The names are shortened if that's wider than `columns`.
pub fn describe(plan: Plan, feud: Feud, columns: Int) -> Text {
  (some(first), some(second)) = (plan.place_of(feud.first), plan.place_of(feud.second)) else {
    panic("a warning is about two seated guests")
  }

  squares_squared = first.square.distance_squared(second.square)
  shares_table = plan.table_of(feud.first)?.number == plan.table_of(feud.second)?.number
  stance = match (bearing(first, second.square), bearing(second, first.square)) {
    (:behind, :behind) if squares_squared <= 9 => "back to back"
    (:ahead, :ahead) if shares_table and first.facing == second.facing.opposite() => "face to face"
    _ if shares_table and are_neighbors(plan.hall, first.square, second.square) => "side by side"
    _ if shares_table => "at the same table"
    else => "at different tables"
  }

  keep: Text = if feud.own_cm is some(cm) { " (keep {grid.typed_metres(cm)} m)" } else { "" }
  placing = ": {stance}, {grid.metres((squares_squared * square_cm * square_cm).isqrt())}"
  line = fitting.naming("", plan, [feud.first, feud.second], placing, columns - keep.size)

  // On a screen that's too narrow even without the names, their own distance is the last to go.
  unicode.truncate(line, columns - keep.size) + keep
}

// Whether two chairs touch, if only at a corner, or have one square between them with no chair on
// it.
fn are_neighbors(hall: Hall, a: Square, b: Square) -> Bool {
  match a.distance_squared(b) {
    1 | 2 => true
    4 => hall.chair_at(Square { x: (a.x + b.x) / 2, y: (a.y + b.y) / 2 }) is none
    else => false
  }
}

type Bearing = ahead | behind | aside

// Where a square is for the guest in this place. Ahead and behind take in 45 degrees to each side.
fn bearing(place: Place, square: Square) -> Bearing {
  (dx, dy) = (square.x - place.square.x, square.y - place.square.y)
  forward = dx * place.facing.dx + dy * place.facing.dy
  sideways = (dx * place.facing.dy - dy * place.facing.dx).abs()
  if forward >= sideways { :ahead } else if -forward >= sideways { :behind } else { :aside }
}
