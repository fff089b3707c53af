// Finds people who are best kept apart and are sitting too near each other. That's judged only by
// where their chairs stand, and never by which tables they're at.
import ./grid { Square }
import ./guest { GuestId }
import ./plan { ApartCm, Feud, Plan }

pub fn is_too_near(a: Square, b: Square, apart_cm: Int) -> Bool {
  // By Pythagoras, from the middle of one chair to the middle of the other.
  claim result == ((60 * (a.x - b.x)).pow(2) + (60 * (a.y - b.y)).pow(2) < apart_cm * apart_cm)

  a.cm_squared_to(b) < apart_cm * apart_cm
}

// The feuds that need a warning.
pub fn warnings(plan: Plan) -> List<Feud> {
  claim every feud in result { plan.feuds.has(feud) }
  claim every feud in plan.feuds { result.has(feud) == are_too_near(plan, feud) }

  claim every feud in result { result.count_of(feud) == 1 }

  // Whatever distance the couple chose, two who feud never sit on neighboring squares unnoticed.
  claim every feud in plan.feuds {
    if are_within(plan, feud, 90) { result.has(feud) }
  }

  plan.feuds.filter(feud => {
    plan.place_of(feud.first) is some(first)
      and plan.place_of(feud.second) is some(second)
      and is_too_near(first.square, second.square, plan.apart_cm_for(feud))
  })
}

// Whether both are seated, and nearer than their own distance, or the hall's if they have none.
pub spec fn are_too_near(plan: Plan, feud: Feud) -> Bool {
  are_within(plan, feud, feud.own_cm else plan.apart_cm)
}

spec fn are_within(plan: Plan, feud: Feud, cm: Int) -> Bool {
  first_chair = plan.seats.get(feud.first) else return false
  second_chair = plan.seats.get(feud.second) else return false
  is_within(plan.hall.chairs[first_chair].square, plan.hall.chairs[second_chair].square, cm)
}

spec fn is_within(a: Square, b: Square, cm: Int) -> Bool {
  (dx, dy) = (a.x - b.x, a.y - b.y)
  3600 * (dx * dx + dy * dy) < cm * cm
}

// The floor around a seated foe's chair that's too near them.
pub data Zone { middle: Square, apart_cm: ApartCm }

// Where a guest shouldn't sit.
pub fn zones_for(plan: Plan, id: GuestId) -> List<Zone> {
  claim every square: Square {
    (any zone in result { is_within(zone.middle, square, zone.apart_cm) })
      == any feud in plan.feuds {
        feud.foe_of(id) is some(foe)
          and plan.seats.get(foe) is some(chair)
          and is_within(plan.hall.chairs[chair].square, square, feud.own_cm else plan.apart_cm)
      }
  }

  plan.feuds.filter_map(feud => {
    place = try plan.place_of(try feud.foe_of(id))
    Zone { middle: place.square, apart_cm: plan.apart_cm_for(feud) }
  })
}

pub fn is_risky(zones: [Zone], square: Square) -> Bool {
  claim result == any zone in zones { is_within(zone.middle, square, zone.apart_cm) }

  zones.any(zone => is_too_near(square, zone.middle, zone.apart_cm))
}
