// Furniture and guests for the tests, and the measures that their slow models share.
import ./grid { Direction, Square }
import ./guest { Details, Guest, GuestId }
import ./guest_csv
import ./keep_apart
import ./plan { Plan }
import ./hall { ChairId, Hall, Pieces }
import ./piece { Length, Piece, PieceId, RoundChairs }
import ./printouts
import ./wording

pub fn round(x: Int, y: Int, chairs: RoundChairs = 8) -> Piece {
  Piece { shape: :round(chairs), at: Square { x, y } }
}

pub fn long(x: Int, y: Int, length: Length = 3, heading: Direction = :east) -> Piece {
  Piece { shape: :long(length), at: Square { x, y }, heading }
}

// The pieces get the ids 1, 2, 3 and so on.
pub fn hall_of(pieces: [Piece]) -> Hall {
  var numbered: Pieces = Map()
  for index, piece in pieces { numbered[PieceId(index + 1)] = piece }
  Hall(25, 15, numbered)
}

pub fn chair_at(hall: Hall, x: Int, y: Int) -> ChairId {
  hall.chair_at(Square { x, y }) else panic("there's no chair at {x}, {y}")
}

// A piece for a test to generate. It's somewhere in one corner, so that pieces often meet.
pub data Sketch { is_round: Bool, size: Few, x: Few, y: Few, heading: Direction }
pub type Few = Int where 0 <= it <= 7

pub fn Sketch.piece(self) -> Piece {
  if @is_round { round(@x + 1, @y + 1, @size + 4) } else { long(@x, @y, @size % 4 + 1, @heading) }
}

// A hall with as many of the pieces as fit.
pub fn sketched_hall(sketches: [Sketch]) -> Hall {
  var hall = Hall.empty(10, 10)
  for sketch in sketches {
    hall = hall.with_pieces(Map.of_pairs([(hall.unused_id(), sketch.piece())])) catch _ { continue }
  }

  hall
}

pub const ann = GuestId(1)
pub const bob = GuestId(2)
pub const cat = GuestId(3)
pub const dan = GuestId(4)

pub fn add_guest(
  edit plan: Plan,
  first_name: Str,
  last_name: Str,
  household: Str = "",
  meal: Str = "",
  group: Str = "",
) {
  plan.put_guest(
    plan.unused_guest_id(),
    Guest(Details { first_name, last_name, household, meal, group }),
  )
}

// Four guests, who are all unseated.
pub fn plan_in(take hall: Hall) -> Plan {
  var plan = Plan(hall)
  add_guest(edit plan, "Ann", "Lee", "Lee", "Fish")
  add_guest(edit plan, "Bob", "Lee", "Lee", "Beef")
  add_guest(edit plan, "Cat", "Moss", "Moss", "fish")
  add_guest(edit plan, "Dan", "Abara")
  plan
}

pub fn seat_at(edit plan: Plan, id: GuestId, x: Int, y: Int) {
  plan.seat(id, chair_at(plan.hall, x, y))
}

// Guests with one last name are one household, except that the Dunns and the Orrs have none.
pub fn invited(pieces: [Piece], names: Str) -> Plan {
  var plan = Plan(hall_of(pieces))
  for name in names.split(',') {
    (first, some(last)) = name.trim().cut(' ') else panic("{name} has no last name")
    add_guest(edit plan, first, last, if last is "Dunn" | "Orr" { "" } else { last })
  }

  plan
}

pub fn named(plan: Plan, first_name: Str) -> GuestId {
  plan.guests.keys().first_where(id => plan.guests[id].details.first_name == first_name)
    else panic("{first_name} isn't a guest")
}

// The guests are read from a list, in which that mark comes before Bob's last name.
pub fn with_mark_before_baker(mark: Str) -> Plan {
  list = "First name,Last name\nAnn,Adams\nBob,{mark}Baker\nCy,Cole\nZoe,Young\n"
  guest_csv.merge(Plan(hall_of([])), list).plan
}

// Ann is kept apart from Dan and from Fay, and Gus is unseated. It's as it was saved before a pair
// could have a distance of their own.
pub const ann_and_two_foes: Str = """
  \{
    "width": 25, "depth": 15, "apart_cm": 300,
    "pieces": [
      \{"shape": \{"round": 8}, "x": 3, "y": 3, "heading": "east", "name": "", "is_reserved": false},
      \{"shape": \{"round": 8}, "x": 9, "y": 3, "heading": "east", "name": "", "is_reserved": false},
      \{"shape": \{"round": 8}, "x": 15, "y": 3, "heading": "east", "name": "", "is_reserved": false}
    ],
    "guests": [
      \{
        "details": \{"first_name": "Ann", "last_name": "Lee", "household": "", "meal": "", "group": ""},
        "seat": \{"piece": 0, "slot": 2}
      },
      \{
        "details": \{"first_name": "Dan", "last_name": "Moss", "household": "", "meal": "", "group": ""},
        "seat": \{"piece": 1, "slot": 2}
      },
      \{
        "details": \{"first_name": "Fay", "last_name": "Dunn", "household": "", "meal": "", "group": ""},
        "seat": \{"piece": 1, "slot": 3}
      },
      \{
        "details": \{"first_name": "Gus", "last_name": "Orr", "household": "", "meal": "", "group": ""}
      }
    ],
    "keep_apart": [[0, 1], [0, 2]]
  }
  """

// Where everybody sits, in the order that they were added.
pub fn squares_of(plan: Plan) -> List<(Int, Int)?> {
  plan.guests.keys().map(id => plan.place_of(id).map(place => (place.square.x, place.square.y)))
}

// Ann and Cat feud, and sit back to back. Bob is beside Ann, and Dan has no chair.
pub fn cousins() -> Plan {
  var plan = plan_in(hall_of([long(2, 2), long(2, 5)]))
  seat_at(edit plan, ann, 2, 3)
  seat_at(edit plan, bob, 4, 3)
  seat_at(edit plan, cat, 2, 4)
  plan.set_feud(ann, cat, true)
  plan
}

// The guests in the order that they're read off the printed list.
pub fn printed_order(plan: Plan) -> List<GuestId> {
  printouts.text(plan, :guests).lines()[2..].map(line => {
    plan.guests.keys().first_where(id => line.starts_with("{plan.guests[id].listed_name()} "))
      else panic("a stranger is on the list")
  })
}

pub fn metres_between(a: Square, b: Square) -> F64 {
  0.6 * F64((a.x - b.x).pow(2) + (a.y - b.y).pow(2)).sqrt()
}

// Ann is at the east end of one long table, Bob is at its side, and Cat is at another.
pub fn two_tables() -> Plan {
  var plan = plan_in(hall_of([long(1, 1), long(8, 1)]))
  seat_at(edit plan, ann, 4, 1)
  seat_at(edit plan, bob, 2, 0)
  seat_at(edit plan, cat, 9, 2)
  plan
}

// Ann and Cat feud, and sit on these squares.
pub fn feud_at(pieces: [Piece], first: (Int, Int), second: (Int, Int)) -> Plan {
  var plan = plan_in(hall_of(pieces))
  plan.set_feud(cat, ann, true)
  seat_at(edit plan, ann, first.0, first.1)
  seat_at(edit plan, cat, second.0, second.1)
  plan
}

// The plan's warnings, as they're worded on a screen of 80 columns.
pub fn said(plan: Plan) -> Text {
  keep_apart.warnings(plan).map(feud => wording.warning(plan, feud, 78)).join("\n")
}
