// The plan as a JSON file. A file may have been edited by hand, so it's read into plain records,
// and then entered again through the same calls that the interface makes.
import json { Json }
import unicode
import ./grid { Direction, Square }
import ./guest { Details, Guest, GuestId, NameProblem }
import ./hall { ChairId, Hall, Misfit, Pieces, Side }
import ./piece { Piece, PieceId, Shape }
import ./plan { ApartCm, Plan }
import ./words { key_of, tidy }

data Saved {
  width: Side,
  depth: Side,
  apart_cm: ApartCm,
  pieces: List<SavedPiece>,
  guests: List<SavedGuest>,
  // Guests and pieces are referred to by their positions in the lists above.
  keep_apart: List<(Size, Size)>,
  own_distances: List<SavedDistance> = [],
}

data SavedPiece {
  shape: Shape,
  x: u16,
  y: u16,
  heading: Direction,
  name: Text,
  is_reserved: Bool = false,
}

data SavedGuest { details: Details, seat: SavedSeat? = none }

// The file calls it a slot, but it's the chair's number, as `Piece.number_of_slot` gives it.
data SavedSeat { piece: Size, chair_number: Size }

SavedSeat is Json { chair_number as "slot" }

data SavedDistance { pair: (Size, Size), apart_cm: ApartCm }

Saved is Json { is_saved = true }

pub data Damaged { reason: Text }

pub fn encode(plan: Plan) -> Text {
  piece_position = positions(plan.hall.pieces.keys())
  guest_position = positions(plan.guests.keys())
  saved = Saved {
    width: plan.hall.width,
    depth: plan.hall.depth,
    apart_cm: plan.apart_cm,
    pieces: plan.hall.pieces.map((_, each_piece) => saved_piece(each_piece)),
    guests: plan.guests.map((id, person) => SavedGuest {
      details: person.details,
      seat: plan.seats.get(id).map(chair => SavedSeat {
        piece: piece_position[chair.piece],
        chair_number: plan.hall.pieces[chair.piece].number_of_slot(chair.slot),
      }),
    }),
    keep_apart: plan.feuds.map(feud => (guest_position[feud.first], guest_position[feud.second])),
    own_distances: plan.feuds.filter_map(feud => SavedDistance {
      pair: (guest_position[feud.first], guest_position[feud.second]),
      apart_cm: try feud.own_cm,
    }),
  }

  json.pretty(json.encode(saved)) + "\n"
}

fn positions<T: Key + Plain>(ids: [T]) -> Map<T, Size> {
  var found = Map<T, Size>()
  for position, id in ids { found[id] = position }
  found
}

fn saved_piece(from: Piece) -> SavedPiece {
  SavedPiece {
    shape: from.shape,
    x: u16(from.at.x),
    y: u16(from.at.y),
    heading: from.heading,
    name: from.name,
    is_reserved: from.is_reserved,
  }
}

pub fn decode(bytes: [u8]) -> Plan {
  rebuild(json.decode_saved<Saved>(bytes)) catch e {
    reason: Text = match e {
      json.Error(problem) => "{problem}"
      Misfit(misfit) => misfit.message
      NameProblem(problem) => problem.message()
      Damaged(damaged) => damaged.reason
    }

    fail Damaged { reason }
  }
}

fn rebuild(saved: Saved) -> Plan {
  var plan = Plan(rebuild_hall(saved))
  plan.set_apart_cm(saved.apart_cm)
  enter_guests(edit plan, saved.guests)
  enter_feuds(edit plan, saved.keep_apart)
  enter_distances(edit plan, saved.own_distances)
  plan
}

// Ids aren't saved, so they're given out again by position.
fn piece_id(position: Size) -> PieceId { PieceId(position + 1) }
fn guest_id(position: Size) -> GuestId { GuestId(position + 1) }

fn rebuild_hall(saved: Saved) -> Hall {
  var pieces: Pieces = Map()
  for position, from in saved.pieces {
    pieces[piece_id(position)] = Piece {
      shape: from.shape,
      at: Square { x: from.x, y: from.y },
      heading: from.heading,
      name: tidy(from.name),
      is_reserved: from.is_reserved,
    }
  }

  Hall(saved.width, saved.depth, pieces)
}

fn enter_guests(edit plan: Plan, guests: [SavedGuest]) {
  for position, from in guests {
    id = guest_id(position)
    plan.put_guest(id, Guest(told_apart(plan, from.details, guests[..position])))
    seat = from.seat else continue
    if seat.chair_in(plan.hall) is some(chair) and plan.occupant(chair) is none {
      plan.seat(id, chair)
    } else {
      fail Damaged { reason: "{plan.guests[id].name()} is in a chair that's missing or taken." }
    }
  }
}

// It's none if no such chair is standing.
fn SavedSeat.chair_in(self, hall: Hall) -> ChairId? {
  id = piece_id(@piece)
  slot = try hall.pieces.get(id)?.slot_of_number(@chair_number)
  chair = ChairId { piece: id, slot }
  if hall.chairs.has(chair) { chair } else { none }
}

fn enter_feuds(edit plan: Plan, pairs: [(Size, Size)]) {
  for (a, b) in pairs {
    if a == b or max(a, b) >= plan.guests.size {
      fail Damaged { reason: "A pair to keep apart isn't two of the guests." }
    }

    plan.set_feud(guest_id(a), guest_id(b), true)
  }
}

fn enter_distances(edit plan: Plan, distances: [SavedDistance]) {
  for own in distances {
    (a, b) = (guest_id(own.pair.0), guest_id(own.pair.1))
    feud = plan.feud_between(a, b)
      else fail Damaged { reason: "A distance is given for two who aren't kept apart." }
    if feud.own_cm is not none { fail Damaged { reason: "A pair has two distances." } }
    plan.set_own_cm(a, b, own.apart_cm)
  }
}

// An older plan may have a name that only invisible marks or an apostrophe set apart from another,
// or from no name at all. It still has to open, so that guest gets their number on the list after
// their name, or the next number if somebody has that name already.
fn told_apart(plan: Plan, details: Details, earlier: [SavedGuest]) -> Details {
  key = key_of(details.name())
  if not key.is_empty() and plan.find_guest(key) is none { return details }

  spelling = unicode.name_key(details.name())
  is_mistake =
    spelling.is_empty() or earlier.any(other => unicode.name_key(other.details.name()) == spelling)
  if is_mistake { return details }

  var number = earlier.size + 1
  while plan.find_guest(key_of("{details.name()} ({number})")) is not none { number += 1 }
  Details { ..details, last_name: "{details.last_name} ({number})" }
}
