fn any_piece(size: Int, heading: Direction) -> Piece {
  shape: Shape = if RoundChairs.of(size) is some(chairs) { :round(chairs) } else { :long(3) }
  Piece { shape, at: Square { x: 5, y: 7 }, heading }
}

fn Piece.used_slots(self) -> List<Size> {
  List<Size>.filled_by(@places().size, slot => slot).filter(slot => @uses(slot))
}

test "a round piece has the chairs that were asked for" {
  chairs = each(4..13)
  expect any_piece(chairs, each(Direction.all)).used_slots().size == chairs
}

test "a round piece's chairs are spread as evenly as the grid allows" {
  chairs = each(4..13)
  ring_places = any_piece(12, :east).places()
  piece = any_piece(chairs, :east)
  expect piece.places() == ring_places
  positions = piece.used_slots()
  for index, position in positions {
    gap = (positions[(index + 1) % chairs] - position).floor_mod(12)
    expect 12 / chairs <= gap <= 12.ceil_div(chairs)
  }
}

test "a long piece has chairs down both sides, and one at each end" {
  piece = Piece { shape: :long(2), at: Square { x: 1, y: 1 } }
  squares = piece.places().map(place => (place.square.x, place.square.y))
  expect squares == [(0, 1), (3, 1), (1, 0), (1, 2), (2, 0), (2, 2)]
}

test "each chair has a square of its own, at the edge of the piece and facing it" {
  piece = any_piece(each(3..13), each(Direction.all))
  places = piece.places()
  expect Set.of(places.map(place => place.square)).size == places.size
  for place in places {
    expect not piece.top().has(place.square) and piece.top().has(place.square.step(place.facing))
  }
}

test "each slot goes along with a piece that's turned or moved" {
  piece = any_piece(each(3..13), each(Direction.all))
  pivot = Square { x: 2, y: 3 }
  for slot, place in piece.places() {
    expect piece.turned(pivot).places()[slot].square == place.square.turned(pivot)
    expect piece.moved(:south, 4).places()[slot].square == place.square.step(:south, 4)
  }
}

test "the slots in use are numbered from 0 with no gaps" {
  piece = any_piece(each(3..13), :east)
  slots = piece.used_slots()
  for number, slot in slots {
    expect piece.number_of_slot(slot) == number and piece.slot_of_number(number) == slot
  }

  expect piece.slot_of_number(slots.size) is none
}

test "resizing stops at the smallest and largest sizes" {
  expect any_piece(4, :east).resized(1)?.shape == :round(5)
  expect any_piece(4, :east).resized(-1) is none and any_piece(12, :east).resized(1) is none
  expect any_piece(3, :east).resized(-2)?.shape == :long(1)
  expect any_piece(3, :east).resized(-3) is none
}
