// One piece of furniture, and the places around it where a chair could stand. A table, as the
// guests see it, is one round piece, or any number of long ones that have been pushed together.
import ./grid { Area, Direction, Square, are_adjacent }

pub type PieceId = distinct Int

pub type RoundChairs = Int where 4 <= it <= 12
pub type Length = Int where 1 <= it <= 1000

// A round piece is three squares across. A long one is one square wide.
pub type Shape = round(chairs: RoundChairs) | long(length: Length)

// `at` is a round piece's center, or the square from which a long one runs toward `heading`.
pub data Piece {
  shape: Shape,
  at: Square,
  heading: Direction = :east,
  name: Text = "",
  is_reserved: Bool = false,
}

// Where a chair stands, and which way its guest looks.
pub data Place { square: Square, facing: Direction }

// Which of the twelve squares around a round piece have a chair, going clockwise.
table ring(chairs: RoundChairs) -> Str {
  4    => ".o..o..o..o."
  5    => ".o.o..o.o..o"
  6    => "o.o.o.o.o.o."
  7    => "o.oo.o.o.o.o"
  8    => "o.oo.oo.oo.o"
  9    => "oooo.oo.oo.o"
  10   => "oooo.ooooo.o"
  11   => "ooooooo.oooo"
  else => "oooooooooooo"
}

const round_slot_count = 12

// One at each end, and one on each side of every square.
fn long_slot_count(length: Length) -> Size { 2 * length + 2 }

// Whether the piece's top is on that square.
pub spec fn covers(piece: Piece, square: Square) -> Bool {
  (east, south) = (square.x - piece.at.x, square.y - piece.at.y)
  match piece.shape {
    :round(_) => east.abs() <= 1 and south.abs() <= 1
    :long(length) => match piece.heading {
      :north => east == 0 and 0 <= -south < length
      :east => south == 0 and 0 <= east < length
      :south => east == 0 and 0 <= south < length
      :west => south == 0 and 0 <= -east < length
    }
  }
}

pub fn Piece.top(self) -> Area {
  claim every square: Square { result.has(square) == covers(self, square) }

  match @shape {
    :round(_) => Area { left: @at.x - 1, top: @at.y - 1, right: @at.x + 1, bottom: @at.y + 1 }
    :long(length) => Area.between(@at, @at.step(@heading, length - 1))
  }
}

// A place's position in this list is its *slot*, which is what a guest is seated in. Moving or
// turning a piece keeps every slot, and resizing a long one adds or drops only the last ones. A
// round one has the same twelve at any size, and its size says which of them it uses.
pub fn Piece.places(self) -> List<Place> {
  // A long piece has a place on every square along its edges, and each place faces it.
  claim every square: Square {
    if @shape is :long(_) and is_beside(self, square) {
      any place in result { place.square == square }
    }
  }

  claim if @shape is :long(_) {
    every place in result {
      not covers(self, place.square) and covers(self, place.square.step(place.facing))
    }
  }

  // A round piece's slots go by their squares, and not by its size.
  claim if @shape is :round(_) {
    every slot, place in result { round_slot_at(self, place.square) == slot }
  }

  match @shape {
    :round(_) => List.filled_by(round_slot_count, slot => @round_place(slot))
    :long(length) => {
      places = List.filled_by(long_slot_count(length), slot => @long_place(length, slot))
      prove every square: Square {
        if is_beside(self, square) {
          places.get(long_slot_at(self, length, square))?.square == square
        }
      }

      places
    }
  }
}

spec fn is_beside(piece: Piece, square: Square) -> Bool {
  not covers(piece, square) and any top: Square { covers(piece, top) and are_adjacent(top, square) }
}

// How far a square is from `at`, along the heading and then to the right of it.
spec fn offset_of(piece: Piece, square: Square) -> (Int, Int) {
  (east, south) = (square.x - piece.at.x, square.y - piece.at.y)
  match piece.heading {
    :north => (-south, east)
    :east => (east, south)
    :south => (south, -east)
    :west => (-east, -south)
  }
}

// Which slot of a round piece is on a square beside it.
spec fn round_slot_at(piece: Piece, square: Square) -> Int {
  match offset_of(piece, square) {
    (along, -2) => 1 + along
    (2, across) => 4 + across
    (along, 2) => 7 - along
    (_, across) => 10 - across
  }
}

// Which slot of a long piece is on a square beside it.
spec fn long_slot_at(piece: Piece, length: Int, square: Square) -> Int {
  (along, across) = offset_of(piece, square)
  if along < 0 {
    0
  } else if along >= length {
    1
  } else if across < 0 {
    2 * along + 2
  } else {
    2 * along + 3
  }
}

// Whether that slot has a chair when there's room for one.
pub fn Piece.uses(self, slot: Size) -> Bool {
  claim if @shape is :long(_) { result == (slot < @places().size) }

  match @shape {
    :round(chairs) => ring(chairs).get(slot) == 'o'
    :long(length) => slot < long_slot_count(length)
  }
}

// A chair's *number* counts only the slots in use, so a round of eight has 0 to 7.
pub fn Piece.number_of_slot(self, slot: Size) -> Size {
  match @shape {
    :round(chairs) => ring(chairs)[..slot].count("o")
    :long(_) => slot
  }
}

// The opposite of `number_of_slot`. It's none if the piece hasn't that many chairs.
pub fn Piece.slot_of_number(self, number: Size) -> Size? {
  match @shape {
    :round(_) => {
      for slot in 0..round_slot_count {
        if @uses(slot) and @number_of_slot(slot) == number { return slot }
      }

      none
    }
    :long(_) => if @uses(number) { number } else { none }
  }
}

// One of the places, without making the whole list for a long piece.
pub fn Piece.place(self, slot: Size) -> Place? {
  claim result == @places().get(slot)

  match @shape {
    :round(_) => if slot < round_slot_count { @round_place(slot) } else { none }
    :long(length) => if slot < long_slot_count(length) { @long_place(length, slot) } else { none }
  }
}

// There are three places on each side, going clockwise.
fn Piece.round_place(self, slot: Size) -> Place {
  along = match slot {
    0..=2 => @heading
    3..=5 => @heading.turned()
    6..=8 => @heading.opposite()
    else => @heading.opposite().turned()
  }

  facing = along.turned()
  Place { square: @at.step(facing, -2).step(along, slot % 3 - 1), facing }
}

// The two ends come first, and then a pair of places for each square of the top.
fn Piece.long_place(self, length: Length, slot: Size) -> Place {
  if slot == 0 { return facing_square(@at, @heading) }
  if slot == 1 {
    return facing_square(@at.step(@heading, length - 1), @heading.opposite())
  }

  square = @at.step(@heading, slot / 2 - 1)
  facing_square(
    square,
    if slot % 2 == 0 { @heading.turned() } else { @heading.turned().opposite() },
  )
}

fn facing_square(square: Square, facing: Direction) -> Place {
  Place { square: square.step(facing, -1), facing }
}

pub fn Piece.moved(self, direction: Direction, count: Int) -> Piece {
  Piece { ..self, at: @at.step(direction, count) }
}

// A quarter turn clockwise.
pub fn Piece.turned(self, pivot: Square) -> Piece {
  Piece { ..self, at: @at.turned(pivot), heading: @heading.turned() }
}

// Adds to a round piece's chairs or a long one's length. It's none if there's no such size.
pub fn Piece.resized(self, change: Int) -> Piece? {
  shape: Shape = match @shape {
    :round(chairs) => :round(try RoundChairs.of(chairs + change))
    :long(length) => :long(try Length.of(length + change))
  }

  Piece { ..self, shape }
}
