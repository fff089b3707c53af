// The hall, and the tables and chairs that stand in it. Those are worked out from the pieces,
// and a hall never changes, so they can't fall out of step.
import ./grid { Area, Square }
import ./piece { Piece, PieceId, Place, covers }
import ./tables { Table, Tables }

// A wall's length in squares. The longest is 600 m.
pub type Side = Int where 1 <= it <= 1000

// The pieces are in the order that they were brought in.
pub type Pieces = Map<PieceId, Piece>

// `slot` is the chair's position in `Piece.places`.
pub data ChairId { piece: PieceId, slot: Size }

pub type Hall {
  pub readonly width: Side,
  pub readonly depth: Side,
  pub readonly pieces: Pieces,
  pub readonly chairs: Map<ChairId, Place>,
  pub readonly tables: Tables,
}
  // No chair stands in a wall, in a table or on another chair.
  claim every _, chair in @chairs {
    0 <= chair.square.x < @width and 0 <= chair.square.y < @depth
  }
  claim every _, chair in @chairs {
    every _, piece in @pieces { not piece.top().has(chair.square) }
  }
  claim are_apart(@chairs)
  // Each chair is in the place that its id names, and every place in use has a chair if there's
  // room.
  claim are_in_place(@chairs, @pieces)
  claim every _, piece in @pieces {
    is_furnished(piece, @chairs, floor_of(@width, @depth), @pieces)
  }
  // No piece stands in a wall or on another piece.
  claim do_fit(floor_of(@width, @depth), @pieces.values())
  claim @tables.are_made_of(@pieces)

spec fn are_apart(chairs: Map<ChairId, Place>) -> Bool {
  every a, first in chairs {
    every b, second in chairs { a == b or first.square != second.square }
  }
}

spec fn are_in_place(chairs: Map<ChairId, Place>, pieces: Pieces) -> Bool {
  every id, chair in chairs {
    pieces.get(id.piece) is some(piece)
      and piece.uses(id.slot)
      and piece.places().get(id.slot) == chair
  }
}

spec fn is_furnished(
  piece: Piece,
  chairs: Map<ChairId, Place>,
  floor: Area,
  pieces: Pieces,
) -> Bool {
  every slot, place in piece.places() {
    if piece.uses(slot) and has_room(floor, pieces, place.square) {
      any _, chair in chairs { chair.square == place.square }
    }
  }
}

spec fn has_room(floor: Area, pieces: Pieces, square: Square) -> Bool {
  floor.has(square) and every _, piece in pieces { not covers(piece, square) }
}

spec fn do_fit(floor: Area, pieces: [Piece]) -> Bool {
  every index, piece in pieces {
    floor.encloses(piece.top())
      and every earlier in 0..index { not pieces[earlier].top().overlaps(piece.top()) }
  }
}

pub table Misfit | message: Str {
  outside        | "A table would stick out of the hall."
  overlap        | "One table would be on top of another."
}

pub fn Hall.empty(width: Side, depth: Side) -> Hall {
  Hall { width, depth, pieces: Map(), chairs: Map(), tables: Tables(Map()) }
}

pub fn Hall.new(width: Side, depth: Side, take pieces: Pieces) -> Hall {
  claim succeeds == do_fit(floor_of(width, depth), (old pieces).values())
  claim if succeeds {
    result.width == width and result.depth == depth and identical(result.pieces, old pieces)
  }

  floor = floor_of(width, depth)
  tops = pieces.map((_, piece) => piece.top())
  for index, top in tops {
    if not floor.encloses(top) { fail Misfit.outside }
    if tops[..index].any(earlier => earlier.overlaps(top)) { fail Misfit.overlap }
  }

  Hall { width, depth, chairs: set_chairs(floor, pieces), tables: Tables(pieces), pieces }
}

fn floor_of(width: Side, depth: Side) -> Area {
  claim every square: Square {
    result.has(square) == (0 <= square.x < width and 0 <= square.y < depth)
  }

  Area { left: 0, top: 0, right: width - 1, bottom: depth - 1 }
}

// Puts a chair in every place that's in use and has room. That leaves none where two pieces meet.
// If two places are on one square, as in the inside corner of an L, the older piece gets the chair.
fn set_chairs(floor: Area, pieces: Pieces) -> Map<ChairId, Place> {
  claim every _, chair in result { floor.has(chair.square) }
  claim every _, chair in result {
    every _, piece in pieces { not piece.top().has(chair.square) }
  }

  claim are_apart(result)
  claim are_in_place(result, pieces)
  claim every _, piece in pieces { is_furnished(piece, result, floor, pieces) }

  tops = pieces.map((_, piece) => piece.top())
  var chairs = Map<ChairId, Place>(), taken = Set<Square>()
  for id, piece in pieces {
    invariant are_squares_of(taken, chairs)
    invariant every chair, _ in chairs { not _rest.has(chair.piece) }
    invariant every done, earlier in pieces {
      _rest.has(done) or every slot, place in earlier.places() {
        taken.has(place.square)
          or not (earlier.uses(slot) and has_room(floor, pieces, place.square))
      }
    }

    spec (chairs_before, taken_before) = (chairs, taken)
    places = piece.places()
    for slot, place in places {
      invariant are_squares_of(taken, chairs)
      invariant every chair, _ in chairs {
        chairs_before.has(chair) or (chair.piece == id and chair.slot < slot)
      }

      invariant every square in taken_before { taken.has(square) }
      invariant every done in 0..slot {
        taken.has(places[done].square)
          or not (piece.uses(done) and has_room(floor, pieces, places[done].square))
      }

      if not piece.uses(slot) { continue }
      is_clear = floor.has(place.square) and not tops.any(top => top.has(place.square))
      if is_clear and taken.add(place.square) { chairs[ChairId { piece: id, slot }] = place }
    }
  }

  chairs
}

spec fn are_squares_of(squares: Set<Square>, chairs: Map<ChairId, Place>) -> Bool {
  (every _, chair in chairs { squares.has(chair.square) })
    and (every square in squares {
      any _, chair in chairs { chair.square == square }
    })
}

pub fn Hall.floor(self) -> Area { floor_of(@width, @depth) }

// The hall with these pieces added, or put in place of those that have the same ids.
pub fn Hall.with_pieces(self, changed: Pieces) -> Hall {
  claim if succeeds {
    result.width == @width and result.depth == @depth and every id: PieceId {
      result.pieces.get(id) == (changed.get(id) else @pieces.get(id))
    }
  }

  // It's refused only if some piece would be in a wall or on another.
  claim if fails {
    any id: PieceId {
      (changed.get(id) else @pieces.get(id)) is some(piece)
        and (not @floor().encloses(piece.top()) or any other: PieceId {
          other != id
            and (changed.get(other) else @pieces.get(other)) is some(second)
            and second.top().overlaps(piece.top())
        })
    }
  }

  var pieces = @pieces
  for id, piece in changed { pieces[id] = piece }
  Hall(@width, @depth, pieces)
}

pub fn Hall.without_pieces(self, ids: [PieceId]) -> Hall {
  claim result.width == @width and result.depth == @depth
  claim every id: PieceId {
    result.pieces.get(id) == if ids.has(id) { none } else { @pieces.get(id) }
  }

  Hall(@width, @depth, @pieces.filter((id, _) => not ids.has(id))) catch _ {
    panic("the pieces that are left still fit")
  }
}

pub fn Hall.unused_id(self) -> PieceId {
  claim not @pieces.has(result)

  PieceId(Int(@pieces.keys().max() else PieceId(0)) + 1)
}

pub fn Hall.piece_at(self, square: Square) -> PieceId? {
  for id, piece in @pieces {
    if piece.top().has(square) { return id }
  }

  none
}

pub fn Hall.chair_at(self, square: Square) -> ChairId? {
  claim every id, chair in @chairs { (result == id) == (chair.square == square) }
  claim if result is some(id) { @chairs.has(id) }

  for id, chair in @chairs {
    if chair.square == square { return id }
  }

  none
}

// For when `chair_at` would be called many times.
pub fn Hall.chairs_by_square(self) -> Map<Square, ChairId> {
  claim is_index_of(result, @chairs)

  var by_square = Map<Square, ChairId>()
  for id, chair in @chairs { by_square[chair.square] = id }
  by_square
}

pub spec fn is_index_of(by_square: Map<Square, ChairId>, chairs: Map<ChairId, Place>) -> Bool {
  (every id, chair in chairs { by_square.get(chair.square) == id })
    and (every square, id in by_square { chairs.get(id)?.square == square })
}

// The square where that chair belongs, whether or not there's room for it.
pub fn Hall.square_for(self, chair: ChairId) -> Square? {
  (try @pieces.get(chair.piece)).place(chair.slot)?.square
}

pub fn Hall.is_reserved(self, joined: Table) -> Bool {
  joined.pieces.any(id => @pieces[id].is_reserved)
}

// A table's chairs, going clockwise from the west.
pub fn Hall.chairs_around(self, joined: Table) -> List<ChairId> {
  claim every id: ChairId {
    result.count_of(id) == if @chairs.has(id) and joined.pieces.has(id.piece) { 1 } else { 0 }
  }

  var bounds = @pieces[joined.pieces[0]].top()
  for id in joined.pieces { bounds = bounds.including(@pieces[id].top()) }
  members = Set.of(joined.pieces)
  chairs = @chairs.filter_map((id, _) => if members.has(id.piece) { id } else { none })
  chairs.sorted_by(id => bounds.angle_to(@chairs[id].square))
}
