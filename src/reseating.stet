// Who sits where after a change to the furniture. A guest keeps their chair, or else takes a
// stand-in for it, or else takes the nearest that's empty.
part of plan

import ./grid { Square }
import ./hall { is_index_of }
import ./piece { PieceId }

// Every change to the furniture comes through here.
pub fn Plan.set_hall(edit self, take hall: Hall) {
  claim identical(self, Plan { ..old self, hall: Frozen.of(old hall), seats: @seats })
  claim identical(@seats, (old self).seats_in(old hall))

  // A guest keeps their chair if it's still standing, and nobody who was unseated is given one.
  claim every id, chair in old @seats {
    if @hall.chairs.has(chair) { @seats.get(id) == chair }
  }

  claim every id, _ in @seats { (old @seats).has(id) }

  // Going by the floor, nobody is unseated while their table has an empty chair where they sat.
  claim leaves_no_own_chair_empty(old @hall, @hall, old @seats, @seats)

  // Resizing a round table where it stands moves nobody whose square still has one of its chairs.
  claim every id, had in old @seats {
    every chair, place in @hall.chairs {
      if is_round_and_unmoved(old @hall, @hall, had.piece)
          and chair.piece == had.piece
          and place.square == (old @hall).chairs[had].square {
        @seats.get(id) == chair
      }
    }
  }

  // Resizing or turning a piece unseats none of its guests while its table has an empty chair.
  claim every id, had in old @seats {
    if is_resized_or_turned(old @hall, @hall, had.piece) {
      @seats.has(id) or is_table_full(@hall, had.piece, @seats)
    }
  }

  @seats = @seats_in(hall)
  @hall = Frozen.of(hall)
}

// Who would sit where in that hall. Each step seats some of those who are left by the one before.
pub fn Plan.seats_in(self, changed: Hall) -> Seats {
  claim every id, chair in @seats_kept_in(changed) { result.get(id) == chair }
  claim every id, had in @seats {
    if changed.chairs.has(had) { result.get(id) == had }
  }

  claim leaves_no_own_chair_empty(@hall, changed, @seats, result)

  // Anybody else who has a seat is from a piece that was resized or turned, and is at its table.
  claim every id, chair in result {
    @seats.get(id) is some(had)
      and changed.chairs.has(chair)
      and (@seats_kept_in(changed).has(id)
        or (is_resized_or_turned(@hall, changed, had.piece)
          and are_one_table(changed, had.piece, chair.piece)))
  }

  claim are_unshared(result)
  claim every id, had in @seats {
    if is_resized_or_turned(@hall, changed, had.piece) {
      result.has(id) or is_table_full(changed, had.piece, result)
    }
  }

  kept = @keep_chairs(changed)
  with_stand_ins = @take_stand_ins(changed, kept)
  @take_nearest(changed, with_stand_ins)
}

// First, everybody keeps their chair if it's still standing.
fn Plan.keep_chairs(self, changed: Hall) -> Seats {
  @seats.filter((_, chair) => changed.chairs.has(chair))
}

// Second, a guest whose chair has gone takes a stand-in for it. Two pieces can have a place on one
// square, so a chair that goes by one id before the change may go by another afterward.
fn Plan.take_stand_ins(self, changed: Hall, take kept: Seats) -> Seats {
  proved require identical(kept, @keep_chairs(changed))
  claim every id, had in @seats {
    if changed.chairs.has(had) { result.get(id) == had }
  }

  // Anybody else who has a seat is in a stand-in for their chair, and nobody shares one.
  claim every id, chair in result {
    @seats.get(id) is some(had)
      and changed.chairs.has(chair)
      and (chair == had or stands_in(@hall, changed, had, chair))
  }

  claim are_unshared(result)

  // A guest is unseated only if every stand-in is taken.
  claim every id, had in @seats {
    result.has(id) or are_stand_ins_taken(@hall, changed, had, result)
  }

  var seats = kept
  if seats.size == @seats.size { return seats }

  by_square = changed.chairs_by_square()
  for id, had in @seats {
    if seats.has(id) { continue }
    free = stand_ins(@hall, changed, by_square, had)
      .first_where(chair => not seats.any((_, taken) => taken == chair))
    if free is some(chair) { seats[id] = chair }
  }

  seats
}

// Third, if a piece was resized or turned, those of its guests who still have no seat take the
// table's nearest empty chairs. They choose in the order of the printed list.
fn Plan.take_nearest(self, changed: Hall, take settled: Seats) -> Seats {
  proved require are_unshared(settled)
  claim every id, chair in old settled { result.get(id) == chair }
  claim every id, chair in result {
    (old settled).has(id)
      or (@seats.get(id) is some(had)
        and changed.chairs.has(chair)
        and is_resized_or_turned(@hall, changed, had.piece)
        and are_one_table(changed, had.piece, chair.piece))
  }

  claim are_unshared(result)
  claim every id, had in @seats {
    if is_resized_or_turned(@hall, changed, had.piece) {
      result.has(id) or is_table_full(changed, had.piece, result)
    }
  }

  var seats = settled
  displaced = @seats.filter(
    (id, had) => not seats.has(id)
      and @hall.pieces.get(had.piece) is some(was)
      and changed.pieces.get(had.piece) is some(now)
      and (now.shape, now.heading) != (was.shape, was.heading)
  )
  prove every id, had in @seats {
    if is_resized_or_turned(@hall, changed, had.piece) { seats.has(id) or displaced.get(id) == had }
  }

  if displaced.is_empty() { return seats }

  var empty = empty_chairs(changed, seats)
  order = @alphabetical()
  for index, id in order {
    invariant are_unshared(seats) and are_empty_chairs(changed, seats, empty)
    invariant every waiting in order[index..] {
      not (displaced.has(waiting) and seats.has(waiting))
    }

    invariant every done in order[..index] {
      if displaced.get(done) is some(had) {
        seats.has(done) or is_table_full(changed, had.piece, seats)
      }
    }

    had = displaced.get(id) else continue
    chair = nearest_at_table(changed, empty, had.piece, @hall.chairs[had].square) else continue
    seats[id] = chair
    empty.retain(other => other != chair)
  }

  prove every id, _ in displaced { order.has(id) }
  prove every id, had in displaced { seats.has(id) or is_table_full(changed, had.piece, seats) }
  seats
}

// The chairs that could replace one that's gone, with the better one first.
fn stand_ins(
  before: Hall,
  after: Hall,
  by_square: Map<Square, ChairId>,
  lost: ChairId,
) -> List<ChairId> {
  require before.chairs.has(lost)
  proved require is_index_of(by_square, after.chairs)
  claim every chair: ChairId { result.has(chair) == stands_in(before, after, lost, chair) }

  var found = List<ChairId>()
  if after.square_for(lost) is some(square) and by_square.get(square) is some(chair) {
    found.push(chair)
  }

  if by_square.get(before.chairs[lost].square) is some(chair) { found.push(chair) }
  found.filter(chair => is_same_table(before, after, lost.piece, chair.piece))
}

// Whether the pieces are parts of one table, either before a change or after it.
fn is_same_table(before: Hall, after: Hall, a: PieceId, b: PieceId) -> Bool {
  claim result == (are_one_table(before, a, b) or are_one_table(after, a, b))

  before.tables.are_joined(a, b) or after.tables.are_joined(a, b)
}

fn empty_chairs(hall: Hall, seats: Seats) -> List<ChairId> {
  claim are_empty_chairs(hall, seats, result)

  taken = Set.of(seats.values())
  hall.chairs.keys().filter(chair => not taken.has(chair))
}

// Of those chairs that are at the piece's table, the nearest to the square. On a tie it's the
// upper, and then the left.
fn nearest_at_table(hall: Hall, chairs: [ChairId], piece: PieceId, from: Square) -> ChairId? {
  claim if result is some(chair) {
    chairs.has(chair) and are_one_table(hall, piece, chair.piece)
  }

  claim if result is none {
    every chair in chairs { not are_one_table(hall, piece, chair.piece) }
  }

  chairs.filter(chair => hall.tables.are_joined(piece, chair.piece)).min_by(chair => {
    square = hall.chairs[chair].square
    (square.distance_squared(from), square.y, square.x)
  })
}

// The rest of this file defines the terms that the claims use.

// The guests who keep their chair, or a stand-in for it.
spec fn Plan.seats_kept_in(self, changed: Hall) -> Seats {
  @take_stand_ins(changed, @keep_chairs(changed))
}

// A stand-in is at the same table, on the square where the lost chair was or would now be.
spec fn stands_in(before: Hall, after: Hall, lost: ChairId, chair: ChairId) -> Bool {
  place = after.chairs.get(chair) else return false
  is_same_table(before, after, lost.piece, chair.piece)
    and (before.chairs.get(lost)?.square == place.square or after.square_for(lost) == place.square)
}

spec fn are_stand_ins_taken(before: Hall, after: Hall, lost: ChairId, seats: Seats) -> Bool {
  every chair, _ in after.chairs {
    if stands_in(before, after, lost, chair) {
      any _, taken in seats { taken == chair }
    }
  }
}

// Whether nobody has lost their seat while their table has an empty chair where they sat.
spec fn leaves_no_own_chair_empty(before: Hall, after: Hall, were: Seats, seats: Seats) -> Bool {
  every id, had in were {
    every chair, place in after.chairs {
      if place.square == before.chairs[had].square
          and is_same_table(before, after, had.piece, chair.piece) {
        seats.has(id) or any _, taken in seats { taken == chair }
      }
    }
  }
}

// It may have another number of chairs.
spec fn is_round_and_unmoved(before: Hall, after: Hall, id: PieceId) -> Bool {
  before.pieces.get(id) is some(was)
    and after.pieces.get(id) is some(now)
    and was.shape is :round(_)
    and now.shape is :round(_)
    and now.at == was.at
    and now.heading == was.heading
}

spec fn is_resized_or_turned(before: Hall, after: Hall, id: PieceId) -> Bool {
  before.pieces.get(id) is some(was)
    and after.pieces.get(id) is some(now)
    and (now.shape != was.shape or now.heading != was.heading)
}

spec fn are_empty_chairs(hall: Hall, seats: Seats, chairs: [ChairId]) -> Bool {
  every chair: ChairId {
    chairs.has(chair) == (hall.chairs.has(chair) and every _, taken in seats { taken != chair })
  }
}

// Whether every chair is taken at the table that this piece is part of.
spec fn is_table_full(hall: Hall, piece: PieceId, seats: Seats) -> Bool {
  every chair, _ in hall.chairs {
    if are_one_table(hall, piece, chair.piece) {
      any _, taken in seats { taken == chair }
    }
  }
}

spec fn are_one_table(hall: Hall, a: PieceId, b: PieceId) -> Bool {
  any joined in hall.tables.all { joined.pieces.has(a) and joined.pieces.has(b) }
}
