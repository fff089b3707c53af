import ./grid { Direction }
import ./samples { Sketch, chair_at, hall_of, long, round, sketched_hall }

// The hall's north-west corner, with # for a table and o for a chair.
fn picture(hall: Hall, width: Int, depth: Int) -> List<Text> {
  var rows = List<Text>()
  for y in 0..depth {
    var row = ""
    for x in 0..width {
      square = Square { x, y }
      is_table = hall.piece_at(square) is not none
      row.add(if is_table { "#" } else if hall.chair_at(square) is not none { "o" } else { "." })
    }

    rows.push(row)
  }

  rows
}

test "chairs appear around each piece" {
  expect picture(hall_of([round(2, 2), long(7, 2)]), 11, 5) == [
    ".o.o.......",
    "o###o..ooo.",
    ".###..o###o",
    "o###o..ooo.",
    ".o.o.......",
  ]
}

test "there are no chairs at a join, end to end or side by side" {
  expect picture(hall_of([long(1, 1), long(4, 1)]), 8, 3) == [".oooooo.", "o######o", ".oooooo."]
  expect picture(hall_of([long(1, 1), long(1, 2)]), 5, 4) == [".ooo.", "o###o", "o###o", ".ooo."]
}

test "the inside corner of an L has one chair, which belongs to the older piece" {
  hall = hall_of([long(1, 1), long(1, 2, 2, :south)])
  expect picture(hall, 5, 5) == [".ooo.", "o###o", "o#oo.", "o#o..", ".o..."]
  expect chair_at(hall, 2, 2).piece == PieceId(1)
}

test "a piece against a wall has no chairs on that side" {
  expect picture(hall_of([long(0, 0)]), 4, 2) == ["###o", "ooo."]
}

test "a piece can't be in a wall or on another piece" {
  expect hall_of([
    each(round(0, 5), round(5, 14), long(23, 3), long(3, 1, 3, :north)),
  ]) fails Misfit.outside
  expect hall_of([round(3, 3), each(round(5, 5), long(0, 2), long(3, 3, 1))]) fails Misfit.overlap
}

test "the chairs come back when a join is taken away" {
  expect hall_of([long(1, 1), long(4, 1)]).without_pieces([PieceId(2)]) == hall_of([long(1, 1)])
}

test "the chairs are on exactly the free squares beside the long pieces" (sketches: List<Sketch>) {
  hall = sketched_hall(sketches.filter(sketch => not sketch.is_round))
  var expected = Set<Square>()
  for y in 0..hall.depth {
    for x in 0..hall.width {
      square = Square { x, y }
      is_beside = Direction.all.any(way => hall.piece_at(square.step(way)) is not none)
      if is_beside and hall.piece_at(square) is none { _ = expected.add(square) }
    }
  }

  expect Set.of(hall.chairs.map((_, chair) => chair.square)) == expected
  expect hall.chairs.size == expected.size
}

test "taking a piece away takes no other piece's chairs" (sketches: List<Sketch>) {
  hall = sketched_hall(sketches)
  for id, _ in hall.pieces {
    rest = hall.without_pieces([id])
    expect hall.chairs.all((chair, place) => chair.piece == id or rest.chairs.get(chair) == place)
  }
}
