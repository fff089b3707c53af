import ./grid { Direction }
import ./hall { Hall }
import ./samples { Sketch, hall_of, long, round, sketched_hall }

fn ids_by_table(pieces: [Piece]) -> List<List<Int>> {
  hall_of(pieces).tables.all.map(joined => joined.pieces.map(id => Int(id)))
}

test "long pieces join end to end, side by side and in a T" {
  expect ids_by_table([long(3, 3), each(long(6, 3), long(5, 4), long(4, 4, 3, :south))]) == [[1, 2]]
}

test "a gap, a shared corner or a round piece doesn't make a join" {
  expect ids_by_table([long(3, 3), each(long(7, 3), long(6, 4), round(7, 3))]) == [[1], [2]]
}

test "a piece that fills a gap makes one table of three, and the numbers close up" {
  pieces = [long(1, 1), long(7, 1), round(5, 8), long(4, 1)]
  expect ids_by_table(pieces) == [[1, 2, 4], [3]]
  expect hall_of(pieces).tables.with_piece(PieceId(3)).title() == "Table 2"
}

test "a joined table keeps the oldest name" {
  hall =
    hall_of([long(1, 1), Piece { ..long(4, 1), name: "Top" }, Piece { ..long(7, 1), name: "Kids" }])
  expect hall.tables.all.map(joined => joined.title()) == ["Table 1: Top"]
}

// The pieces that an ant could walk to, over the tops of long pieces.
fn reachable(hall: Hall, start: PieceId) -> Set<PieceId> {
  var found = Set.of([start]), seen = Set<Square>(), waiting: List<Square> = [hall.pieces[start].at]
  while waiting.pop() is some(square) {
    id = hall.piece_at(square) else continue
    if hall.pieces[id].shape is :long(_) and seen.add(square) {
      _ = found.add(id)
      for way in Direction.all { waiting.push(square.step(way)) }
    }
  }

  found
}

test "a table is all that can be reached without leaving the tablecloth" (sketches: List<Sketch>) {
  hall = sketched_hall(sketches)
  for id, _ in hall.pieces {
    expect Set.of(hall.tables.with_piece(id).pieces) == reachable(hall, id)
  }

  expect hall.tables.all.sum(joined => joined.pieces.size) == hall.pieces.size
}
