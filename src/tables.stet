// Works out which pieces make up each table. Nothing is stored when pieces are joined, so pulling
// one away splits the table again.
import ./grid { Square, are_adjacent }
import ./piece { Piece, PieceId, covers }

// The tables are numbered from 1 with no gaps, in the order of their oldest pieces.
pub data Table { number: Size, name: Text, pieces: List<PieceId> }

pub type Tables { pub readonly all: List<Table> = [], index_of: Map<PieceId, Size> = Map() }
  claim are_indexed(@all, @index_of)

// No table is empty, and each piece is listed once, in the table that the index gives for it.
spec fn are_indexed(all: [Table], index_of: Map<PieceId, Size>) -> Bool {
  (every id, index in index_of { index < all.size and all[index].pieces.count_of(id) == 1 })
    and (every index, joined in all {
      joined.number == index + 1
        and joined.pieces.size > 0
        and every id in joined.pieces { index_of.get(id) == index }
    })
}

// Each piece is in a table, and two are in the same one exactly when a chain of joins leads from
// one to the other. The last part says that by its opposite: if some of the pieces can be set apart
// from the rest without breaking a join, no table has pieces on both sides.
pub spec fn Tables.are_made_of(self, pieces: Map<PieceId, Piece>) -> Bool {
  (every id: PieceId { @index_of.has(id) == pieces.has(id) })
    and (every a, first in pieces {
      every b, second in pieces {
        if are_pushed_together(first, second) { @are_joined(a, b) }
      }
    })
    and (every side: Set<PieceId> {
      if breaks_no_join(side, pieces) {
        every a, _ in pieces {
          every b, _ in pieces {
            if @are_joined(a, b) { side.has(a) == side.has(b) }
          }
        }
      }
    })
}

spec fn breaks_no_join(side: Set<PieceId>, pieces: Map<PieceId, Piece>) -> Bool {
  every a, first in pieces {
    every b, second in pieces {
      if are_pushed_together(first, second) { side.has(a) == side.has(b) }
    }
  }
}

pub fn Table.title(self) -> Text {
  if @name.is_empty() { "Table {@number}" } else { "Table {@number}: {@name}" }
}

// A table has the name of its oldest piece that has one.
pub fn Tables.new(pieces: Map<PieceId, Piece>) -> Tables {
  claim result.are_made_of(pieces)

  var all = List<Table>(), index_of = Map<PieceId, Size>(), index_of_label = Map<Size, Size>()
  ids = pieces.keys()
  labels = table_labels(pieces)
  for position, id in ids {
    invariant are_indexed(all, index_of)
    invariant every other: PieceId { index_of.has(other) == ids[..position].has(other) }
    invariant every done in 0..position {
      index_of_label.get(labels[done]) == index_of.get(ids[done])
    }

    invariant every a, first in index_of_label {
      first < all.size and every b, second in index_of_label { a == b or first != second }
    }

    name = pieces[id].name
    if index_of_label.get(labels[position]) is some(index) {
      all[index].pieces.push(id)
      if all[index].name.is_empty() { all[index].name = name }
      index_of[id] = index
    } else {
      index_of_label[labels[position]] = all.size
      index_of[id] = all.size
      all.push(Table { number: all.size + 1, name, pieces: [id] })
    }
  }

  prove every i in 0..ids.size {
    every j in 0..ids.size {
      (index_of.get(ids[i]) == index_of.get(ids[j])) == (labels[i] == labels[j])
    }
  }

  Tables { all, index_of }
}

pub fn Tables.with_piece(self, id: PieceId) -> read Table {
  claim @all.get(result.number - 1) == result and result.pieces.has(id)

  @all[@index_of.get(id) else panic("the piece is in this hall")]
}

// Whether both pieces are in this hall, and are parts of one table.
pub fn Tables.are_joined(self, a: PieceId, b: PieceId) -> Bool {
  claim result == any joined in @all { joined.pieces.has(a) and joined.pieces.has(b) }

  @index_of.get(a) is some(index) and @index_of.get(b) == index
}

fn are_pushed_together(a: Piece, b: Piece) -> Bool {
  // Both are long, and their tops meet along an edge. In a hall, no two tops share a square.
  claim result
    == (a.shape is :long(_) and b.shape is :long(_) and any first: Square {
      any second: Square {
        covers(a, first) and covers(b, second) and (first == second or are_adjacent(first, second))
      }
    })

  a.shape is :long(_) and b.shape is :long(_) and a.top().touches(b.top())
}

// Gives each piece a number, which is the same for all the pieces of one table.
fn table_labels(by_id: Map<PieceId, Piece>) -> List<Size> {
  claim result.size == by_id.size
  claim every i in 0..by_id.size { shares_labels(by_id.values(), result, i, i) }
  claim keeps_sides_apart(by_id, result)

  pieces = by_id.values()
  var labels = List<Size>.filled_by(pieces.size, index => index)
  for i, piece in pieces {
    invariant labels.size == pieces.size and every k in 0..i { shares_labels(pieces, labels, k, k) }
    invariant keeps_sides_apart(by_id, labels)

    for j, earlier in pieces[..i] {
      invariant labels.size == pieces.size
        and every k in 0..i { shares_labels(pieces, labels, k, k) }
      invariant shares_labels(pieces, labels, i, j)
      invariant keeps_sides_apart(by_id, labels)

      if are_pushed_together(piece, earlier) {
        (kept, merged) = (labels[j], labels[i])
        labels = labels.map(label => if label == merged { kept } else { label })
      }
    }
  }

  labels
}

// Whether pieces share a label only if they can't be set apart without breaking a join.
spec fn keeps_sides_apart(pieces: Map<PieceId, Piece>, labels: [Size]) -> Bool {
  ids = pieces.keys()
  labels.size == ids.size and every side: Set<PieceId> {
    if breaks_no_join(side, pieces) {
      every i in 0..ids.size {
        every j in 0..ids.size {
          if labels[i] == labels[j] { side.has(ids[i]) == side.has(ids[j]) }
        }
      }
    }
  }
}

// Whether piece i has the label of each of the first `count` pieces that it's pushed against.
spec fn shares_labels(pieces: [Piece], labels: [Size], i: Int, count: Int) -> Bool {
  every j in 0..count {
    if are_pushed_together(pieces[i], pieces[j]) { labels[i] == labels[j] }
  }
}
