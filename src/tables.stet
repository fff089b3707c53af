// Works out which pieces make up each table. Nothing is stored when pieces are joined, so pulling
// one away splits the table again.
import ./piece { Piece, PieceId }

// The tables are numbered from 1 with no gaps, in the order of their oldest pieces.
pub data Table { number: Size, name: Text, pieces: List<PieceId> }

pub type Tables { pub readonly all: List<Table> = [], index_of: Map<PieceId, Size> = Map() }

pub fn Table.title(self) -> Text {
  if @name.is_empty() { "Table {@number}" } else { "Table {@number}: {@name}" }
}

// A table has the name of its oldest piece that has one.
pub fn Tables.new(pieces: Map<PieceId, Piece>) -> Tables {
  var tables = Tables {}, index_of_group = Map<Size, Size>()
  ids = pieces.keys()
  for position, group in groups(pieces.values()) {
    id = ids[position]
    index = index_of_group.get_or_insert(group, tables.all.size)
    if index == tables.all.size {
      tables.all.push(Table { number: index + 1, name: "", pieces: [] })
    }

    edit joined = tables.all[index]
    joined.pieces.push(id)
    if joined.name.is_empty() { joined.name = pieces[id].name }
    tables.index_of[id] = index
  }

  tables
}

pub fn Tables.with_piece(self, id: PieceId) -> read Table {
  @all[@index_of.get(id) else panic("the piece is in this hall")]
}

// Whether both pieces are in this hall, and are parts of one table.
pub fn Tables.are_joined(self, a: PieceId, b: PieceId) -> Bool {
  @index_of.get(a) is some(index) and @index_of.get(b) == index
}

fn are_pushed_together(a: Piece, b: Piece) -> Bool {
  a.shape is :long(_) and b.shape is :long(_) and a.top().touches(b.top())
}

// Gives each piece a number, which is the same for all the pieces of one table.
fn groups(pieces: [Piece]) -> List<Size> {
  claim result.size == pieces.size
  claim every i in 0..pieces.size { is_grouped(pieces, result, i, i) }

  var labels = List<Size>.filled_by(pieces.size, index => index)
  for i, piece in pieces {
    invariant labels.size == pieces.size and every k in 0..i { is_grouped(pieces, labels, k, k) }

    for j, earlier in pieces[..i] {
      invariant labels.size == pieces.size and every k in 0..i { is_grouped(pieces, labels, k, k) }
      invariant is_grouped(pieces, labels, i, j)

      if are_pushed_together(piece, earlier) {
        (kept, merged) = (labels[j], labels[i])
        labels = labels.map(label => if label == merged { kept } else { label })
      }
    }
  }

  labels
}

// Whether piece i has the label of each of the first `count` pieces that it's pushed against.
spec fn is_grouped(pieces: [Piece], labels: [Size], i: Int, count: Int) -> Bool {
  every j in 0..count {
    if are_pushed_together(pieces[i], pieces[j]) { labels[i] == labels[j] }
  }
}
