import ./hall { Pieces }
import ./plan { Plan }
import ./samples { long }

// The digits on the screen when that piece is the table with this number. The others are out of
// sight.
fn number_drawn(shown: Piece, number: Int) -> Text {
  var pieces: Pieces = Map()
  for id in 1..number { pieces[PieceId(id)] = long(id % 50 * 2, 20 + id / 50 * 2, 1) }
  pieces[PieceId(number)] = shown

  var frame = Frame.new((50, 15))
  draw(edit frame, App(Plan(Hall(100, 100, pieces))))
  var digits = ""
  for char in frame.text().chars {
    if char.is_digit() or char == '…' { digits.push_char(char) }
  }

  digits
}

test "table 123 isn't drawn as table 12" { expect number_drawn(long(8, 8, 3, :south), 123) == "1…" }
