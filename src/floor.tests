import ./grid { Direction }
import ./hall { Pieces }
import ./plan { Plan }
import ./samples { cousins, long, round }

// The digits on the screen when that piece is the table with this number. The others are out of
// sight.
fn number_drawn(shown: Piece, number: Int) -> Text {
  var pieces: Pieces = Map()
  for id in 1..number { pieces[PieceId(id)] = long(id % 50 * 2, 20 + id / 50 * 2, 1) }
  pieces[PieceId(number)] = shown

  var frame = Frame.new((50, 15))
  draw(edit frame, App(Plan(Hall(100, 100, pieces))))
  var digits = ""
  for char in frame.text().chars {
    if char.is_digit() or char == '…' { digits.push_char(char) }
  }

  digits
}

test "table 123 isn't drawn as table 12" { expect number_drawn(long(8, 8, 3, :south), 123) == "1…" }

test "on any piece, a table's number is whole, or is marked as cut where it can't fit" {
  number = each(1, 12, 99, 100, 123, 1234)
  shown = if each(true, false) { round(8, 8) } else { long(8, 8, each(1..4), each(Direction.all)) }
  has_room = number < 100 or shown.top().left < shown.top().right
  expect number_drawn(shown, number) == if has_room { "{number}" } else { "1…" }
}

test "a reserved table is shaded, even if it's a single square" {
  shown = each(round(8, 8), long(8, 8, 3, :south), long(8, 8, 1))
  is_reserved = each(true, false)
  var frame = Frame.new((50, 15))
  draw(edit frame, App(Plan(samples.hall_of([Piece { ..shown, is_reserved }]))))
  expect frame.text().contains("▒1") == is_reserved
}

test "the chairs of two who are too near are red, and nobody else's is" {
  var frame = Frame.new((50, 15))
  draw(edit frame, App(cousins()))
  runs = frame.runs().flat_map(row => row)
  expect runs.filter(run => run.style.color is :red).map(run => run.text) == ["AL", "CM"]
}
