// The floor is a grid of squares. A square is as wide as one place setting, and holds one chair.

pub const square_cm = 60

// x counts eastward and y southward, from the hall's north-west corner.
pub data Square { x: Int, y: Int }

pub table Direction | dx: Int | dy: Int {
  north             | 0       | -1
  east              | 1       | 0
  south             | 0       | 1
  west              | -1      | 0
}

// A quarter turn clockwise.
pub table Direction.turned(self) -> Direction {
  :north => :east
  :east  => :south
  :south => :west
  :west  => :north
}

pub fn Direction.opposite(self) -> Direction { @turned().turned() }

// A quarter turn clockwise.
pub fn Square.turned(self, pivot: Square) -> Square {
  Square { x: pivot.x - (@y - pivot.y), y: pivot.y + (@x - pivot.x) }
}

pub fn Square.step(self, direction: Direction, count: Int = 1) -> Square {
  Square { x: @x + direction.dx * count, y: @y + direction.dy * count }
}

pub fn Square.distance_squared(self, other: Square) -> Int {
  (dx, dy) = (@x - other.x, @y - other.y)
  dx * dx + dy * dy
}

// The square of the distance in centimetres, from the middle of one to the middle of the other.
pub fn Square.cm_squared_to(self, other: Square) -> Int {
  @distance_squared(other) * square_cm * square_cm
}

// Whether the two share an edge.
pub spec fn are_adjacent(a: Square, b: Square) -> Bool {
  (a.x == b.x and (a.y - b.y).abs() == 1) or (a.y == b.y and (a.x - b.x).abs() == 1)
}

// A rectangle of squares, which includes all four of these edges.
pub data Area { left: Int, top: Int, right: Int, bottom: Int } where left <= right and top <= bottom

pub fn Area.between(a: Square, b: Square) -> Area {
  Area { left: min(a.x, b.x), top: min(a.y, b.y), right: max(a.x, b.x), bottom: max(a.y, b.y) }
}

pub fn Area.has(self, square: Square) -> Bool {
  @left <= square.x <= @right and @top <= square.y <= @bottom
}

pub fn Area.encloses(self, other: Area) -> Bool {
  claim result == every square: Square { not other.has(square) or @has(square) }

  spec corners = [
    Square { x: other.left, y: other.top },
    Square { x: other.right, y: other.bottom },
  ]
  prove other.has(corners[0]) and other.has(corners[1])

  @left <= other.left and other.right <= @right and @top <= other.top and other.bottom <= @bottom
}

pub fn Area.overlaps(self, other: Area) -> Bool {
  claim result == any square: Square { @has(square) and other.has(square) }

  spec corner = Square { x: max(@left, other.left), y: max(@top, other.top) }
  prove (@has(corner) and other.has(corner))
    == (max(@left, other.left) <= min(@right, other.right)
      and max(@top, other.top) <= min(@bottom, other.bottom))

  @left <= other.right and other.left <= @right and @top <= other.bottom and other.top <= @bottom
}

// Whether the two share some length of an edge. A corner isn't enough.
pub fn Area.touches(self, other: Area) -> Bool {
  claim result == any a: Square {
    any b: Square { @has(a) and other.has(b) and (a == b or are_adjacent(a, b)) }
  }

  spec ours = @nearest(Square { x: other.left, y: other.top })
  spec theirs = other.nearest(ours)
  prove @has(ours) and other.has(theirs)

  Area { ..self, left: @left - 1, right: @right + 1 }.overlaps(other)
    or Area { ..self, top: @top - 1, bottom: @bottom + 1 }.overlaps(other)
}

pub fn Area.including(self, other: Area) -> Area {
  Area {
    left: min(@left, other.left),
    top: min(@top, other.top),
    right: max(@right, other.right),
    bottom: max(@bottom, other.bottom),
  }
}

// The angle from the middle of this area, which grows clockwise from the west.
pub fn Area.angle_to(self, square: Square) -> F64 {
  F64(2 * square.y - @top - @bottom).atan2(F64(2 * square.x - @left - @right))
}

// The square of this area that's nearest to the given one.
pub fn Area.nearest(self, square: Square) -> Square {
  Square { x: max(@left, min(square.x, @right)), y: max(@top, min(square.y, @bottom)) }
}

// Rounds down to a tenth of a metre.
pub fn metres(cm: Int) -> Text { "{cm / 100}.{cm / 10 % 10} m" }

expect metres(3 * square_cm) == "1.8 m" and metres(299) == "2.9 m"

pub type Metres = Decimal(2)

// A length in metres as it would be typed, with nothing rounded away.
pub fn typed_metres(cm: Int) -> Text { Metres.units(cm).text().without_trailing_zeros() }

expect [600, 250, 361, 100_000].map(cm => typed_metres(cm)) == ["6", "2.5", "3.61", "1000"]
