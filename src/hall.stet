// The hall, and the tables and chairs that stand in it.
import ./grid { Area }

// A wall's length in squares. The longest is 600 m.
pub type Side = Int where 1 <= it <= 1000

pub type Hall { pub readonly width: Side, pub readonly depth: Side }

pub fn Hall.empty(width: Side, depth: Side) -> Hall { Hall { width, depth } }

pub fn Hall.floor(self) -> Area {
  Area { left: 0, top: 0, right: @width - 1, bottom: @depth - 1 }
}
