// Places in the valley, and how long thunder takes between them. Distances are in whole paces, and
// times are in whole milliseconds.

pub const valley_length = 1600
pub const valley_breadth = 1000

// This is the one speed at which all thunder travels.
pub const ms_per_pace = 10

// No thunder takes longer than this to cross the valley.
pub const crossing_ms = 19_000

pub type Along = Int where 0 <= it <= valley_length
pub type Across = Int where 0 <= it <= valley_breadth
pub data Place { x: Along, y: Across }

pub const hill = Place { x: 400, y: 300 }
pub const porch = Place { x: 1188, y: 735 }

// Where a touch lands. In some windows that can be beyond the valley's edge.
pub data Spot { x: Int, y: Int }

// The straight distance, rounded down. It's inline so that the storm, which asks it of two places
// for every ring, doesn't pay for guards that only a far-off spot needs.
pub inline fn Spot.paces_to(self, place: Place) -> Int {
  spec squared = (@x - place.x) * (@x - place.x) + (@y - place.y) * (@y - place.y)
  claim result >= 0 and result * result <= squared < (result + 1) * (result + 1)

  (along, across) = (@x - place.x, @y - place.y)
  (along * along + across * across).isqrt()
}

pub fn paces_between(a: Place, b: Place) -> Int { Spot { x: a.x, y: a.y }.paces_to(b) }

pub fn travel_ms(from: Place, to: Place) -> Int {
  claim 0 <= result <= crossing_ms

  paces_between(from, to) * ms_per_pace
}

claim travel_ms(hill, porch) == 9000
