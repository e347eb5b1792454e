// Places on the hillside, in centimeters from its north-west corner. North is uphill.
import json { Json }

pub const width = 2200
pub const depth = 1300

// Nothing grows right against the hedge.
pub const margin = 50

pub data Spot { x: Int, y: Int }
  where margin <= x <= width - margin and margin <= y <= depth - margin

pub Spot is Json

// Returns none for a place that's off the plot.
pub fn Spot.at(x: Int, y: Int) -> Spot? {
  if margin <= x <= width - margin and margin <= y <= depth - margin { Spot { x, y } } else { none }
}

pub fn Spot.nearest(x: Int, y: Int) -> Spot {
  Spot { x: x.clamp(margin, width - margin), y: y.clamp(margin, depth - margin) }
}

pub fn Spot.squared_distance(self, other: Spot) -> Int {
  (@x - other.x) * (@x - other.x) + (@y - other.y) * (@y - other.y)
}

pub fn Spot.is_within(self, centimeters: Int, other: Spot) -> Bool {
  @squared_distance(other) < centimeters * centimeters
}

pub fn Spot.meters_to(self, other: Spot) -> F64 { F64(@squared_distance(other)).sqrt() / 100.0 }

// A shoot comes up one stride from its parent.
pub table Direction | label: Str   | dx: Int | dy: Int {
  north             | "north"      | 0       | -90
  north_east        | "north-east" | 64      | -64
  east              | "east"       | 90      | 0
  south_east        | "south-east" | 64      | 64
  south             | "south"      | 0       | 90
  south_west        | "south-west" | -64     | 64
  west              | "west"       | -90     | 0
  north_west        | "north-west" | -64     | -64
}

// The compass point that's nearest to the way from here to `other`.
pub fn Spot.direction_to(self, other: Spot) -> Direction {
  Direction.all.max_by(way => way.dx * (other.x - @x) + way.dy * (other.y - @y))
    else panic("there are eight directions")
}
