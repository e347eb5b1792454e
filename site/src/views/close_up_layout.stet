// Where things go in the close-up. The ground shrinks to fit a thicket, and the words on it don't.
import ../rules/plot { Spot }
import ./labels { Point, Room }

// The picture's own units, which are centimeters until it pulls back.
pub const width = 775
pub const height = 310

pub const tag_radius = 24

// No stem is drawn nearer than this to the picture's edge.
const margin = 35

// The ground that's in the picture: its north-west corner, and its centimeters from north to south.
pub data Frame { left: Int, top: Int, depth: Int } where depth >= height

// It's centered on the mother if every stem then shows. Otherwise it slides, and then pulls back,
// as far as it must.
pub fn Frame.around(mother: Spot, stems: [Spot]) -> Frame {
  (xs, ys) = (stems.map(spot => spot.x), stems.map(spot => spot.y))
  (west, east) = (xs.min() else mother.x, xs.max() else mother.x)
  (north, south) = (ys.min() else mother.y, ys.max() else mother.y)
  depth = max(height, max(depth_for(east - west, width), depth_for(south - north, height)))
  Frame {
    left: edge(mother.x, west, east, width, depth),
    top: edge(mother.y, north, south, height, depth),
    depth,
  }
}

// The depth at which `span` centimeters fit along a side of the picture, within its margins.
fn depth_for(span: Int, side: Int) -> Int { (span * height).ceil_div(side - 2 * margin) }

fn edge(middle: Int, low: Int, high: Int, side: Int, depth: Int) -> Int {
  (length, border) = (side * depth / height, margin * depth / height)
  min(max(middle - length / 2, high + border - length), low - border)
}

pub fn Frame.point(self, spot: Spot) -> Point {
  Point { x: (spot.x - @left) * height / @depth, y: (spot.y - @top) * height / @depth }
}

// Anything that's drawn in centimeters inside this transform lies on the ground.
pub fn Frame.on_the_ground(self) -> Text {
  "scale({(F64(height) / F64(@depth)).to_fixed(4)}) translate({-@left} {-@top})"
}

fn is_free(room: Room, taken: [Room]) -> Bool {
  room.half_width <= room.center.x <= width - room.half_width
    and room.half_height <= room.center.y <= height - room.half_height
    and taken.all(other => room.is_clear_of(other))
}

pub const north_mark = Point { x: width - 40, y: 24 }
const north_room = Room { center: north_mark, half_width: 30, half_height: 18 }

fn tag_room(center: Point) -> Room {
  Room { center, half_width: tag_radius + 2, half_height: tag_radius + 2 }
}

// A tag goes on its stem, or as near as there's room. The eldest stem's is placed first.
pub fn place_tags(stems: [Point]) -> List<Point> {
  claim result.size == stems.size
  claim every tag in result {
    tag_radius < tag.x < width - tag_radius and tag_radius < tag.y < height - tag_radius
  }

  claim every later in 0..result.size {
    every earlier in 0..later {
      (result[later].x - result[earlier].x).abs() > 2 * tag_radius
        or (result[later].y - result[earlier].y).abs() > 2 * tag_radius
    }
  }

  var tags = List<Point>()
  for stem in stems {
    tags.push(nearest_free(stem, [north_room] + tags.map(tag_room)))
  }

  tags
}

const grid_step = 10

fn nearest_free(wanted: Point, taken: [Room]) -> Point {
  claim is_free(tag_room(result), taken)

  if is_free(tag_room(wanted), taken) { return wanted }
  var best: Point? = none, least = Int.max_value()
  for x in 0..width by grid_step {
    for y in 0..height by grid_step {
      squared = (x - wanted.x) * (x - wanted.x) + (y - wanted.y) * (y - wanted.y)
      if squared < least and is_free(tag_room(Point { x, y }), taken) {
        best = Point { x, y }
        least = squared
      }
    }
  }

  best else panic("each of a clump's nine tags blocks at most 121 of some 1,800 places")
}

// A name is given room for letters as wide as those of the widest usual font.
const letter_width = 17
const name_rise = 32

pub data Name { words: Text, at: Point }

fn Name.room(self) -> Room {
  Room { center: @at, half_width: (@words.size * letter_width + 8) / 2, half_height: 18 }
}

// Each name goes above its clump, and slides in from the picture's sides. It's left out if its
// clump is off to one side, or if it would be cut off or meet other words.
pub fn place_names(clumps: [Name], tags: [Point]) -> List<Name> {
  claim every at, name in result {
    is_free(name.room(), [north_room] + tags.map(tag_room) + result[..at].map(it => it.room()))
  }

  var names = List<Name>()
  for clump in clumps {
    if not 0 <= clump.at.x <= width { continue }
    half_width = clump.room().half_width
    x = min(max(clump.at.x, half_width), width - half_width)
    name = Name { ..clump, at: Point { x, y: clump.at.y - name_rise } }
    if is_free(name.room(), [north_room] + tags.map(tag_room) + names.map(it => it.room())) {
      names.push(name)
    }
  }

  names
}
