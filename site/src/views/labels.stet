// Finds room for names in a picture, so that each is near what it names and none covers another.

pub data Point { x: Int, y: Int }

fn Point.distance_to(self, other: Point) -> F64 {
  F64((@x - other.x) * (@x - other.x) + (@y - other.y) * (@y - other.y)).sqrt()
}

// The room that some words take up.
pub data Room { center: Point, half_width: Int, half_height: Int }

pub fn Room.is_clear_of(self, other: Room) -> Bool {
  (@center.x - other.center.x).abs() >= @half_width + other.half_width
    or (@center.y - other.center.y).abs() >= @half_height + other.half_height
}

fn Room.is_inside(self, area: Room) -> Bool {
  (@center.x - area.center.x).abs() + @half_width <= area.half_width
    and (@center.y - area.center.y).abs() + @half_height <= area.half_height
}

pub fn Room.grown_by(self, margin: Int) -> Room {
  Room { ..self, half_width: @half_width + margin, half_height: @half_height + margin }
}

pub fn Room.nearest_to(self, point: Point) -> Point {
  Point {
    x: point.x.clamp(@center.x - @half_width, @center.x + @half_width),
    y: point.y.clamp(@center.y - @half_height, @center.y + @half_height),
  }
}

// A line that names should keep off, by `margin` on each side. A dot is one that has no length.
pub data Stroke { from: Point, to: Point, margin: Int }

// They meet unless they're apart sideways, or up and down, or across the line.
fn Stroke.meets(self, words: Room) -> Bool {
  room = words.grown_by(@margin)
  (dx, dy) = (@to.x - @from.x, @to.y - @from.y)
  (x, y) = (room.center.x - @from.x, room.center.y - @from.y)
  (2 * x - dx).abs() <= 2 * room.half_width + dx.abs()
    and (2 * y - dy).abs() <= 2 * room.half_height + dy.abs()
    and (x * dy - y * dx).abs() <= room.half_width * dy.abs() + room.half_height * dx.abs()
}

// `anchor` is what it names, and `home` is where it goes if nothing is in the way.
pub data Label { anchor: Point, home: Room }

pub fn Label.gap(self, room: Room) -> F64 { @anchor.distance_to(room.nearest_to(@anchor)) }

// The line from the anchor to a label that has stood aside.
fn Label.leader(self, room: Room) -> Stroke {
  Stroke { from: @anchor, to: room.nearest_to(@anchor), margin: 0 }
}

fn fits(room: Room, area: Room, taken: [Room?]) -> Bool {
  room.is_inside(area) and taken.all(other => other?.is_clear_of(room) else true)
}

// Gives each label a room in `area`, off the `ink` if there's such a place within `reach` of its
// anchor. One that has no room at all there goes further, and gets none if that fails too.
pub fn place(labels: [Label], area: Room, ink: [Stroke], reach: Int) -> List<Room?> {
  claim result.size == labels.size
  claim every at, found in result {
    if found is some(room) {
      room.is_inside(area) and room == Room { ..labels[at].home, center: room.center }
    }
  }

  claim are_apart(result)

  // Those that can stay at home go first, so that one which stands aside doesn't push them out.
  var rooms: List<Room?> = List.filled(labels.size, none), strokes: List<Stroke> = ink
  for at, label in labels {
    invariant are_apart(rooms)

    if fits(label.home, area, rooms) and not ink.any(it => it.meets(label.home)) {
      rooms[at] = label.home
    }
  }

  for at, label in labels {
    invariant are_apart(rooms)

    if rooms[at] is not none { continue }
    room = best_room(label, area, rooms, strokes, reach)
      else best_room(label, area, rooms, strokes, 3 * reach)
      else best_room(label, area, rooms, strokes, 6 * reach)
      else continue
    rooms[at] = room
    strokes.push(label.leader(room))
  }

  rooms
}

spec fn are_apart(rooms: [Room?]) -> Bool {
  every at, one in rooms {
    every other_at, other in rooms {
      if at != other_at and one is some(a) and other is some(b) {
        (a.center.x - b.center.x).abs() >= a.half_width + b.half_width
          or (a.center.y - b.center.y).abs() >= a.half_height + b.half_height
      }
    }
  }
}

const steps_in_reach = 10

// The best room hides the fewest strokes and has its leader under the fewest names. After that,
// it's near its anchor, and not far from its home.
fn best_room(label: Label, area: Room, taken: [Room?], ink: [Stroke], reach: Int) -> Room? {
  claim if result is some(room) {
    fits(room, area, taken) and room == Room { ..label.home, center: room.center }
  }

  (home, anchor, step) = (label.home, label.anchor, reach / steps_in_reach)
  (across, down) = (home.half_width + reach, home.half_height + reach)
  around = Room {
    center: anchor,
    half_width: across + home.half_width,
    half_height: down + home.half_height,
  }

  strokes = ink.filter(it => it.meets(around))
  neighbors = taken.filter_map(it => it).filter(it => not it.is_clear_of(around))

  var best: Room? = none, least = (Int.max_value(), 0.0)
  for column in -(across / step)..=across / step {
    for row in -(down / step)..=down / step {
      room = Room {
        ..home,
        center: Point { x: anchor.x + column * step, y: anchor.y + row * step },
      }

      distance = max(label.gap(room), label.gap(home)) + room.center.distance_to(home.center) / 3.0
      if (0, distance) >= least or not fits(room, area, taken) { continue }
      faults =
        strokes.count(it => it.meets(room)) + neighbors.count(it => label.leader(room).meets(it))
      if (faults, distance) < least {
        best = room
        least = (faults, distance)
      }
    }
  }

  best
}
