const area = Room { center: Point { x: 500, y: 300 }, half_width: 500, half_height: 300 }

fn label_at(x: Int, y: Int) -> Label {
  Label {
    anchor: Point { x, y },
    home: Room { center: Point { x, y: y + 25 }, half_width: 40, half_height: 12 },
  }
}

fn line(x1: Int, y1: Int, x2: Int, y2: Int) -> Stroke {
  Stroke { from: Point { x: x1, y: y1 }, to: Point { x: x2, y: y2 }, margin: 2 }
}

test "a slanted line meets only the rooms that it passes through" {
  (x, y, meets) = each((150, 150, true), (190, 105, false), (110, 195, false), (250, 250, false))
  room = Room { center: Point { x, y }, half_width: 20, half_height: 10 }
  expect line(100, 100, 200, 200).meets(room) == meets
  expect line(200, 200, 100, 100).meets(room) == meets
}

test "a name that's in nobody's way stays at home, even after one that stands aside" {
  labels = [label_at(300, 300), label_at(340, 300), label_at(400, 300)]
  rooms = place(labels, area, [], 60)
  expect rooms[0] == labels[0].home and rooms[2] == labels[2].home
  expect rooms[1] is some(room) and room != labels[1].home and labels[1].gap(room) < 20.0
}

test "a name leaves a line that runs through its home, and stays near if there's no clear ground" {
  (label, through) = (label_at(300, 300), line(0, 325, 1000, 325))
  expect place([label], area, [through], 60)[0] is some(room) and not through.meets(room)
  hatching = List.filled_by(60, at => line(0, 10 * at, 1000, 10 * at))
  expect place([label], area, hatching, 60)[0] is some(room) and label.gap(room) <= 60.0
}

test "twelve names all find room, even on one spot or in a corner" (
  x: u16,
  y: u16,
  nudges: [(i8, i8); 12],
) {
  spread = each(0, 1)
  labels = nudges.map(((dx, dy)) => {
    label_at(
      (Int(x) % 1000 + spread * Int(dx)).clamp(0, 1000),
      (Int(y) % 600 + spread * Int(dy)).clamp(0, 600),
    )
  })

  expect place(labels, area, [], 60).all(room => room is not none)
}

test "a name that has no room anywhere near is left out" {
  expect place(List.filled(200, label_at(0, 0)), area, [], 60).last() == some(none)
}

test "twelve names in the very corner go as far as they must" {
  labels = [label_at(0, 0), label_at(26, 0), label_at(0, 1)] + List.filled(9, label_at(0, 0))
  expect place(labels, area, [], 60).all(room => room is not none)
}
