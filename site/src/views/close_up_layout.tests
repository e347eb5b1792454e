test "a frame takes in every stem, wherever they stand" (mother: Spot, others: List<Spot>) {
  frame = Frame.around(mother, [mother] + others)
  for spot in [mother] + others { expect is_free(tag_room(frame.point(spot)), []) }
}

test "nine tags find room near their stems, even on one spot" (spot: Spot, offsets: [(i8, i8); 9]) {
  spread = each(0, 1)
  stems = offsets.map(((x, y)) => {
    Point { x: spot.x % width + spread * Int(x), y: spot.y % height + spread * Int(y) }
  })

  for at, tag in place_tags(stems) {
    expect (tag.x - stems[at].x).abs() < 350 and (tag.y - stems[at].y).abs() < 350
  }
}

test "only a tag that has no room stands aside, and on the side where its stem is" {
  stems = [Point { x: 300, y: 150 }, Point { x: 330, y: 150 }, Point { x: 303, y: 77 }]
  expect place_tags(stems) == [stems[0], Point { x: 360, y: 150 }, stems[2]]
}

test "a name slides in from the side, and is left out where it has no room" {
  (x, y, placed) = each(
    (400, 100, some(Point { x: 400, y: 68 })),
    (770, 200, some(Point { x: 729, y: 168 })),
    (790, 200, none),  // Its clump is out of the picture.
    (400, 40, none),   // Its top would be cut off.
    (720, 70, none),   // It would meet the north mark.
    (150, 200, none),  // It would meet the tag.
  )

  names = place_names([Name { words: "Izuba", at: Point { x, y } }], [Point { x: 100, y: 150 }])
  expect names.first()?.at == placed
}
