const middle = Spot { x: 1000, y: 600 }

expect Spot.at(50, 1250) == Spot { x: 50, y: 1250 }
expect Spot.at(49, 600) is none and Spot.at(1000, 1251) is none
expect Spot.nearest(-5, 9000) == Spot { x: 50, y: 1250 }
expect middle.meters_to(Spot { x: 1300, y: 1000 }) == 5.0
expect middle.is_within(501, Spot { x: 1300, y: 1000 })
expect not middle.is_within(500, Spot { x: 1300, y: 1000 })
expect middle.direction_to(Spot { x: 1010, y: 100 }) == :north

test "a stride in each direction is named for it" {
  for way in Direction.all {
    expect middle.direction_to(Spot { x: middle.x + way.dx, y: middle.y + way.dy }) == way
  }
}
