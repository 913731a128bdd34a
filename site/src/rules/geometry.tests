import math { pi }

expect aim_along(vec2(0.0, 2.0)) == 90
expect aim_along(vec2(1.0, -1.0)) == 315
expect aim_along(vec2(1000.0, -1.0)) == 0

test "a quarter turn takes two squares to the right to two tiles up" {
  projection = Projection {
    chalk: Point { x: 1000, y: 1000 },
    desk: Point { x: 5_000_000, y: 3_000_000 },
    turn: Turn.by(pi / 2.0),
  }

  expect projection.onto_floor(Point { x: 3000, y: 1000 }) == Point { x: 5_000_000, y: 5_000_000 }
  expect projection.onto_floor(Point { x: 1000, y: 2000 }) == Point { x: 4_000_000, y: 3_000_000 }
}

test "every turn is within a twentieth of a degree of its angle" {
  for tenths in -1799..1800 {
    degrees = F64(tenths) / 10.0
    turn = Turn.by(degrees.to_radians())
    expect F64(turn.sin).atan2(F64(turn.cos)).to_degrees().is_near(degrees, 0.05)
  }
}
