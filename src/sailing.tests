const origin = Position { east: 0, north: 0 }

test "a knot is 1852 metres an hour, and a part of a minute counts as a whole one" {
  expect sailing_minutes(20, origin, origin) == 0
  expect sailing_minutes(20, origin, Position { east: 18_520, north: 0 }) == 30
  expect sailing_minutes(20, origin, Position { east: 18_520, north: 1 }) == 31
  expect sailing_minutes(12.5, Position { east: -3 * 1852, north: 4 * 1852 }, origin) == 24
}

test "a leg takes no longer than rounding needs" (speed: Knots, from: Position, to: Position) {
  metres = F64(to.east - from.east).hypot(F64(to.north - from.north))
  metres_a_minute = F64(speed) * 1852.0 / 60.0
  expect F64(sailing_minutes(speed, from, to)) < (metres + 1.0) / metres_a_minute + 1.0
}

test "a detour is never quicker" (speed: Knots, a: Position, b: Position, c: Position) {
  expect sailing_minutes(speed, a, c) <= sailing_minutes(speed, a, b) + sailing_minutes(speed, b, c)
}
