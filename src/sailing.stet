// How long the boat takes between two places. It sails in straight lines, at one speed.

// Metres on a flat grid. The range takes in any UTM coordinate.
pub type Coordinate = Int where -10_000_000 <= it <= 10_000_000
pub data Position { east: Coordinate, north: Coordinate }

pub type Tenths = Decimal(1)
pub type Knots = Tenths where 0 < it <= 1000

// At a tenth of a knot, the boat goes a nautical mile in ten hours.
const metres_per_mile = 1852
const minutes_per_ten_hours = 600

spec fn square(n: Int) -> Int { n * n }

// The boat can get this many metres east and north in this time. It's Pythagoras, with both sides
// multiplied by 600 so that nothing is rounded.
spec fn can_cover(speed: Knots, minutes: Int, east: Int, north: Int) -> Bool {
  minutes >= 0
    and square(600) * (square(east) + square(north)) <= square(1852 * speed.units * minutes)
}

pub spec fn can_reach(speed: Knots, minutes: Int, from: Position, to: Position) -> Bool {
  can_cover(speed, minutes, to.east - from.east, to.north - from.north)
}

// The same, once the distance is rounded up to a whole metre. That is, it's no more than the whole
// metres that the boat covers in this time.
pub spec fn can_reach_rounded(speed: Knots, minutes: Int, from: Position, to: Position) -> Bool {
  minutes >= 0
    and square(to.east - from.east) + square(to.north - from.north)
      <= square(1852 * speed.units * minutes / 600)
}

// The boat can reach `target` in this time from every point of the straight line from `a` to `b`.
// The point that's `done / whole` of the way along is scaled by `whole`, and so is the time.
pub spec fn can_reach_throughout(
  speed: Knots,
  minutes: Int,
  a: Position,
  b: Position,
  target: Position,
) -> Bool {
  every whole: Int {
    every done in 0..=whole {
      can_cover(
        speed,
        minutes * whole,
        (whole - done) * (target.east - a.east) + done * (target.east - b.east),
        (whole - done) * (target.north - a.north) + done * (target.north - b.north),
      )
    }
  }
}

// Rounded up, so that the boat is never farther away than a plan supposes.
fn metres_between(from: Position, to: Position) -> Int {
  spec exact_square = square(to.east - from.east) + square(to.north - from.north)
  claim 0 <= result <= 30_000_000
  claim exact_square <= square(result)
  claim result == 0 or square(result - 1) < exact_square

  east = to.east - from.east
  north = to.north - from.north
  squared = east * east + north * north
  root = squared.isqrt()
  if root * root == squared { root } else { root + 1 }
}

pub fn sailing_minutes(speed: Knots, from: Position, to: Position) -> Size {
  // It's enough time, and a minute less wouldn't cover the distance.
  claim can_reach(speed, result, from, to)
  claim not can_cover(speed, result - 1, metres_between(from, to), 0)

  metres = metres_between(from, to)
  minutes = (metres * minutes_per_ten_hours).ceil_div(speed.units * metres_per_mile)

  // Without this step, the proof takes a long search.
  proof squares_keep_order(600 * metres, 1852 * speed.units * minutes)

  // And these show that a minute less falls short.
  prove 1852 * speed.units * (minutes - 1) < 600 * metres

  // Reach is judged by squared distances, so the same has to hold of the squares.
  proof if minutes > 0 {
    squares_keep_order(600 * metres, 1852 * speed.units * (minutes - 1))
  }

  minutes
}

// A time is enough just if it's at least `sailing_minutes`.
pub proof fn enough_time(speed: Knots, minutes: Int, from: Position, to: Position) {
  claim (sailing_minutes(speed, from, to) <= minutes) == can_reach_rounded(speed, minutes, from, to)
  claim if can_reach_rounded(speed, minutes, from, to) { can_reach(speed, minutes, from, to) }

  spec metres = metres_between(from, to)
  if minutes >= 0 {
    prove (sailing_minutes(speed, from, to) <= minutes)
      == (600 * metres <= 1852 * speed.units * minutes)
  }
}

pub proof fn either_way_is_as_far(speed: Knots, minutes: Int, a: Position, b: Position) {
  claim can_reach_rounded(speed, minutes, a, b) == can_reach_rounded(speed, minutes, b, a)
}

// If the boat can go from `a` to `b` and on to `c` within `total`, it can go straight to `c` too.
pub proof fn no_detour_is_quicker(
  speed: Knots,
  a: Position,
  first: Int,
  b: Position,
  second: Int,
  c: Position,
  total: Int,
) {
  require can_reach_rounded(speed, first, a, b), can_reach_rounded(speed, second, b, c)
  require first + second <= total
  claim can_reach_rounded(speed, total, a, c)

  spec pace = 1852 * speed.units
  spec (one, other, both) = (pace * first / 600, pace * second / 600, pace * total / 600)

  // Rounding each leg down to a whole metre loses at least as much as rounding their total does.
  scaling_keeps_order(first + second, total, pace)
  prove one >= 0 and other >= 0 and one + other <= both
  lengths_add(b.east - a.east, b.north - a.north, one, c.east - b.east, c.north - b.north, other)
}

// The triangle inequality, for offsets that are no longer than `a` and `b`.
proof fn lengths_add(a_east: Int, a_north: Int, a: Int, b_east: Int, b_north: Int, b: Int) {
  require a >= 0, square(a_east) + square(a_north) <= square(a)
  require b >= 0, square(b_east) + square(b_north) <= square(b)
  claim square(a_east + b_east) + square(a_north + b_north) <= square(a + b)

  // The two sides differ by the dot product, which is at most the product of the lengths.
  spec (dot, cross) = (a_east * b_east + a_north * b_north, a_east * b_north - a_north * b_east)
  spec (a_squared, b_squared) = (square(a_east) + square(a_north), square(b_east) + square(b_north))
  prove square(dot) + square(cross) == a_squared * b_squared
  scaling_keeps_order(a_squared, square(a), b_squared)
  scaling_keeps_order(b_squared, square(b), square(a))
  prove square(dot) <= square(a * b)
  if dot > 0 { squares_keep_order(dot, a * b) }
}

proof fn squares_keep_order(a: Int, b: Int) {
  require a >= 0, b >= 0
  claim (a <= b) == (square(a) <= square(b))
}

// It's enough to check the two ends of a leg, since a straight line between two points of a circle
// stays inside it.
pub proof fn ends_cover_the_leg(
  speed: Knots,
  minutes: Int,
  a: Position,
  b: Position,
  target: Position,
) {
  require can_reach(speed, minutes, a, target), can_reach(speed, minutes, b, target)
  claim can_reach_throughout(speed, minutes, a, b, target)

  spec (a_east, a_north) = (target.east - a.east, target.north - a.north)
  spec (b_east, b_north) = (target.east - b.east, target.north - b.north)
  prove every whole: Int {
    every done in 0..=whole {
      can_cover(
        speed,
        minutes * whole,
        (whole - done) * a_east + done * b_east,
        (whole - done) * a_north + done * b_north,
      )
    }
  } by {
    blend_is_covered(speed, minutes, whole - done, done, a_east, a_north, b_east, b_north)
  }
}

// If two offsets can each be covered, so can `p` of one and `q` of the other, in `p + q` times as
// long.
proof fn blend_is_covered(
  speed: Knots,
  minutes: Int,
  p: Int,
  q: Int,
  a_east: Int,
  a_north: Int,
  b_east: Int,
  b_north: Int,
) {
  require p >= 0, q >= 0
  require can_cover(speed, minutes, a_east, a_north), can_cover(speed, minutes, b_east, b_north)
  claim can_cover(speed, minutes * (p + q), p * a_east + q * b_east, p * a_north + q * b_north)

  spec reach = square(1852 * speed.units * minutes)
  spec a = square(600) * (square(a_east) + square(a_north))
  spec b = square(600) * (square(b_east) + square(b_north))
  square_is_convex(p, q, a_east, b_east)
  square_is_convex(p, q, a_north, b_north)
  blend_is_bounded(p, q, a, b, reach)
}

proof fn square_is_convex(p: Int, q: Int, x: Int, y: Int) {
  require p >= 0, q >= 0
  claim square(p * x + q * y) <= (p + q) * (p * square(x) + q * square(y))
}

proof fn blend_is_bounded(p: Int, q: Int, a: Int, b: Int, most: Int) {
  require p >= 0, q >= 0, a <= most, b <= most
  claim (p + q) * (p * a + q * b) <= square(p + q) * most
}
