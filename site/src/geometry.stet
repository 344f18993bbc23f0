// Exact geometry on whole numbers, so that rounding never puts the thread on the wrong side of a
// peg. The origin is the middle of the hoop, and y points down, as it does in SVG.
import json { Json }

// This is twice the hoop's radius, and small enough that the square of an area fits in an Int.
pub const max_coordinate = 20_000

pub type Coordinate = Int where -max_coordinate <= it <= max_coordinate
pub data Point is Json { x: Coordinate, y: Coordinate }

pub fn point(x: Coordinate, y: Coordinate) -> Point { Point { x, y } }

pub fn squared_distance(a: Point, b: Point) -> Int {
  (b.x - a.x) * (b.x - a.x) + (b.y - a.y) * (b.y - a.y)
}

// Rounds up, so that a thread is never longer than it measures.
pub fn distance(a: Point, b: Point) -> Int {
  claim result >= 0 and result * result >= squared_distance(a, b)
  claim result == 0 or (result - 1) * (result - 1) < squared_distance(a, b)

  squared = squared_distance(a, b)
  root = squared.isqrt()
  if root * root == squared { root } else { root + 1 }
}

// Twice the area of the triangle, which is positive if its corners run clockwise.
pub fn area(a: Point, b: Point, c: Point) -> Int {
  (b.x - a.x) * (c.y - a.y) - (b.y - a.y) * (c.x - a.x)
}

// Seen from `from` toward `to`, this is 1 for a spot on the right, -1 on the left and 0 in line.
pub fn side(from: Point, to: Point, spot: Point) -> Int { area(from, to, spot).sign() }

// How far `spot` lies along the line, times the line's length.
fn along(from: Point, to: Point, spot: Point) -> Int {
  (to.x - from.x) * (spot.x - from.x) + (to.y - from.y) * (spot.y - from.y)
}

// Whether the straight line between two points stays out of a circle. It may touch the edge.
pub fn misses(from: Point, to: Point, center: Point, radius: u16) -> Bool {
  limit = Int(radius) * radius
  span = squared_distance(from, to)
  nearest = along(from, to, center)
  if nearest <= 0 { return squared_distance(from, center) >= limit }
  if nearest >= span { return squared_distance(to, center) >= limit }
  area(from, to, center) * area(from, to, center) >= limit * span
}

// Whether `spot` is inside the triangle, and not on its edge.
pub fn surrounds(a: Point, b: Point, c: Point, spot: Point) -> Bool {
  turn = side(a, b, spot)
  turn != 0 and side(b, c, spot) == turn and side(c, a, spot) == turn
}

// If a line misses a circle, then so does the spot that's any fraction of the way along it.
pub proof fn missing_covers_the_whole_line(
  from: Point,
  to: Point,
  center: Point,
  radius: u16,
  part: Int,
  whole: Int,
) {
  require misses(from, to, center, radius), 0 <= part <= whole

  spec x = (from.x - center.x) * whole + (to.x - from.x) * part
  spec y = (from.y - center.y) * whole + (to.y - from.y) * part
  claim x * x + y * y >= radius * radius * whole * whole

  start = squared_distance(from, center)
  span = squared_distance(from, to)
  nearest = along(from, to, center)

  // The squared distance from the center is a parabola in the fraction.
  prove x * x + y * y == start * whole * whole - 2 * nearest * part * whole + span * part * part
  parabola_stays_up(span, nearest, start - radius * radius, part, whole)
}

// If a line doesn't miss a circle, then a spot on it really is inside, so no move is refused for a
// peg that it clears.
pub proof fn not_missing_is_a_real_hit(from: Point, to: Point, center: Point, radius: u16) {
  require not misses(from, to, center, radius)

  spec whole = max(1, squared_distance(from, to))
  spec part = min(max(0, along(from, to, center)), whole)
  spec x = (from.x - center.x) * whole + (to.x - from.x) * part
  spec y = (from.y - center.y) * whole + (to.y - from.y) * part
  claim x * x + y * y < radius * radius * whole * whole

  // Between the ends, the nearest spot lies straight across from the center.
  if 0 < part < whole {
    across = area(from, to, center)
    scaling_scales_the_length(x, y, across, to.y - from.y, from.x - to.x, whole)
    scaling_keeps_the_order(across * across, radius * radius * whole, whole)
  }
}

proof fn scaling_scales_the_length(x: Int, y: Int, scale: Int, a: Int, b: Int, squared: Int) {
  require x == scale * a, y == scale * b, squared == a * a + b * b
  claim x * x + y * y == scale * scale * squared
}

proof fn scaling_keeps_the_order(a: Int, b: Int, scale: Int) {
  require a < b, scale > 0
  claim a * scale < b * scale
}

// The parabola a t² - 2 b t + c is lowest at t = b / a. If it's not negative at the t from 0 to 1
// that's nearest to that, then it's not negative at any of them.
proof fn parabola_stays_up(a: Int, b: Int, c: Int, part: Int, whole: Int) {
  require a >= 0, 0 <= part <= whole
  require if b <= 0 { c >= 0 } else if b >= a { a - 2 * b + c >= 0 } else { a * c >= b * b }

  spec height = a * part * part - 2 * b * part * whole + c * whole * whole
  claim height >= 0

  rest = whole - part
  if b <= 0 {
    mul_nonnegative(-b, part * whole)
  } else if b >= a {
    prove height == (a - 2 * b + c) * whole * whole + 2 * (b - a) * rest * whole + a * rest * rest
    mul_nonnegative(b - a, rest * whole)
    mul_nonnegative(a - 2 * b + c, whole * whole)
  } else {
    offset = a * part - b * whole
    prove a * height == offset * offset + (a * c - b * b) * whole * whole
    mul_nonnegative(a * c - b * b, whole * whole)
    prove a * height >= 0
  }
}

// A triangle surrounds every spot that's a weighted average of its three corners.
pub proof fn surrounding_covers_the_whole_triangle(
  a: Point,
  b: Point,
  c: Point,
  spot: Point,
  u: Int,
  v: Int,
  w: Int,
) {
  require side(a, b, c) != 0, u > 0, v > 0, w > 0
  require spot.x * (u + v + w) == a.x * u + b.x * v + c.x * w
  require spot.y * (u + v + w) == a.y * u + b.y * v + c.y * w
  claim surrounds(a, b, c, spot)

  average_is_on_the_inner_side(a, b, c, spot, u, v, w)
  average_is_on_the_inner_side(b, c, a, spot, v, w, u)
  average_is_on_the_inner_side(c, a, b, spot, w, u, v)
}

proof fn average_is_on_the_inner_side(
  a: Point,
  b: Point,
  c: Point,
  spot: Point,
  u: Int,
  v: Int,
  w: Int,
) {
  require u > 0, v > 0, w > 0
  require spot.x * (u + v + w) == a.x * u + b.x * v + c.x * w
  require spot.y * (u + v + w) == a.y * u + b.y * v + c.y * w
  claim side(a, b, spot) == side(a, b, c)

  total = u + v + w
  scaling_keeps_the_sign(area(a, b, spot), total, area(a, b, c), w)
}

proof fn scaling_keeps_the_sign(a: Int, a_scale: Int, b: Int, b_scale: Int) {
  require a_scale > 0, b_scale > 0, a * a_scale == b * b_scale
  claim (a > 0) == (b > 0) and (a < 0) == (b < 0)
}

pub proof fn a_triangle_is_inside_its_box(a: Point, b: Point, c: Point, spot: Point) {
  spec outside = -side(a, b, c)

  require outside != 0
  require side(a, b, spot) != outside, side(b, c, spot) != outside, side(c, a, spot) != outside

  claim min(a.x, min(b.x, c.x)) <= spot.x <= max(a.x, max(b.x, c.x))
  claim min(a.y, min(b.y, c.y)) <= spot.y <= max(a.y, max(b.y, c.y))
}
