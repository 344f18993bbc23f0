// How a peg catches the thread and holds it.
//
// The thread goes round a peg by the corners of a polygon that just encloses it. That looks like a
// circle, and keeps every bend on a whole number.
import json { Json }
import ./geometry { Point, point, side, squared_distance }

pub const corner_count = 16
pub const corner_radius = 600

const quarter: List<(Int, Int)> = [(600, 0), (554, 230), (424, 424), (230, 554)]

const offsets: List<Point> = quarter.map(((x, y)) => point(x, y))
  + quarter.map(((x, y)) => point(-y, x))
  + quarter.map(((x, y)) => point(-x, -y))
  + quarter.map(((x, y)) => point(y, -x))

pub type Direction = clockwise | counterclockwise
pub Direction is Json

// `peg` is a position in the board's list of pegs.
pub data Wrap is Json { peg: Int, direction: Direction }

// The corners run clockwise.
pub fn corners(peg: Point) -> List<Point> {
  claim every spot: Point { result.has(spot) == is_corner(peg, spot) }

  offsets.map(offset => point(peg.x + offset.x, peg.y + offset.y))
}

spec fn is_corner(peg: Point, spot: Point) -> Bool {
  any offset in offsets { spot.x == peg.x + offset.x and spot.y == peg.y + offset.y }
}

// A peg holds a bend if it touches it, and is on the inside of the turn.
pub fn holds(peg: Point, before: Point, bend: Point, after: Point, direction: Direction) -> Bool {
  // The thread's claims rely on this function, so they alone would let a far peg count as wrapped.
  claim if result { squared_distance(peg, bend) <= 600 * 600 }

  turn = if direction == :clockwise { 1 } else { -1 }
  squared_distance(peg, bend) <= corner_radius * corner_radius
    and side(before, bend, after) == turn
    and side(before, bend, peg) == turn
    and side(bend, after, peg) == turn
}

// The peg that holds a bend and the way round it, or none if the bend is slack.
pub fn hold(pegs: [Point], before: Point, bend: Point, after: Point) -> Wrap? {
  claim if result is some(wrap) {
    0 <= wrap.peg < pegs.size and holds(pegs[wrap.peg], before, bend, after, wrap.direction)
  }

  claim if result is none {
    every peg in pegs {
      every way: Direction { not holds(peg, before, bend, after, way) }
    }
  }

  direction: Direction = if side(before, bend, after) > 0 { :clockwise } else { :counterclockwise }
  peg = try pegs.find_where(center => holds(center, before, bend, after, direction))
  Wrap { peg, direction }
}

// As a slack bend is pulled out, this is the first corner that the stretch before it meets.
pub fn first_catch(pegs: [Point], before: Point, bend: Point, after: Point) -> Point? {
  // That it's the first of several is only tested.
  claim if result is some(corner) {
    any peg in pegs { is_in_the_way(peg, corner, before, bend, after) }
  } else {
    every peg in pegs { stands_aside(peg, before, bend, after) }
  }

  turn = side(before, bend, after)
  if turn == 0 { return none }

  var first: Point? = none
  for i, peg in pegs {
    invariant if first is some(corner) {
      any owner in pegs { is_in_the_way(owner, corner, before, bend, after) }
    } else {
      every other in pegs[..i] { stands_aside(other, before, bend, after) }
    }

    proof a_far_peg_stands_aside(peg, before, bend, after)
    if not is_near(peg, before, bend, after) { continue }
    rim = corners(peg)
    for j, corner in rim {
      invariant if first is some(found) {
        any owner in pegs { is_in_the_way(owner, found, before, bend, after) }
      } else {
        (every other in pegs[..i] { stands_aside(other, before, bend, after) })
          and every other in rim[..j] { not is_in_the_way(peg, other, before, bend, after) }
      }

      is_inside = leaning_side(before, bend, corner, peg) == turn
        and leaning_side(bend, after, corner, peg) == turn
        and leaning_side(after, before, corner, peg) == turn
      prove is_inside == is_in_the_way(peg, corner, before, bend, after)
      if is_inside and is_met_sooner(before, corner, first, turn) { first = corner }
    }
  }

  first
}

// Whether a peg's corner is in a triangle. One that's on an edge counts if its peg is on the
// inside.
spec fn is_in_the_way(peg: Point, corner: Point, a: Point, b: Point, c: Point) -> Bool {
  inside = side(a, b, c)
  is_corner(peg, corner) and inside != 0 and every (from, to) in [(a, b), (b, c), (c, a)] {
    side(from, to, corner) == inside
      or (side(from, to, corner) == 0 and side(from, to, peg) == inside)
  }
}

spec fn stands_aside(peg: Point, a: Point, b: Point, c: Point) -> Bool {
  every corner: Point { not is_in_the_way(peg, corner, a, b, c) }
}

// A corner that's exactly on a line counts as being on its peg's side. That happens all the time,
// since pegs stand in rows.
fn leaning_side(from: Point, to: Point, corner: Point, peg: Point) -> Int {
  exact = side(from, to, corner)
  if exact == 0 { side(from, to, peg) } else { exact }
}

// Of two corners that are met together, the thread bends at the farther one.
fn is_met_sooner(pivot: Point, corner: Point, rival: Point?, turn: Int) -> Bool {
  other = rival else return true
  order = side(pivot, corner, other)
  if order != 0 { return order == turn }
  squared_distance(pivot, corner) > squared_distance(pivot, other)
}

// A quick test of whether a peg reaches into the box round a triangle.
fn is_near(peg: Point, a: Point, b: Point, c: Point) -> Bool {
  reaches(peg.x, a.x, b.x, c.x) and reaches(peg.y, a.y, b.y, c.y)
}

fn reaches(center: Int, a: Int, b: Int, c: Int) -> Bool {
  min(a, min(b, c)) - corner_radius <= center <= max(a, max(b, c)) + corner_radius
}

const are_corners_near: Bool =
  offsets.all(offset => max(offset.x.abs(), offset.y.abs()) <= corner_radius)

proof fn a_far_peg_stands_aside(peg: Point, a: Point, b: Point, c: Point) {
  claim is_near(peg, a, b, c) or stands_aside(peg, a, b, c)

  prove are_corners_near
  prove every corner: Point {
    if is_in_the_way(peg, corner, a, b, c) { is_near(peg, a, b, c) }
  } by {
    geometry.a_triangle_is_inside_its_box(a, b, c, corner)
  }
}
