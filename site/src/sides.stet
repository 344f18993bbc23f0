// Which side of a peg a line goes, for the claims. None of this is built into the page.
//
// Count how often a line passes above a peg, adding one for a pass to the right and taking one off
// for a pass to the left. If a line with fixed ends jumps the peg, that count changes by one.
import ./geometry { Point, area, misses, surrounds }

// How one straight stretch passes above a peg.
pub spec fn pass(from: Point, to: Point, peg: Point) -> Int {
  if from.x < peg.x <= to.x and area(from, to, peg) > 0 { return 1 }
  if to.x < peg.x <= from.x and area(from, to, peg) < 0 { return -1 }
  0
}

pub spec fn passes(line: [Point], peg: Point) -> Int {
  if line.size < 2 { return 0 }
  passes(line[..line.size - 1], peg) + pass(line[line.size - 2], line[line.size - 1], peg)
}

// Adding a bend changes the count only where the bend is.
pub proof fn passes_with_a_bend(line: [Point], at: Int, peg: Point) {
  require 0 < at < line.size - 1
  claim passes(line, peg) - passes(line[..at] + line[at + 1..], peg)
    == pass(line[at - 1], line[at], peg)
      + pass(line[at], line[at + 1], peg)
      - pass(line[at - 1], line[at + 1], peg)

  shorter = line[..line.size - 1]
  straight = line[..at] + line[at + 1..]
  if at < line.size - 2 {
    passes_with_a_bend(shorter, at, peg)
  } else {
    prove straight[..straight.size - 1] == shorter[..shorter.size - 1]
  }
}

// The two ways round a triangle give the same count, exactly when the peg isn't between them.
pub proof fn only_a_jump_changes_the_count(a: Point, b: Point, c: Point, peg: Point, radius: u16) {
  require radius > 0
  require misses(a, b, peg, radius), misses(b, c, peg, radius), misses(a, c, peg, radius)
  claim (pass(a, b, peg) + pass(b, c, peg) == pass(a, c, peg)) == not surrounds(a, b, c, peg)

  missing_keeps_off_the_center(a, b, peg, radius)
  missing_keeps_off_the_center(b, c, peg, radius)
  missing_keeps_off_the_center(a, c, peg, radius)

  // Weighted by the areas opposite them, the corners balance on the peg.
  signs_balance(
    area(b, c, peg),
    a.x - peg.x,
    area(c, a, peg),
    b.x - peg.x,
    area(a, b, peg),
    c.x - peg.x,
  )
}

spec fn sign_of_product(a: Int, b: Int) -> Int {
  if a == 0 or b == 0 { 0 } else if (a > 0) == (b > 0) { 1 } else { -1 }
}

// If three products add up to zero, then one is positive exactly when one is negative.
proof fn signs_balance(p: Int, a: Int, q: Int, b: Int, r: Int, c: Int) {
  require p * a + q * b + r * c == 0

  spec u = sign_of_product(p, a)
  spec v = sign_of_product(q, b)
  spec w = sign_of_product(r, c)
  claim (u > 0 or v > 0 or w > 0) == (u < 0 or v < 0 or w < 0)
}

proof fn missing_keeps_off_the_center(from: Point, to: Point, peg: Point, radius: u16) {
  require radius > 0, misses(from, to, peg, radius)
  claim if (from.x < peg.x) != (to.x < peg.x) { area(from, to, peg) != 0 }
  claim if from.x == peg.x and to.x == peg.x { (from.y < peg.y) == (to.y < peg.y) }
  claim if from.x == peg.x {
    area(from, to, peg).sign() == sign_of_product(to.x - peg.x, peg.y - from.y)
  }

  claim if to.x == peg.x {
    area(from, to, peg).sign() == sign_of_product(peg.x - from.x, peg.y - to.y)
  }

  if (from.x < peg.x) != (to.x < peg.x) {
    no_fraction_is_the_center(from, to, peg, radius, (peg.x - from.x).abs(), (to.x - from.x).abs())
  } else if (from.y < peg.y) != (to.y < peg.y) {
    no_fraction_is_the_center(from, to, peg, radius, (peg.y - from.y).abs(), (to.y - from.y).abs())
  }
}

proof fn no_fraction_is_the_center(
  from: Point,
  to: Point,
  peg: Point,
  radius: u16,
  part: Int,
  whole: Int,
) {
  require radius > 0, misses(from, to, peg, radius), 0 <= part <= whole, whole > 0
  claim (peg.x - from.x) * whole != (to.x - from.x) * part
    or (peg.y - from.y) * whole != (to.y - from.y) * part

  geometry.missing_covers_the_whole_line(from, to, peg, radius, part, whole)
}
