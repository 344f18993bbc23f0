// A strand is a line of straight stretches that can't be taken through a peg.
//
// There are only three ways to change one. Its end can be drawn further, and a bend can be added or
// taken out, either of which sweeps it across a triangle. Each is refused if a peg is in the way.
// So whatever the code that drives a strand gets wrong, it can't jump a peg.
import ./geometry { Point, misses, surrounds }
import ./sides { only_a_jump_changes_the_count, passes, passes_with_a_bend }

// The middle of the thread stays this far from the middle of a peg.
pub const peg_radius = 580

pub type Strand { pub readonly pegs: List<Point>, pub readonly points: List<Point> }
  claim @points.size >= 2
  claim every i in 1..@points.size { is_clear(@pegs, @points[i - 1], @points[i]) }

pub fn is_clear(pegs: [Point], from: Point, to: Point) -> Bool {
  pegs.all(peg => misses(from, to, peg, peg_radius))
}

// Whether no peg crosses an edge of the triangle, or stands inside it.
pub fn is_empty(pegs: [Point], a: Point, b: Point, c: Point) -> Bool {
  is_clear(pegs, a, b)
    and is_clear(pegs, b, c)
    and is_clear(pegs, a, c)
    and not pegs.any(peg => surrounds(a, b, c, peg))
}

pub fn Strand.straight(pegs: [Point], from: Point, to: Point) -> Strand? {
  claim (result is not none) == is_clear(pegs, from, to)
  claim if result is some(strand) { strand.pegs == pegs and strand.points == [from, to] }

  if not is_clear(pegs, from, to) { return none }
  Strand { pegs, points: [from, to] }
}

pub fn Strand.end(self) -> Point { @points[@points.size - 1] }

pub fn Strand.extend(edit self, to: Point) -> Bool {
  claim @pegs == old @pegs
  claim result == is_clear(@pegs, old @end(), to)
  claim @points == if result { old @points + [to] } else { old @points }

  if not is_clear(@pegs, @end(), to) { return false }
  @points.push(to)
  true
}

pub fn Strand.add_bend(edit self, at: Int, bend: Point) -> Bool {
  require 0 < at < @points.size
  spec before = old @points
  claim @pegs == old @pegs
  claim result == is_empty(@pegs, before[at - 1], bend, before[at])
  claim @points == if result { before[..at] + [bend] + before[at..] } else { before }
  claim keeps_sides(@pegs, before, @points)

  if not is_empty(@pegs, @points[at - 1], bend, @points[at]) { return false }
  @points.insert(at, bend)
  proof sweeping_keeps_sides(@pegs, @points, at)
  true
}

pub fn Strand.remove_bend(edit self, at: Int) -> Bool {
  require 0 < at < @points.size - 1
  spec before = old @points
  claim @pegs == old @pegs
  claim result == is_empty(@pegs, before[at - 1], before[at], before[at + 1])
  claim @points == if result { before[..at] + before[at + 1..] } else { before }
  claim keeps_sides(@pegs, before, @points)

  if not is_empty(@pegs, @points[at - 1], @points[at], @points[at + 1]) { return false }
  proof sweeping_keeps_sides(@pegs, @points, at)
  _ = @points.remove(at)
  true
}

// Whether two lines with the same ends go the same side of each peg, and as many times round it.
pub spec fn keeps_sides(pegs: [Point], before: [Point], after: [Point]) -> Bool {
  every peg in pegs { passes(after, peg) == passes(before, peg) }
}

proof fn sweeping_keeps_sides(pegs: [Point], line: [Point], at: Int) {
  require 0 < at < line.size - 1, is_empty(pegs, line[at - 1], line[at], line[at + 1])
  claim keeps_sides(pegs, line, line[..at] + line[at + 1..])

  prove every peg in pegs {
    passes(line[..at] + line[at + 1..], peg) == passes(line, peg)
  } by {
    only_a_jump_changes_the_count(line[at - 1], line[at], line[at + 1], peg, peg_radius)
    passes_with_a_bend(line, at, peg)
  }
}
