// A strand is a line of straight stretches that can't be taken through a peg.
//
// There are only three ways to change one. Its end can be drawn further, and a bend can be added or
// taken out, either of which sweeps it across a triangle. Each is refused if a peg is in the way.
// So whatever the code that drives a strand gets wrong, it can't jump a peg.
import ./geometry { Point, misses, surrounds }

// The middle of the thread stays this far from the middle of a peg.
pub const peg_radius = 580

pub type Strand { pub readonly pegs: List<Point>, pub readonly points: List<Point> }
  claim @points.size >= 2
  claim every i in 1..@points.size { is_clear(@pegs, @points[i - 1], @points[i]) }

pub fn is_clear(pegs: [Point], from: Point, to: Point) -> Bool {
  pegs.all(peg => misses(from, to, peg, peg_radius))
}

// Whether no peg crosses an edge of the triangle, or stands inside it.
pub fn is_empty(pegs: [Point], a: Point, b: Point, c: Point) -> Bool {
  is_clear(pegs, a, b)
    and is_clear(pegs, b, c)
    and is_clear(pegs, a, c)
    and not pegs.any(peg => surrounds(a, b, c, peg))
}

pub fn Strand.straight(pegs: [Point], from: Point, to: Point) -> Strand? {
  claim (result is not none) == is_clear(pegs, from, to)
  claim if result is some(strand) { strand.pegs == pegs and strand.points == [from, to] }

  if not is_clear(pegs, from, to) { return none }
  Strand { pegs, points: [from, to] }
}

pub fn Strand.end(self) -> Point { @points[@points.size - 1] }

pub fn Strand.extend(edit self, to: Point) -> Bool {
  claim @pegs == old @pegs
  claim result == is_clear(@pegs, old @end(), to)
  claim @points == if result { old @points + [to] } else { old @points }

  if not is_clear(@pegs, @end(), to) { return false }
  @points.push(to)
  true
}

pub fn Strand.add_bend(edit self, at: Int, bend: Point) -> Bool {
  require 0 < at < @points.size
  spec before = old @points
  claim @pegs == old @pegs
  claim result == is_empty(@pegs, before[at - 1], bend, before[at])
  claim @points == if result { before[..at] + [bend] + before[at..] } else { before }

  if not is_empty(@pegs, @points[at - 1], bend, @points[at]) { return false }
  @points.insert(at, bend)
  true
}

pub fn Strand.remove_bend(edit self, at: Int) -> Bool {
  require 0 < at < @points.size - 1
  spec before = old @points
  claim @pegs == old @pegs
  claim result == is_empty(@pegs, before[at - 1], before[at], before[at + 1])
  claim @points == if result { before[..at] + before[at + 1..] } else { before }

  if not is_empty(@pegs, @points[at - 1], @points[at], @points[at + 1]) { return false }
  _ = @points.remove(at)
  true
}
