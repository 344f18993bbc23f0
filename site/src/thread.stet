// A thread of a fixed length, which runs taut from a knot in the cloth to the puck. Whatever isn't
// laid on the board is wound on the puck.
import ./geometry { Point, distance, misses }
import ./pegs { Wrap, corner_count, first_catch, hold }
import ./strand { Strand, is_empty, keeps_sides }

// The middle of the puck stays this far from the middle of a peg.
pub const puck_clearance = 1100

pub type Thread { pub readonly strand: Strand, pub readonly length: Int, pub readonly laid: Int }
  // No more is laid than there is.
  claim @laid == laid_length(@strand.points) and @laid <= @length
  // There's no slack: every bend is held by a peg.
  claim every at in 1..@strand.points.size - 1 { hold_at(@strand, at) is not none }

fn laid_length(points: [Point]) -> Int {
  require points.size >= 1
  claim result == length_of(points)

  var total = 0
  for i in 1..points.size { total += distance(points[i - 1], points[i]) }
  total
}

spec fn length_of(line: [Point]) -> Int {
  range_list(1, line.size).sum(i => distance(line[i - 1], line[i]))
}

fn hold_at(strand: Strand, at: Int) -> Wrap? {
  hold(strand.pegs, strand.points[at - 1], strand.points[at], strand.points[at + 1])
}

// This is none if a peg is in the way, or the thread doesn't reach.
pub fn Thread.straight(pegs: [Point], knot: Point, puck: Point, length: Int) -> Thread? {
  strand = try Strand.straight(pegs, knot, puck)
  laid = laid_length(strand.points)
  if laid > length { return none }
  Thread { strand, length, laid }
}

pub fn Thread.puck(self) -> Point { @strand.end() }

// What the puck swings about, which is the last bend or else the knot.
pub fn Thread.pivot(self) -> Point { @strand.points[@strand.points.size - 2] }

// Whether these are one thread, though it may have been moved.
pub spec fn Thread.is_same_as(self, other: Thread) -> Bool {
  @length == other.length
    and @strand.pegs == other.strand.pegs
    and @strand.points[0] == other.strand.points[0]
}

// Whether it goes the same side of each peg as it did earlier, and then as the puck did on its
// straight way here.
pub spec fn Thread.follows_the_puck(self, earlier: Thread) -> Bool {
  keeps_sides(earlier.strand.pegs, earlier.strand.points + [@puck()], @strand.points)
}

// A peg that the puck would hit on its way straight to a spot.
pub fn Thread.peg_in_the_way(self, to: Point) -> Point? {
  from = @puck()
  @strand.pegs.first_where(peg => not misses(from, to, peg, puck_clearance))
}

// Slides the puck in a straight line, winding and unwinding the thread as it goes. This is refused
// if the puck would hit a peg, or the thread wouldn't reach.
pub fn Thread.slide(edit self, to: Point) -> Bool {
  claim @is_same_as(old self)
  claim if result { @puck() == to } else { identical(self, old self) }
  claim @follows_the_puck(old self)

  spec start = old @strand
  spec is_way_clear = every peg in start.pegs { misses(start.end(), to, peg, puck_clearance) }
  claim if result { is_way_clear }

  // A simple move is refused for no other reason.
  claim if simply_tightened(start.pegs, start.points + [to]) is some(line) {
    result == (is_way_clear and length_of(line) <= @length) and if result { @strand.points == line }
  }

  if @peg_in_the_way(to) is not none { return false }
  var moved = @strand
  if not moved.extend(to) or not pull_taut(edit moved) { return false }
  laid = laid_length(moved.points)
  if laid > @length { return false }
  @strand = moved
  @laid = laid
  true
}

// Where a line comes to lie when it's pulled tight, if that's simple: it comes off any number of
// corners, and then catches on at most one, and crosses only bare cloth. Otherwise this is none.
spec fn simply_tightened(pegs: [Point], line: [Point]) -> [Point]? {
  if line.size < 3 or is_taut(pegs, line) { return line }
  next = try straightened(pegs, line)
  if next.size < line.size { return simply_tightened(pegs, next) }
  if is_taut(pegs, next) { next } else { none }
}

spec fn is_taut(pegs: [Point], line: [Point]) -> Bool {
  every at in 1..line.size - 1 { hold(pegs, line[at - 1], line[at], line[at + 1]) is not none }
}

// A line with its last bend taken out, or moved to the one corner that catches it.
spec fn straightened(pegs: [Point], line: [Point]) -> [Point]? {
  require line.size >= 3

  at = line.size - 2
  (before, bend, end) = (line[at - 1], line[at], line[at + 1])
  if first_catch(pegs, before, bend, end) is some(corner) {
    is_bare = is_empty(pegs, before, corner, bend) and is_empty(pegs, corner, bend, end)
    if is_bare and first_catch(pegs, corner, bend, end) is none {
      return line[..at] + [corner, end]
    }
  } else if is_empty(pegs, before, bend, end) {
    return line[..at] + [end]
  }

  none
}

// Pulls out the last bend, and then any others that go slack because of that.
fn pull_taut(edit strand: Strand) -> Bool {
  require strand.points.size >= 3
  proved require every i in 1..strand.points.size - 2 { hold_at(strand, i) is not none }
  claim has_same_route(strand, old strand)
  claim if result {
    every i in 1..strand.points.size - 1 { hold_at(strand, i) is not none }
  }

  spec goal = simply_tightened((old strand).pegs, (old strand).points)
  claim if goal is some(line) { result and strand.points == line }

  var at = strand.points.size - 2
  while at < strand.points.size - 1 {
    invariant every i in 1..min(at, strand.points.size - 1) { hold_at(strand, i) is not none }
    invariant if goal is not none {
      at == strand.points.size - 2 or is_taut(strand.pegs, strand.points)
    }

    invariant if goal is not none { simply_tightened(strand.pegs, strand.points) == goal }

    if hold_at(strand, at) is not none {
      at += 1
    } else {
      if not pull_out(edit strand, at) { return false }
      at = max(1, at - 1)
    }
  }

  true
}

// Replaces a slack bend with the corners that the thread catches on as it straightens.
fn pull_out(edit strand: Strand, at: Int) -> Bool {
  require 0 < at < strand.points.size - 1
  claim has_same_route(strand, old strand)
  claim strand.points.size > at and every i in 0..at { strand.points[i] == (old strand).points[i] }

  spec start = old strand
  spec goal = if at == start.points.size - 2 {
    straightened(start.pegs, start.points)
  } else {
    none
  }

  claim if goal is some(line) { result and strand.points == line }

  (bend, after) = (strand.points[at], strand.points[at + 1])
  var slack = at
  while first_catch(strand.pegs, strand.points[slack - 1], bend, after) is some(corner) {
    invariant if slack == at { strand.points == start.points }
    invariant if slack > at and goal is not none {
      slack == at + 1
        and first_catch(start.pegs, start.points[at - 1], bend, after) is some(first)
        and strand.points == start.points[..at] + [first, bend, after]
    }

    if not strand.add_bend(slack, corner) { return false }
    slack += 1
  }

  strand.remove_bend(slack)
}

spec fn has_same_route(a: Strand, b: Strand) -> Bool {
  a.pegs == b.pegs
    and a.points[0] == b.points[0]
    and a.end() == b.end()
    and keeps_sides(b.pegs, b.points, a.points)
}

// The wraps, in order from the knot. They're read from where the thread lies now, and no record is
// kept, so one that has been unwound leaves no trace.
pub fn Thread.wraps(self) -> List<Wrap> {
  claim result == laps(holds_before(@strand, @strand.points.size - 1))

  // These two follow from that, if `laps` and `holds_before` are right. They rely on neither, so a
  // slip that the code shares with those still can't make up a wrap, or leave out a peg.
  claim every wrap in result {
    any at in 1..@strand.points.size - 1 { hold_at(@strand, at) == wrap }
  }

  claim every at in 1..@strand.points.size - 1 {
    hold_at(@strand, at) is some(wrap) and result.has(wrap)
  }

  var wraps = List<Wrap>(), corners_passed = 0
  for at in 1..@strand.points.size - 1 {
    invariant wraps.last() == holds_before(@strand, at).last()
    invariant wraps == laps(holds_before(@strand, at))
    invariant at == 1 or corners_passed == (final_run(holds_before(@strand, at)) - 1) % 16 + 1

    wrap = hold_at(@strand, at) else panic("every bend is held")
    prove holds_before(@strand, at + 1) == holds_before(@strand, at) + [wrap]
    proof one_more_bend(holds_before(@strand, at), wrap)

    // Coming round to the corner where it met the peg begins another wrap.
    if wraps.last() != wrap or corners_passed == corner_count {
      wraps.push(wrap)
      corners_passed = 0
    }

    corners_passed += 1
  }

  wraps
}

// What holds each bend, in order from the knot.
spec fn holds_before(strand: Strand, end: Int) -> [Wrap] {
  if end <= 1 or end >= strand.points.size { return [] }
  wrap = hold_at(strand, end - 1) else return []
  holds_before(strand, end - 1) + [wrap]
}

// Of the bends in a row that one peg holds one way, the 1st, the 17th, the 33rd and so on each
// begin a wrap. Pictures and saved designs depend on that 16, so it isn't taken from the code.
spec fn laps(holds: [Wrap]) -> [Wrap] {
  last = holds.last() else return []
  earlier = laps(holds[..holds.size - 1])
  if final_run(holds) % 16 == 1 { earlier + [last] } else { earlier }
}

// How many at the end of the list are the same.
spec fn final_run(holds: [Wrap]) -> Int {
  claim result >= min(1, holds.size)

  last = holds.last() else return 0
  earlier = holds[..holds.size - 1]
  if earlier.last() == last { final_run(earlier) + 1 } else { 1 }
}

proof fn one_more_bend(holds: [Wrap], wrap: Wrap) {
  spec run = if holds.last() == wrap { final_run(holds) } else { 0 }
  claim run >= 0 and final_run(holds + [wrap]) == run + 1
  claim laps(holds + [wrap]) == if run % 16 == 0 { laps(holds) + [wrap] } else { laps(holds) }
}
