// These lead or throw a puck about at random, and check its thread in three ways that owe nothing
// to how it was pulled taut.
import random
import ./flight { Flight }
import ./geometry { point }
import ./samples { boards, random_throws }
import ./wraps { spelled }

// A grid lines up corners exactly, which is the hardest case for the thread.
fn grid() -> Board {
  pegs = List.filled_by(9, i => point((i % 3 - 1) * 4200, (i / 3 - 1) * 4200))
  Board { pegs, knot: point(-7800, 600), puck: point(-7200, 600), thread_length: 10_000_000 }
}

// Returns every spot that the puck went to. A slide must only be refused for hitting a peg.
fn wander(edit thread: Thread, seed: u32, spacing: Int) -> List<Point> {
  var rng = random.new(seed)
  var track: List<Point> = [thread.puck()]
  most = 7800 / spacing
  for _ in 0..40 {
    to = point(rng.between(-most, most) * spacing, rng.between(-most, most) * spacing)
    if thread.peg_in_the_way(to) is not none { continue }
    expect thread.slide(to)
    track.push(to)
  }

  track
}

// Lists each pass above a peg, with a minus for a pass to the left, and cancels any that's undone
// straight away. One line can be moved onto another, without crossing a peg, if these are equal.
fn passes(pegs: [Point], line: [Point]) -> List<Int> {
  var word = List<Int>()
  for i in 1..line.size {
    (from, to) = (line[i - 1], line[i])
    heading = (to.x - from.x).sign()
    passed = List
      .filled_by(pegs.size, n => n)
      .filter(
        n => (from.x < pegs[n].x) != (to.x < pegs[n].x) and side(from, to, pegs[n]) == heading
      )
    for n in passed.sorted_by(n => (pegs[n].x * heading, n * heading)) {
      pass = (n + 1) * heading
      if word.last() == -pass { _ = word.pop() } else { word.push(pass) }
    }
  }

  word
}

test "the thread goes round the pegs just as the puck did" (seed: u32) {
  board = grid()
  var thread = board.new_thread()
  track = wander(edit thread, seed, each(1, 600))
  expect passes(board.pegs, thread.strand.points) == passes(board.pegs, track)
}

test "a thread lies exactly where its list of wraps says" (seed: u32) {
  var thread = grid().new_thread()
  _ = wander(edit thread, seed, each(1, 600))
  expect Weave.of(thread).points(grid()) == thread.strand.points
}

test "going back the same way unwinds every wrap" (seed: u32) {
  var thread = grid().new_thread()
  track = wander(edit thread, seed, each(1, 600))
  for spot in reverse track { expect thread.slide(spot) }
  expect thread.wraps().is_empty() and thread == grid().new_thread()
}

test "a thrown thread goes round as the puck did, lies where its wraps say, and unwinds" (
  seed: u32,
) {
  set_time_limit(120s)
  board = each(boards(seed))
  var thread = board.new_thread()
  var track: List<Point> = [board.knot, board.puck]
  for throw in random_throws(seed, 8) {
    var flight = Flight(thread, throw)
    while not flight.is_over() {
      flight.tick(edit thread)
      track.push(thread.puck())
    }

    expect passes(board.pegs, thread.strand.points) == passes(board.pegs, track)
    expect Weave.of(thread).points(board) == thread.strand.points
  }

  for spot in reverse track[1..] { expect thread.slide(spot) }
  expect thread == board.new_thread()
}

test "a quarter turn round the middle peg passes the corners between its two tangents" {
  weave = Weave { wraps: spelled("E-"), end: point(600, -2000) }
  expect weave.points(grid())[1..] == [
    point(0, 600), point(230, 554), point(424, 424), point(554, 230), point(600, 0),
    point(600, -2000),
  ]
}
