import random
import ./geometry { point }

// Three pegs stand in a row across the middle, and the knot is to their left.
fn thread_of(length: Int) -> Thread {
  row = [point(-4000, 0), point(0, 0), point(4000, 0)]
  Thread.straight(row, point(-8000, 0), point(-7000, 0), length) else panic("the way is clear")
}

// Slides the puck through each stop, in thousands, and gives the wraps as in "0+ 1-".
fn lead(edit thread: Thread, stops: [(Int, Int)]) -> Text {
  for (x, y) in stops { expect thread.slide(point(x * 1000, y * 1000)) }
  thread.wraps().map(w => "{w.peg}{if w.direction == :clockwise { "+" } else { "-" }}").join(" ")
}

test "a thread that goes over a peg turns clockwise, and under it counterclockwise" {
  var over = thread_of(90_000), under = thread_of(90_000)
  expect lead(edit over, [(-4, -3), (-2, -3)]) == ""
  expect lead(edit over, [(-2, 3)]) == "0+"
  expect lead(edit under, [(-4, 3), (-2, 3), (-2, -3)]) == "0-"
}

test "wraps are listed in order, and each disappears as it's unwound" {
  var thread = thread_of(90_000)
  expect lead(edit thread, [(-2, -3), (-2, 3), (2, 3), (2, -3), (6, -3), (6, 3)]) == "0+ 1- 2+"
  expect lead(edit thread, [(6, -3), (2, -3)]) == "0+ 1-"
  expect lead(edit thread, [(2, 3)]) == "0+"
  expect lead(edit thread, [(-2, 3), (-2, -3), (-7, 0)]) == ""
  expect thread == thread_of(90_000)
}

test "a peg that the thread only runs past in a straight line isn't wrapped" {
  var thread = thread_of(90_000)
  expect lead(edit thread, [(-6, -3), (6, -3), (6, 3)]) == "0+ 2+"
  expect lead(edit thread, [(6, -3), (2, -3), (2, 3)]) == "0+ 1+"
}

test "each full turn round a peg is one more wrap" {
  var thread = thread_of(90_000)
  lap = [(-6, -2), (-2, -2), (-2, 2), (-6, 2)]
  expect lead(edit thread, lap) == "0+"
  expect lead(edit thread, lap) == "0+ 0+"
  expect lead(edit thread, lap) == "0+ 0+ 0+"
  expect lead(edit thread, lap.reversed()) == "0+ 0+"
}

test "the puck can't slide through a peg" {
  var thread = thread_of(90_000)
  expect not thread.slide(point(-2000, 0))
  expect not thread.slide(point(-5099, 0))
  expect thread.slide(point(-5100, 0))
}

test "the puck goes as far as the thread reaches, and no further" {
  var thread = thread_of(5000)
  expect not thread.slide(point(-8000, 5001))
  expect thread.slide(point(-5000, 4000))
  expect thread.laid == 5000
}

test "going round a peg uses more thread than going straight" {
  var straight = thread_of(7000), round = thread_of(7000)
  expect straight.slide(point(-2000, 3000))
  expect round.slide(point(-2000, -3000))
  expect not round.slide(point(-2000, 3000))
}

test "however much a slide winds or unwinds, it's refused just when the thread is too short" (
  seed: u32,
) {
  var rng = random.new(seed)
  var thread = thread_of(15_000), endless = thread_of(10_000_000)
  for _ in 0..40 {
    to = point(rng.between(-8000, 8000), rng.between(-4000, 4000))
    if thread.peg_in_the_way(to) is not none { continue }
    var trial = endless
    expect trial.slide(to)
    expect thread.slide(to) == (trial.laid <= 15_000)
    if trial.laid <= 15_000 { endless = trial }
    expect thread.strand == endless.strand
  }
}

// The claim that a simple move is accepted would say little if these weren't simple.
test "swinging, catching on a corner and coming off corners are all simple moves" {
  var thread = thread_of(90_000)
  for (x, y, bends) in [
    (-2000, -3000, 0), (-2000, -800, 1), (-2000, -700, 1), (-2000, 0, 2), (-2000, -3000, 0),
  ] {
    line = thread.strand.points + [point(x, y)]
    claim simply_tightened(thread.strand.pegs, line)?.size == bends + 2
    expect thread.slide(point(x, y))
  }
}
