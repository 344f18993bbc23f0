import ./board { Board }
import ./geometry { misses, point }
import ./samples { boards, random_throws }
import ./wraps { spell }

// All of the thread is out, and the puck is level with the knot.
fn tetherball() -> Thread {
  Board {
    pegs: [point(0, -3000)],
    knot: point(0, 0),
    puck: point(-5000, 0),
    thread_length: 5030,
  }.new_thread()
}

fn bare_cloth(thread_length: Int) -> Thread {
  Board { pegs: [], knot: point(0, 0), puck: point(1000, 0), thread_length }.new_thread()
}

test "a puck that's thrown across its thread swings in a circle" {
  var thread = bare_cloth(9000)
  expect thread.slide(point(3950, 0))

  // This power goes 6,200 units, which is a quarter of this circle.
  play(edit thread, Throw { bearing: 180, power: 15 })
  expect distance(thread.puck(), point(0, 3950)) < 100
}

test "a puck that's thrown outward lets thread out, until there's none left" {
  var long = bare_cloth(9000), short = bare_cloth(3000)
  play(edit long, Throw { bearing: 90, power: 27 })
  play(edit short, Throw { bearing: 90, power: 27 })
  expect 7000 < long.puck().x < 8900 and long.puck().y == 0
  expect short.puck() == point(2970, 0)
}

test "the puck bounces off the hoop" {
  var thread = bare_cloth(50_000)
  var flight = Flight(thread, Throw { bearing: 90, power: 50 })
  while not flight.is_over() { flight.tick(edit thread) }
  expect flight.bounces == 1 and 0 < thread.puck().x < 8000
}

test "the arcs tighten until the puck hits the peg, and the bounce unwinds a wrap" {
  var thread = tetherball(), seen: List<Text> = [""], last_arm = 5030
  var flight = Flight(thread, Throw { bearing: 0, power: 90 })
  while not flight.is_over() {
    flight.tick(edit thread)
    wraps = spell(thread.wraps())
    if seen.last() != wraps { seen.push(wraps) }
    arm = distance(thread.pivot(), thread.puck())
    expect flight.bounces > 0 or arm <= last_arm + 5
    last_arm = min(arm, last_arm)
  }

  expect flight.bounces == 1
  expect seen == ["", "A+", ""]
}

test "the preview is on the way that the puck then goes" {
  throw = Throw { bearing: 10, power: 60 }
  var thread = tetherball(), flight = Flight(tetherball(), throw), track = List<Point>()
  while flight.bounces == 0 and not flight.is_over() {
    flight.tick(edit thread)
    track.push(thread.puck())
  }

  // The puck goes about 9,750 units before it bounces.
  spots = preview(tetherball(), throw, 500.0, 50)
  expect spots.size == 19 and preview(tetherball(), throw, 500.0, 8) == spots[..8]
  expect spots.all(spot => track.any(passed => distance(spot, passed) < 60))
}

test "the puck stays on the cloth, and only bounces when it hits something" (
  first: Throw,
  second: Throw,
  third: Throw,
  spare: u16,
) {
  pegs = List.filled_by(9, i => point((i % 3 - 1) * 4200, (i / 3 - 1) * 4200))
  board = Board {
    pegs,
    knot: point(-8000, 0),
    puck: point(-6500, 2000),
    thread_length: 2500 + Int(spare),
  }

  var thread = board.new_thread()
  for throw in [first, second, third] {
    var flight = Flight(thread, throw)
    while not flight.is_over() {
      bounces = flight.bounces
      flight.tick(edit thread)
      from_middle = distance(point(0, 0), thread.puck())
      from_peg = pegs.map(peg => distance(peg, thread.puck())).min() else 0
      expect from_middle <= 9500 and from_peg >= 1100
      expect flight.bounces == bounces or from_middle > 9350 or from_peg < 1250
    }
  }
}

test "the thread refuses no move of a real throw, unless the puck hits a peg" (seed: u32) {
  set_time_limit(120s)
  board = each(boards(seed))
  var thread = board.new_thread()
  for throw in random_throws(seed, 8) {
    var flight = Flight(thread, throw)
    while not flight.is_over() {
      from = thread.puck()
      to = Flight { ..flight, pace: max(0, flight.pace - friction) }.plan(thread).to
      is_free = is_on_cloth(to) and board.pegs.all(peg => misses(from, to, peg, 1100))
      flight.tick(edit thread)
      expect thread.puck() == if is_free { to } else { from }
    }
  }
}
