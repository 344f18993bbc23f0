// Wherever the puck stops, the next throw begins, even if that's exactly on the knot.
import test_tabs { BrowserTab, open_tab }
import ./app
import ./board { Board, units_per_cm }
import ./catalog
import ./flight { Flight, Throw, play }
import ./geometry { distance, point }
import ./helpers { puck, tally, throw }
import ./samples { boards, random_throws }
import ./thread { Thread }
import ./vector { Vector }

fn across_the_cloth(tab: BrowserTab) -> Int? {
  (try (try puck(tab)).strip_prefix("translate(")).cut(' ').0.to_int()
}

const ways_to_the_knot: List<(Text, List<(Int, Int)>)> = [
  ("star", [(45, 8), (220, 2)]),
  ("first-catch", [(174, 49), (216, 1)]),
  ("free-ring", [(315, 50), (119, 6)]),
]

test "a puck that has stopped on the knot can be thrown again" with test_tabs {
  (id, throws) = each(ways_to_the_knot)
  knot = (catalog.find(id) else panic("it's built in")).board.knot
  on_the_knot = "translate({knot.x} {knot.y})"
  tab = open_tab("/play/{id}")
  for (bearing, power) in throws { throw(tab, bearing, power) }
  expect puck(tab) == on_the_knot and (id != "star" or tally(tab)[1] == "134 of 134 cm")

  throw(tab, 90, 10)
  expect across_the_cloth(tab) is some(x) and x >= knot.x + 3 * units_per_cm
  stopped = puck(tab)
  tab.reload()
  expect puck(tab) == stopped
  tab.click("Undo")
  expect puck(tab) == on_the_knot
}

fn can_be_thrown(thread: Thread) -> Bool {
  [0, 45, 90, 135, 180, 225, 270, 315].any(bearing => {
    var thrown = copy thread
    play(edit thrown, Throw { bearing, power: 10 })
    distance(thread.puck(), thrown.puck()) >= units_per_cm
  })
}

test "no spot traps the puck, however little thread is laid" {
  set_time_limit(120s)
  seed = u32(each(0..50))
  board = each(boards(seed))
  for x in -1..=1 {
    for y in -1..=1 {
      expect can_be_thrown(
        Board { ..board, puck: point(board.knot.x + x, board.knot.y + y) }.new_thread()
      )
    }
  }

  var thread = board.new_thread()
  for aim in random_throws(seed, 3) {
    play(edit thread, aim)
    expect can_be_thrown(thread)
  }
}

test "from the knot, every throw flies the way that it's aimed, and as far as the brake lets it" {
  set_time_limit(120s)
  knot = point(0, 0)
  start = Board { pegs: [], knot, puck: knot, thread_length: 50_000 }.new_thread()
  power = each(1..=100)
  for bearing in 0..360 {
    var thread = copy start, flight = Flight(start, Throw { bearing, power })
    while not flight.is_over() and flight.bounces == 0 { flight.tick(edit thread) }
    expect Vector.at(thread.puck()).unit().dot(Vector.toward(F64(bearing))) > 0.5.to_radians().cos()

    // Against the cloth and the brake, each step of power is worth 240 units. The hoop is at 9,500.
    expect (thread.laid - min(240 * power, 9500)).abs() < 130
  }
}

test "from the knot, the puck stops when the thread runs out" {
  knot = point(0, 0)
  var thread = Board { pegs: [], knot, puck: knot, thread_length: 5000 }.new_thread()
  play(edit thread, Throw { bearing: 90, power: 100 })
  expect thread.puck() == point(4970, 0)
}
