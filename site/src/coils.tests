// Where another wrap of a peg begins. The proof counts bends, and these check that count against
// where the bends are, and how far the thread turns at them.
import ./board { Board }
import ./flight { Bearing, Power, Throw, play }
import ./geometry { Point, distance, point }
import ./pegs { Wrap }
import ./samples { boards, random_throws }
import ./thread { Thread }
import ./vector { Vector }
import ./wraps { spell }
import ./catalog

// The bends in a row that go one way round one peg.
data Coil { wrap: Wrap, bends: List<Point> = [], degrees: F64 = 0.0 }

fn coils(thread: Thread) -> List<Coil> {
  points = thread.strand.points
  var found = List<Coil>()
  for at in 1..points.size - 1 {
    bend = points[at]
    (arriving, leaving) =
      (Vector.between(points[at - 1], bend), Vector.between(bend, points[at + 1]))
    turn = leaving.dot(arriving.turned_right()).atan2(leaving.dot(arriving)).to_degrees()
    peg = thread.strand.pegs.find_where(center => distance(center, bend) <= 600)
      else panic("every bend is at a peg")
    wrap = Wrap { peg, direction: if turn > 0.0 { :clockwise } else { :counterclockwise } }
    if found.last()?.wrap != wrap { found.push(Coil { wrap }) }
    edit coil = found[found.size - 1]
    coil.bends.push(bend)
    coil.degrees += turn.abs()
  }

  found
}

test "another wrap begins at the corner where the thread met the peg, less than 22.7° early" (
  seed: u32,
) {
  set_time_limit(120s)
  var thread = each(boards(seed)).new_thread()
  for throw in random_throws(seed, 12) {
    play(edit thread, throw)
    var expected = List<Wrap>()
    for coil in coils(thread) {
      count = coil.bends.count(bend => bend == coil.bends[0])
      expect 360.0 * F64(count - 1) - 22.7 < coil.degrees < 360.0 * F64(count) + 0.001
      expected.append(List.filled(count, coil.wrap))
    }

    expect thread.wraps() == expected
  }
}

test "the smallest move past that corner makes another wrap, and the smallest move back unwinds it" {
  mirror = each(1, -1)
  wrap = Wrap { peg: 0, direction: if mirror == 1 { :clockwise } else { :counterclockwise } }
  var thread = Board {
    pegs: [point(0, 0)],
    knot: point(-5000 * mirror, -600),
    puck: point(0, -2000),
    thread_length: 90_000,
  }.new_thread()

  // The thread meets the peg at its top corner, (0, -600). The corner before that is (-230, -554),
  // and the line through those two goes on to (2300, -1060).
  for count in 1..=3 {
    for (x, y) in [(2000, -2000), (2000, 2000), (-2000, 2000), (-2000, -2000), (2300, -1060)] {
      expect thread.slide(point(x * mirror, y))
    }

    expect thread.wraps() == List.filled(count, wrap)
    expect thread.slide(point(2300 * mirror, -1059))
    expect thread.wraps() == List.filled(count + 1, wrap)
    expect thread.slide(point(2300 * mirror, -1060))
    expect thread.wraps() == List.filled(count, wrap)
  }
}

fn wraps_and_turns(id: Str, throws: [(Bearing, Power)]) -> Text? {
  var thread = (try catalog.find(id)).board.new_thread()
  for (bearing, power) in throws { play(edit thread, Throw { bearing, power }) }
  "{spell(thread.wraps())} in {coils(thread).map(coil => "{coil.degrees.to_fixed(0)}°").join(" ")}"
}

test wraps_and_turns {
  "star", [(168, 84), (102, 52)]                           => "C- C- in 358°"
  "windmill", [(329, 100), (128, 9), (84, 78), (246, 100)] => "A+ C- C- C- in 156° 702°"
}
