// Boards, throws and saves for the tests to use. Nothing here touches the page.
import random
import ./board { Board }
import ./catalog
import ./faults { find_faults }
import ./flight { Throw }
import ./geometry { distance, point }
import ./plan { Plan, new_plan }

// Two designs from one challenge, as the page saved them before it saved any pictures.
pub const old_gallery =
  `{"designs":[{"puzzle_id":"snail_159-50","throws":[{"bearing":159,"power":20}],`
    + `"weave":{"wraps":[{"peg":0,"direction":"clockwise"}],"end":{"x":6706,"y":1834}}},`
    + `{"puzzle_id":"snail_159-50","throws":[{"bearing":159,"power":3},{"bearing":159,"power":55}],`
    + `"weave":{"wraps":[{"peg":0,"direction":"clockwise"},{"peg":1,"direction":"clockwise"}],`
    + `"end":{"x":-5348,"y":7211}}}],"fewest_throws":{"snail_159-50":2}}`

pub const kite = Plan {
  ..new_plan,
  name: "Kite",
  pegs: [point(0, 0), point(9, -4), point(-3, -11)],
  length: 80,
}

pub const kite_id = "made~4b697465~0x0p9x-4p-3x-11~0x14~-10x4~80~gold"

// As many pegs and as much thread as a board may have.
pub const full_plan = Plan {
  ..new_plan,
  pegs: [
    point(0, 0), point(7, 0), point(-7, 0), point(14, 0), point(-14, 0), point(0, -7), point(7, -7),
    point(-7, -7), point(0, -14), point(0, 7), point(7, 7), point(-7, 7),
  ],
  puck: point(-6, 14),
  length: 300,
}

// These are spread evenly. Generated throws lean toward small numbers, and wrap little.
pub fn random_throws(seed: u32, count: Size) -> List<Throw> {
  var rng = random.new(seed)
  List.filled_by(count, _ => Throw { bearing: rng.between(0, 359), power: rng.between(1, 100) })
}

// Hard throws all round the compass, which make many wraps.
pub fn hard_throw(number: Int) -> Throw { Throw { bearing: 97 * number % 360, power: 80 } }

pub fn hard_throws(count: Size) -> List<Throw> { List.filled_by(count, hard_throw) }

// The id of the challenge that these throws set on a board.
pub fn challenge_id(board_id: Str, throws: [Throw]) -> Text {
  "{board_id}_" + throws.map(aim => "{aim.bearing}-{aim.power}").join("_")
}

// A plan that keeps the rules, with its pieces anywhere and as little thread as it may have.
pub fn random_plan(seed: u32) -> Plan {
  var rng = random.new(seed), plan = new_plan
  for step in 0..200 {
    spot = point(rng.between(-18, 18), rng.between(-18, 18))
    changed = match step % 4 {
      0 => Plan { ..plan, knot: spot }
      1 => Plan { ..plan, puck: spot }
      2 => Plan { ..plan, pegs: plan.pegs[1..] + [spot] }
      else => Plan { ..plan, pegs: plan.pegs + [spot] }
    }

    if find_faults(changed).is_empty() { plan = changed }
  }

  Plan { ..plan, length: max(10, distance(plan.knot, plan.puck) + 1) }
}

// The catalog's boards, and some that a player could make.
pub fn boards(seed: u32) -> List<Board> {
  short = random_plan(seed)
  (catalog.patterns + catalog.free_boards).map(puzzle => puzzle.board)
    + [full_plan, short, Plan { ..short, length: 300 }].map(plan => plan.board())
}
