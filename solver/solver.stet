// Finds the solutions in catalog.stet. It isn't part of the page. For a new pattern, run
//
//     stet run solver/solver.stet -- star
import /site/src/catalog
import /site/src/flight { Throw, play }
import /site/src/geometry { distance }
import /site/src/pegs { Wrap }
import /site/src/thread { Thread }
import /site/src/wraps { count_right }

const bearings = 90
const powers = 20
const beam_width = 10
const max_throws = 18

// `wobble` counts the slightly different throws, along the way, that would have made other wraps.
data Attempt { thread: Thread, throws: List<Throw> = [], wobble: Int = 0 }

fn solve_pattern(id: Str) -> List<Throw>? {
  puzzle = try catalog.find(id)
  wanted = (try puzzle.picture).wraps
  var beam: List<Attempt> = [Attempt { thread: puzzle.board.new_thread() }]
  for _ in 0..max_throws {
    ranked = beam.flat_map(next_attempts).sorted_by(attempt => cost(attempt, wanted))
    if ranked.first_where(attempt => attempt.thread.wraps() == wanted) is some(solved) {
      return solved.throws
    }

    beam = varied(ranked)
  }

  none
}

// Leaves out the throws that are too delicate for a person to repeat.
fn next_attempts(from: Attempt) -> List<Attempt> {
  tried = List.filled_by(bearings * powers, i => {
    throw = Throw { bearing: i / powers * 360 / bearings, power: (i % powers + 1) * 100 / powers }
    var attempt = from
    play(edit attempt.thread, throw)
    attempt.throws.push(throw)
    attempt
  })

  outcomes = tried.map(attempt => attempt.thread.wraps())
  var steady = List<Attempt>()
  for i, attempt in tried {
    wobble = [-powers, -1, 1, powers].count(
      step => outcomes[(i + step).floor_mod(tried.size)] != outcomes[i]
    )
    if wobble <= 1 {
      steady.push(Attempt { ..attempt, wobble: from.wobble + wobble })
    }
  }

  steady
}

fn cost(attempt: Attempt, wanted: [Wrap]) -> (Int, Int) {
  made = attempt.thread.wraps()
  right = count_right(made, wanted)
  next_peg = wanted.get(right).map(wrap => attempt.thread.strand.pegs[wrap.peg])
  to_go = next_peg.map(peg => distance(peg, attempt.thread.puck())) else 0
  (made.size - 2 * right, attempt.wobble + to_go / 2000)
}

// Takes the best attempts that leave the puck in different parts of the board.
fn varied(ranked: [Attempt]) -> List<Attempt> {
  var chosen = List<Attempt>()
  for attempt in ranked {
    is_new = chosen.all(other => distance(other.thread.puck(), attempt.thread.puck()) > 2500)
    if is_new and chosen.size < beam_width { chosen.push(attempt) }
  }

  chosen
}

fn main() -> u8 {
  solution = solve_pattern(Env.args().last() else "") else {
    Log.line("That isn't a pattern's id, or no solution was found.")
    return 1
  }

  Console.print(solution.map(throw => "({throw.bearing}, {throw.power})").join(", "))
  0
}

test "the solver finds that the first pattern takes one throw" {
  expect solve_pattern("first-catch")?.size == 1
}
