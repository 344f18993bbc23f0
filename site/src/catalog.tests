import ./board { hoop_radius, puck_radius }
import ./flight { play }
import ./geometry { distance }
import ./samples { boards }
import ./strand { is_clear }
import ./thread { puck_clearance }

test "every pattern's solution makes its picture" {
  puzzle = each(patterns)
  var thread = puzzle.board.new_thread()
  for throw in puzzle.solution {
    expect thread.wraps() != puzzle.picture?.wraps
    play(edit thread, throw)
  }

  expect thread.wraps() == puzzle.picture?.wraps
}

test "every picture is of a thread that misses the pegs, and is short enough" {
  puzzle = each(patterns)
  points = (puzzle.picture else panic("a pattern has a picture")).points(puzzle.board)
  var length = 0
  for i in 1..points.size {
    expect is_clear(puzzle.board.pegs, points[i - 1], points[i])
    length += distance(points[i - 1], points[i])
  }

  expect length <= puzzle.board.thread_length
}

test "the puck starts clear of the pegs, and has room to go round each" (seed: u32) {
  board = each(boards(seed))
  for peg in board.pegs {
    expect distance(peg, board.puck) > puck_clearance
    expect distance(peg, point(0, 0)) + puck_clearance + 1000 < hoop_radius - puck_radius
    expect board.pegs.all(other => other == peg or distance(peg, other) > 2 * puck_clearance + 1000)
  }
}

test "each board is found by its id" {
  puzzle = each(patterns + free_boards)
  expect find(puzzle.id) == puzzle and find("nowhere") is none
}
