import ./catalog
import ./flight { play }

const slalom = catalog.patterns[3]

test "each throw begins where the last one stopped" (first: Throw, second: Throw) {
  var thread = slalom.board.new_thread()
  play(edit thread, first)
  play(edit thread, second)
  game = Game(slalom.board, throws: [first, second])
  expect game.thread == thread and game.throws() == [first, second]
}

test "a moving puck can't be thrown again" {
  var game = Game(slalom.board)
  game.throw(slalom.solution[0])
  game.throw(slalom.solution[1])
  expect game.throws() == slalom.solution[..1]
}

test "undo takes back a throw that's under way, and then the ones before it" {
  var game = Game(slalom.board, throws: slalom.solution[..1])
  after_one = game
  game.throw(slalom.solution[1])
  for _ in 0..50 { _ = game.tick() }
  expect game.undo() == slalom.solution[1]
  expect game == after_one
  expect game.undo() == slalom.solution[0]
  expect game.undo() is none
  expect game == Game(slalom.board)
}
