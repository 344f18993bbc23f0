// One try at a board: the throws so far, and the thread that they've left.
import ./board { Board }
import ./flight { Flight, Throw }
import ./thread { Thread }

data Turn { throw: Throw, before: Thread }

pub type Game { pub readonly thread: Thread, flight: Flight? = none, turns: List<Turn> = [] }
  claim every turn in @turns { turn.before.is_same_as(@thread) }

// The game as it stands once these throws have been played.
pub fn Game.new(board: Board, throws: [Throw] = []) -> Game {
  claim result.thread.length == board.thread_length and result.thread.strand.pegs == board.pegs
  claim result.throws() == throws and not result.is_moving()

  var game = Game { thread: board.new_thread() }
  for throw in throws {
    game.throw(throw)
    while game.is_moving() { _ = game.tick() }
  }

  game
}

pub fn Game.is_moving(self) -> Bool { @flight is not none }

pub fn Game.throws(self) -> List<Throw> {
  claim result.size == @turns.size and every i, turn in @turns { result[i] == turn.throw }

  @turns.map(turn => turn.throw)
}

// A throw begins wherever the puck stopped. A puck that's still moving can't be thrown.
pub fn Game.throw(edit self, throw: Throw) {
  claim @thread == old @thread and @is_moving()
  claim if old @is_moving() {
    identical(self, old self)
  } else {
    @turns == old @turns + [Turn { throw, before: @thread }]
  }

  if @is_moving() { return }
  @turns.push(Turn { throw, before: @thread })
  @flight = Flight(@thread, throw)
}

// Moves the puck on by one tick, and returns whether it bounced.
pub fn Game.tick(edit self) -> Bool {
  claim @thread.is_same_as(old @thread) and @turns == old @turns
  claim @thread.follows_the_puck(old @thread)

  var flight = @flight else return false
  bounces = flight.bounces
  flight.tick(edit @thread)
  @flight = if flight.is_over() { none } else { flight }
  flight.bounces > bounces
}

// Takes back the last throw, even if the puck is still moving, and returns it.
pub fn Game.undo(edit self) -> Throw? {
  claim @thread.is_same_as(old @thread)
  claim if (old @turns).last() is some(turn) {
    result == turn.throw and @thread == turn.before and not @is_moving()
  }

  claim @turns == (old @turns)[..max(0, (old @turns).size - 1)]

  turn = try @turns.pop()
  @thread = turn.before
  @flight = none
  turn.throw
}
