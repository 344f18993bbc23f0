// Whose game is on the board: the player's own, or the solution that Show me plays. This decides
// what may be kept, and has no vars, so that it can be proved.
import ./board { Board }
import ./flight { Throw }
import ./gallery { Design }
import ./game { Game }
import ./weave { Weave }

pub type Bench {
  pub readonly game: Game,
  // The player's own game waits here while the solution is played on the board.
  set_aside: Game? = none,
}

pub fn Bench.new(board: Board, throws: [Throw] = []) -> Bench {
  claim not result.is_showing() and result.own().throws() == throws

  Bench { game: Game(board, throws: throws) }
}

pub fn Bench.is_showing(self) -> Bool { @set_aside is not none }

spec fn Bench.own(self) -> Game { @set_aside else @game }

// Whether a solution that was on the board still is, with the player's game untouched.
spec fn Bench.keeps_games_apart(self, earlier: Bench) -> Bool {
  @is_showing() == earlier.is_showing() and if @is_showing() { identical(@own(), earlier.own()) }
}

// The player's throw.
pub fn Bench.throw(edit self, throw: Throw) {
  claim @keeps_games_apart(old self)

  spec before = (old self).own()
  claim if @is_showing() or before.is_moving() {
    identical(@own(), before)
  } else {
    @own().throws() == before.throws() + [throw] and @own().thread == before.thread
  }

  if not @is_showing() { @game.throw(throw) }
}

// A throw of the solution. If it came late, it would be ignored.
pub fn Bench.show_throw(edit self, throw: Throw) {
  claim @keeps_games_apart(old self) and identical(@own(), (old self).own())

  if @is_showing() { @game.throw(throw) }
}

// Moves the puck on by one tick, and returns whether it bounced.
pub fn Bench.tick(edit self) -> Bool {
  claim @keeps_games_apart(old self) and @own().throws() == (old self).own().throws()

  @game.tick()
}

pub fn Bench.undo(edit self) -> Throw? {
  claim @keeps_games_apart(old self)

  spec before = (old self).own().throws()
  claim @is_showing() or @own().throws() == before[..max(0, before.size - 1)]

  @game.undo()
}

// Unpicks the player's thread if it's the one that they `agreed` to lose, and returns whether it
// was.
pub fn Bench.start_over(edit self, board: Board, agreed: [Throw]) -> Bool {
  claim result == ((old self).own().throws() == agreed)
  claim if result { @own().throws().is_empty() } else { identical(self, old self) }

  if @draft() != agreed { return false }
  self = Bench(board)
  true
}

pub fn Bench.start_showing(edit self, board: Board) {
  claim @is_showing() and identical(@own(), (old self).own())

  previous = replace(edit @game, Game(board))
  if not @is_showing() { @set_aside = previous }
}

pub fn Bench.stop_showing(edit self) {
  claim not @is_showing() and identical(@game, (old self).own())

  if @set_aside.take() is some(own) { @game = own }
}

// The design that tying off would keep now, if there's one to keep.
pub fn Bench.design(self, puzzle_id: Str) -> Design? {
  spec own = @own()
  claim (result is none) == (@is_showing() or own.is_moving() or own.thread.wraps().is_empty())
  claim if result is some(design) {
    design.puzzle_id == puzzle_id
      and design.throws == own.throws()
      and design.weave.wraps == own.thread.wraps()
      and design.weave.end == own.thread.puck()
  }

  if @is_showing() or @game.is_moving() { return none }
  weave = Weave.of(@game.thread)
  if weave.wraps.is_empty() { return none }
  Design { puzzle_id, throws: @game.throws(), weave }
}

// The throws to save for the next visit. They come back as the player's own, so they must be.
pub fn Bench.draft(self) -> List<Throw> {
  claim result == @own().throws()

  if @set_aside is some(own) { own.throws() } else { @game.throws() }
}
