import ./catalog
import ./flight { play }

const snail = catalog.patterns[1]

type Step = throw(Throw) | fly_a_little | come_to_rest | undo | show | show_throw | stop_showing
type Steps = List<Step> where it.size <= 30

test "a design is what the player's throws make, whatever was undone or shown" (steps: Steps) {
  // Starting with a wrap gives most runs something to keep.
  var own: List<Throw> = [Throw { bearing: 159, power: 20 }]
  var bench = Bench(snail.board, throws: own), is_showing = false
  for step in steps {
    match step {
      :throw(throw) => {
        if not is_showing and not bench.game.is_moving() { own.push(throw) }
        bench.throw(throw)
      }
      :fly_a_little => for _ in 0..30 { _ = bench.tick() }
      :come_to_rest => while bench.game.is_moving() { _ = bench.tick() }
      :undo => {
        if not is_showing { _ = own.pop() }
        _ = bench.undo()
      }
      :show => {
        is_showing = true
        bench.start_showing(snail.board)
      }
      :show_throw => bench.show_throw(snail.solution[0])
      :stop_showing => {
        is_showing = false
        bench.stop_showing()
      }
    }

    var thread = snail.board.new_thread()
    for throw in own { play(edit thread, throw) }
    design = Design { puzzle_id: snail.id, throws: own, weave: Weave.of(thread) }
    can_keep = not is_showing and not bench.game.is_moving() and not thread.wraps().is_empty()
    expect bench.design(snail.id) == if can_keep { some(design) } else { none }
    expect bench.draft() == own
  }
}
