// The state of the board that's being played.
import ./aim { across, from_pull }
import ./bench { Bench }
import ./flight { Throw, ticks_per_second }
import ./gallery { Design }
import ./saved
import ./saved_drafts
import ./saved_gallery
import ./sound
import ./puzzle { Puzzle }
import ./vector { Vector }

// A drag on the cloth, in widths of the hoop. It can start anywhere, so a finger needn't hide the
// puck.
pub data Pull { pointer: Int, from: Vector, to: Vector }

fn spot(event: PointerEvent) -> Vector { Vector { x: event.x, y: event.y } / event.width }

pub helper session(puzzle: Puzzle) {
  // The draft as this tab last read or saved it.
  var seen_draft = saved_drafts.find(puzzle.id)

  var bench = Bench(puzzle.board, throws: saved_drafts.find(puzzle.id))
  pub var aim = across(@bench.game.thread)
  pub var pull: Pull? = none
  pub var finished: Design? = none

  // Whether the thread is finished, and the browser has stored it in the gallery.
  pub var is_kept = false

  pub live game = @bench.game
  pub live wraps = @game.thread.wraps()
  pub live verdict = puzzle.judge(@wraps)
  pub live is_showing = @bench.is_showing()
  pub live can_throw = not @game.is_moving() and not @is_showing and @finished is none
  pub live can_tie_off = @can_throw and not @wraps.is_empty()
  pub live can_undo = not @is_showing and not @game.throws().is_empty()
  live is_out_of_date = saved_drafts.find(puzzle.id) != @seen_draft

  pub fn set_aim(throw: Throw) {
    if not @is_showing { @aim = throw }
  }

  pub fn start_pull(event: PointerEvent) {
    if not @can_throw or event.button != 0 or @pull is not none { return }
    @pull = Pull { pointer: event.id, from: spot(event), to: spot(event) }
  }

  pub fn move_pull(event: PointerEvent) {
    held = @pull else return
    if held.pointer != event.id { return }
    @pull = Pull { ..held, to: spot(event) }
    @aim = from_pull(spot(event) - held.from) else @aim
  }

  pub fn release_pull(event: PointerEvent) {
    held = @pull else return
    if held.pointer != event.id { return }
    @pull = none
    if from_pull(held.to - held.from) is not none { launch() }
  }

  pub fn cancel_pull() { @pull = none }

  // Goes back to plain aiming, from whatever else was going on.
  pub fn settle() {
    @pull = none
    @finished = none
    @is_kept = false
    if @is_showing {
      @bench.stop_showing()
      @aim = across(@game.thread)
    }
  }

  pub fn launch() {
    if not @can_throw { return }
    @pull = none
    @bench.throw(@aim)
    save_draft()
    sound.launch()
  }

  // The throw that's taken back becomes the aim, ready to be adjusted.
  pub fn undo() {
    settle()
    if @bench.undo() is some(throw) { @aim = throw }
    save_draft()
  }

  // Returns false, and unpicks nothing, if the thread is no longer the one that was `agreed` to.
  pub fn start_over(agreed: [Throw]) -> Bool {
    saved.catch_up()
    if @is_out_of_date { take_up_draft() }
    if not @bench.start_over(puzzle.board, agreed) { return false }
    settle()
    @aim = across(@game.thread)
    save_draft()
    true
  }

  pub fn tie_off() {
    if not @can_tie_off { return }
    design = @bench.design(puzzle.id) else return
    settle()
    @finished = design
    @is_kept = saved_gallery.keep(puzzle, design)
    if @is_kept { set_draft([]) }
    sound.flourish()
  }

  // Carries on with a thread that has just been tied off.
  pub fn resume() {
    settle()
    save_draft()
  }

  pub fn show_solution() {
    if not @can_throw { return }
    settle()
    @bench.start_showing(puzzle.board)
  }

  task play_solution {
    run while @is_showing

    claim never uses Bench.throw

    for throw in puzzle.solution {
      @aim = throw
      await sleep(1s)
      @bench.show_throw(throw)
      await until not @game.is_moving()
    }

    await sleep(2s)
    settle()
  }

  fn save_draft() { set_draft(@bench.draft()) }

  fn set_draft(throws: [Throw]) {
    saved_drafts.set(puzzle.id, @seen_draft, throws)
    @seen_draft = throws
  }

  task follow_other_tabs {
    run while @is_out_of_date

    take_up_draft()
  }

  fn take_up_draft() {
    settle()
    throws = saved_drafts.find(puzzle.id)
    @bench = Bench(puzzle.board, throws: throws)
    @aim = across(@game.thread)
    @seen_draft = throws
  }

  task fly {
    run while @game.is_moving()

    var last_frame = await Window.next_frame(), ticks_due = 0.0
    while @game.is_moving() {
      now = await Window.next_frame()

      // A hidden tab gets no frames, so a long gap counts as a short one.
      ticks_due += min(now - last_frame, 100.0) / 1000.0 * F64(ticks_per_second)
      last_frame = now
      wraps_before = @wraps.size
      while ticks_due >= 1.0 and @game.is_moving() {
        ticks_due -= 1.0
        tick()
      }

      if @wraps.size != wraps_before { sound.pluck(@wraps.size) }
    }
  }

  fn tick() {
    if @bench.tick() { sound.knock() }
    if @game.is_moving() { return }

    // A match that the puck only passes through doesn't count, and nor does one that's shown.
    @aim = across(@game.thread)
    if @verdict is some(:matched) { tie_off() }
  }
}
