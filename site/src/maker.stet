// The screen on which a player lays out a board.
import icons { Icon }
import router
import widgets/shortcuts
import ./faults { free_spot }
import ./geometry { Coordinate, point }
import ./keys { keep_arrows }
import ./layout { Layout, NotFound }
import ./made { MadeId, read_id, write_id }
import ./making { making }
import ./plan { Plan, new_plan }
import ./plan_hoop { PlanHoop }
import ./puzzle { Dye }
import ./saved_boards

view NewBoard() at "/make" in Layout { <Maker start={new_plan}/> }

view CopyOfBoard(id: Text) at "/make/{id}" in Layout {
  if read_id(id) is some(plan) { <Maker start={plan}/> } else { <NotFound/> }
}

fn save_and_play(plan: Plan) {
  id = MadeId.of(write_id(plan)) else panic("a plan with no faults has an id")
  saved_boards.add(id)
  router.push("/play/{id}")
}

view Maker(start: Plan) {
  live work = making(start)

  // What the spot's fields hold. Each is none while it's blank or half typed.
  var right: Coordinate? = none
  var down: Coordinate? = none

  live problems = @work.faults.map(fault => fault.describe())
    + if @right is none or @down is none {
      ["{@work.chosen.label()} needs a spot on the cloth, in whole centimeters."]
    } else {
      []
    }

  task show_spot {
    restart on @work.chosen, @work.spot

    @right = @work.spot.x
    @down = @work.spot.y
  }

  var listener = shortcuts.Listener()

  fn press(event: KeyEvent) {
    order = @listener.press(event, keys.maker_commands) else return
    match order {
      :nudge(x, y) => @work.nudge(x, y)
      :remove => if not event.repeat { @work.remove_peg() }
    }
  }

  <title>"Make a board · Thread Around the Dots"</title>
  <main tabindex="-1" class="maker dye-{@work.plan.dye.name}" on.keydown={press(event)}>
    <div class="stage">
      <PlanHoop work={@work}/>
      <p class="caption">"Tap bare cloth to add a peg. Drag the pegs, the knot and the puck."</p>
    </div>
    <section class="panel pieces" aria-label="Pieces">
      <h1>"Make a board"</h1>
      <PieceFields work={@work} right={edit @right} down={edit @down}/>
      <small class="muted wide-only">"Arrow keys move a piece, and Delete removes a peg."</small>
      <div class="problems" role="status">
        for i, problem in @problems key i { <p>{problem}</p> }
      </div>
    </section>
    <section class="panel details" aria-label="Thread and name">
      <Details work={@work}/>
      <button
        class="primary"
        disabled={not @problems.is_empty()}
        on.click={save_and_play(@work.plan)}
      >
        "Save and play"
      </button>
    </section>
  </main>
}

view PieceFields(work: making, edit right: Coordinate?, edit down: Coordinate?) {
  fn move_as_typed() {
    if @right is some(x) and @down is some(y) { work.move_to(point(x, y)) }
  }

  <label>
    "Piece"
    <select value={work.choice} on.change={work.choose(value)}>
      for i, piece in work.plan.pieces() key i { <option value={i}>{piece.label()}</option> }
    </select>
  </label>
  <div class="pair">
    // A phone's numeric keypad has no minus, so these have no inputmode.
    <label>
      "Right (cm)" <input type="number" value={edit @right} on.input={move_as_typed()}/>
    </label>
    <label>"Down (cm)" <input type="number" value={edit @down} on.input={move_as_typed()}/></label>
    <button on.click={work.add_peg(free_spot(work.plan))}>
      <Icon name={icons.plus}/>"Add a peg"
    </button>
    <button disabled={work.chosen is not :peg(_)} on.click={work.remove_peg()}>"Remove peg"</button>
  </div>
}

view Details(work: making) {
  var length: Int? = work.plan.length

  <label>"Name" <input value={work.plan.name} on.input={work.set_name(value)}/></label>
  <label>
    "Thread length (cm)"
    // A field with no whole number in it gives no thread, which is a fault like any other.
    <input type="number" value={edit @length} on.input={work.set_length(@length else 0)}/>
  </label>
  <fieldset on.keydown={keep_arrows(event)}>
    <legend>"Color"</legend>
    for dye in Dye.all {
      <input
        type="radio"
        name="dye"
        class="swatch dye-{dye.name}"
        aria-label={dye.name}
        checked={dye == work.plan.dye}
        on.change={work.set_dye(dye)}
      />
    }
  </fieldset>
}
