// The hoop as something to lay a board out in.
import ./board { hoop_radius, units_per_cm }
import ./drawing { Pegs, Yarn }
import ./geometry { Point, point }
import ./hoop { BareHoop, Puck, board_spot }
import ./making { making }
import ./plan { Spot, in_units }
import ./vector { Vector }

// This is in centimeters from the middle.
const frame_edge = 21

// These are in centimeters too. On a phone, a fingertip is much wider than a peg.
const mouse_reach = 1.5
const finger_reach = 2.5
const longest_tap = 1.0

// A pointer that's down. It holds a piece, whose spot it started from, or else it may be a tap.
data Press { pointer: Int, from: Vector, held: Spot? }

fn pointed_at(event: PointerEvent) -> Vector {
  board_spot(Vector { x: event.x, y: event.y } / event.width) / F64(units_per_cm)
}

// A piece may be typed anywhere, but it's drawn where it can still be seen.
fn in_sight(spot: Spot) -> Spot {
  point(spot.x.clamp(-frame_edge, frame_edge), spot.y.clamp(-frame_edge, frame_edge))
}

fn drawn_at(spot: Spot) -> Point { in_units(in_sight(spot)) }

pub view PlanHoop(work: making) {
  var press: Press? = none

  // If the peg that's held is deleted, the drag mustn't pass to another piece.
  task let_go {
    restart on work.plan.pegs.size

    @press = none
  }

  fn start_press(event: PointerEvent) {
    if event.button != 0 or @press is not none { return }
    from = pointed_at(event)
    gaps =
      work.plan.pieces().map(piece => (Vector.at(in_sight(work.plan.spot(piece))) - from).length())
    nearest = gaps.min() else panic("a plan has a knot")
    var held: Spot? = none
    if nearest <= if event.touch { finger_reach } else { mouse_reach } {
      // Of pieces on one spot, the last is drawn on top.
      work.choose(gaps.find_last_where(gap => gap == nearest) else panic("one is the nearest"))
      held = in_sight(work.spot)
    }

    @press = Press { pointer: event.id, from, held }
  }

  fn move_press(event: PointerEvent) {
    Press { pointer, from, held } = @press else return
    if pointer != event.id { return }
    moved = pointed_at(event) - from
    if held is some(start) {
      work.move_to(in_sight((Vector.at(start) + moved).rounded()))
    } else if moved.length() > longest_tap {
      @press = none
    }
  }

  fn end_press(event: PointerEvent) {
    Press { pointer, from, held } = @press else return
    if pointer != event.id { return }
    @press = none
    is_on_cloth = from.length() <= F64(hoop_radius / units_per_cm)
    if held is none and is_on_cloth { work.add_peg(from.rounded()) }
  }

  plan = work.plan
  pegs = plan.pegs.map(drawn_at)
  at_fault = work.faults.flat_map(fault => fault.pieces())

  <BareHoop
    class="laying-out"
    tabindex="0"
    role="group"
    aria-label="The hoop. The arrow keys move the chosen piece."
    on.pointerdown={start_press(event)}
    on.pointermove={move_press(event)}
    on.pointerup={end_press(event)}
    on.pointercancel={@press = none}
  >
    for i, piece in plan.pieces() key i {
      spot = drawn_at(plan.spot(piece))
      if at_fault.has(piece) { <circle class="fault" cx={spot.x} cy={spot.y} r="1146"/> }
      if piece == work.chosen { <circle class="chosen" cx={spot.x} cy={spot.y} r="780"/> }
    }
    <Yarn pegs={pegs} points={[drawn_at(plan.knot), drawn_at(plan.puck)]} wraps={[]}/>
    <Pegs pegs={pegs}/>
    // The length may be anything for now, so the puck is drawn full.
    <Puck puck={drawn_at(plan.puck)} length={1} laid={0}/>
  </BareHoop>
}
