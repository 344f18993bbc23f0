// The hoop as something to lay a board out in.
import ./drawing { Pegs, Yarn }
import ./geometry { Point, point }
import ./hoop { BareHoop, Puck }
import ./making { making }
import ./plan { Spot, in_units }

// This is in centimeters from the middle.
const frame_edge = 21

// A piece may be typed anywhere, but it's drawn where it can still be seen.
fn in_sight(spot: Spot) -> Spot {
  point(spot.x.clamp(-frame_edge, frame_edge), spot.y.clamp(-frame_edge, frame_edge))
}

fn drawn_at(spot: Spot) -> Point { in_units(in_sight(spot)) }

pub view PlanHoop(work: making) {
  plan = work.plan
  pegs = plan.pegs.map(drawn_at)
  at_fault = work.faults.flat_map(fault => fault.pieces())

  <BareHoop>
    for i, piece in plan.pieces() key i {
      spot = drawn_at(plan.spot(piece))
      if at_fault.has(piece) { <circle class="fault" cx={spot.x} cy={spot.y} r="1146"/> }
      if piece == work.chosen { <circle class="chosen" cx={spot.x} cy={spot.y} r="780"/> }
    }
    <Yarn pegs={pegs} points={[drawn_at(plan.knot), drawn_at(plan.puck)]} wraps={[]}/>
    <Pegs pegs={pegs}/>
    // The length may be anything for now, so the puck is drawn full.
    <Puck puck={drawn_at(plan.puck)} length={1} laid={0}/>
  </BareHoop>
}
