// The state of the board that's being laid out.
import ./faults { find_faults }
import ./geometry { Coordinate, point }
import ./plan { Plan, Spot }
import ./puzzle { Dye }

pub helper making(start: Plan) {
  pub var plan = start

  // The chosen piece's position among the plan's pieces, where the pegs come first.
  pub var choice = 0

  pub live chosen = @plan.pieces()[@choice]
  pub live spot = @plan.spot(@chosen)
  pub live faults = find_faults(@plan)

  pub fn choose(position: Int) { @choice = position }

  pub fn move_to(to: Spot) { @plan.move(@chosen, to) }

  pub fn nudge(right: Int, down: Int) {
    x = Coordinate.of(@spot.x + right) else return
    y = Coordinate.of(@spot.y + down) else return
    move_to(point(x, y))
  }

  pub fn add_peg(at: Spot) {
    @choice = @plan.pegs.size
    @plan.pegs.push(at)
  }

  pub fn remove_peg() {
    :peg(i) = @chosen else return
    @choice = max(0, i - 1)
    _ = @plan.pegs.remove(i)
  }

  pub fn set_name(name: Str) { @plan.name = name }

  pub fn set_length(length: Int) { @plan.length = length }

  pub fn set_dye(dye: Dye) { @plan.dye = dye }
}
