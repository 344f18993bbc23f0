// A board is a round hoop of cloth with pegs in it, and a thread that's ready to be thrown.
import ./geometry { Point }
import ./thread { Thread }

pub const hoop_radius = 10_000
pub const puck_radius = 500

// That makes the cloth 40 cm across.
pub const units_per_cm = 500

pub data Board { pegs: List<Point>, knot: Point, puck: Point, thread_length: Int }

pub fn Board.new_thread(self) -> Thread {
  Thread.straight(@pegs, @knot, @puck, @thread_length)
    else panic("a board's puck starts within reach and in sight of its knot")
}
