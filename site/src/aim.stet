// Turning what the player does into a throw.
import ./flight { Throw }
import ./thread { Thread }
import ./vector { Vector }

// These are in widths of the hoop, so that a pull feels the same on any screen.
const shortest_pull = 0.02
const longest_pull = 0.32

const gentle_power = 15

fn throw_toward(heading: Vector, power: Int) -> Throw {
  bearing = heading.bearing().round().to_int_clamped(-180, 180).floor_mod(360)
  Throw { bearing, power: power.clamp(1, 100) }
}

// The puck flies the opposite way, as from a slingshot. A very short pull isn't a throw.
pub fn from_pull(pull: Vector) -> Throw? {
  if pull.length() < shortest_pull { return none }
  share = (pull.length() - shortest_pull) / (longest_pull - shortest_pull)
  throw_toward(-pull, (share * 100.0).round().to_int_clamped(1, 100))
}

// Each turn starts out aimed for a gentle swing.
pub fn across(thread: Thread) -> Throw {
  throw_toward(Vector.between(thread.pivot(), thread.puck()).turned_right(), gentle_power)
}

pub fn nudged(throw: Throw, degrees: Int, power: Int) -> Throw {
  Throw {
    bearing: (throw.bearing + degrees).floor_mod(360),
    power: (throw.power + power).clamp(1, 100),
  }
}

expect nudged(Throw { bearing: 1, power: 99 }, -2, 2) == Throw { bearing: 359, power: 100 }
expect from_pull(Vector { x: 0.01 }) is none
expect from_pull(Vector { x: -0.17 }) == Throw { bearing: 90, power: 50 }
expect from_pull(Vector { x: 3.0, y: 3.0 }) == Throw { bearing: 315, power: 100 }
