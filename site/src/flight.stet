// How a thrown puck moves. This only suggests where the puck goes next, and the thread decides
// whether it can, so nothing here has to be exact.
//
// The puck is a bobbin with a brake. Thrown across its thread, it swings. Thrown away along the
// thread, it lets more out until the brake stops it or there's none left. It winds in any slack.
import json { Json }
import ./board { hoop_radius, puck_radius }
import ./geometry { Point, distance }
import ./pegs { corner_radius }
import ./thread { Thread }
import ./vector { Vector }

pub const ticks_per_second = 200

// A pace is a speed in thousandths of a board unit a tick. The cloth takes `friction` off the pace
// at every tick, and the brake takes its share off just the outward part.
const top_pace = 122_000
const friction = 180
const brake = 130

// Catching on a peg partway through a tick takes a little more thread than was planned for.
const reserve = 30

pub type Bearing = Int where 0 <= it <= 359
pub type Power = Int where 1 <= it <= 100
pub data Throw is Json { bearing: Bearing, power: Power }

// From the knot there's no arm to swing on, so a throw that begins there flies straight out until
// it bounces. That's settled as it begins, and not by where the puck is at each tick. A throw that
// merely passes over the knot has to go on as it always has, or links and unfinished threads would
// change.
type Motion = swinging | straight_from_knot

pub type Flight {
  heading: Vector,
  pub readonly pace: Size,
  // How much thread has been pulled past the brake.
  let_out: F64,
  motion: Motion,
  pub readonly bounces: Int = 0,
}

// Where the puck would be after a tick if nothing were in its way, how it would be moving, and
// how much thread would have slipped past the brake.
data Step { to: Point, velocity: Vector, slip: F64 = 0.0 }

pub fn Flight.new(thread: Thread, throw: Throw) -> Flight {
  // With the square root, twice the power goes twice as far.
  pace = F64(top_pace) * (F64(throw.power) / 100.0).sqrt()

  // Browsers may differ in a sine's last digit. Rounding it makes a throw the same in all of them.
  heading = Vector.at((Vector.toward(F64(throw.bearing)) * 10_000.0).rounded()).unit()
  let_out = min(F64(thread.laid), usable_length(thread))
  Flight {
    heading,
    pace: pace.to_int_clamped(0, top_pace),
    let_out,
    motion: if thread.laid == 0 { :straight_from_knot } else { :swinging },
  }
}

fn usable_length(thread: Thread) -> F64 { F64(thread.length - reserve) }

pub fn Flight.is_over(self) -> Bool { @pace == 0 }

fn speed(pace: Int) -> F64 { F64(pace) / 1000.0 }

pub fn Flight.tick(edit self, edit thread: Thread) {
  require not @is_over()
  claim @pace < old @pace
  claim thread.is_same_as(old thread) and thread.follows_the_puck(old thread)

  @pace = max(0, @pace - friction)
  step = @plan(thread)
  if is_on_cloth(step.to) and thread.slide(step.to) {
    @heading = step.velocity.unit()
    @pace = (step.velocity.length() / speed(1)).round().to_int_clamped(0, @pace)
    @let_out += step.slip
  } else {
    @heading = rebound(thread, step).unit()
    @pace -= @pace / 5
    @bounces += 1
    @motion = :swinging
  }
}

fn Flight.plan(self, thread: Thread) -> Step {
  match @motion {
    :swinging => @plan_swing(thread)
    :straight_from_knot => @plan_straight_out(thread)
  }
}

fn Flight.plan_swing(self, thread: Thread) -> Step {
  pivot = Vector.at(thread.pivot())
  arm = Vector.at(thread.puck()) - pivot
  velocity = @heading * speed(@pace)
  reach = arm.length() + @let_out - F64(thread.laid)
  if (arm + velocity).length() <= reach {
    return Step { to: (pivot + arm + velocity).rounded(), velocity }
  }

  slip = @slip(thread, velocity.dot(arm.unit()))
  swing = velocity.dot(arm.unit().turned_right())
  outward = (arm + velocity).unit()
  Step {
    to: (pivot + outward * (reach + slip)).rounded(),
    velocity: outward * slip + outward.turned_right() * swing,
    slip,
  }
}

fn Flight.plan_straight_out(self, thread: Thread) -> Step {
  pivot = Vector.at(thread.pivot())
  slip = @slip(thread, speed(@pace))
  Step { to: (pivot + @heading * (@let_out + slip)).rounded(), velocity: @heading * slip, slip }
}

// How much thread slips past the brake in a tick, when the puck pulls outward at this speed.
fn Flight.slip(self, thread: Thread, pull: F64) -> F64 {
  max(0.0, min(pull - speed(brake), usable_length(thread) - @let_out))
}

fn is_on_cloth(puck: Point) -> Bool { Vector.at(puck).length() <= F64(hoop_radius - puck_radius) }

// The puck glances off the hoop or a peg. But when it has wound itself right up to a peg, it comes
// straight back as a tetherball does, and so begins to unwind.
fn rebound(thread: Thread, step: Step) -> Vector {
  puck = thread.puck()
  peg = thread.peg_in_the_way(step.to) else return glance(step.velocity, -Vector.at(puck))
  outward = Vector.between(thread.pivot(), puck).unit()
  is_swinging = step.velocity.unit().dot(outward).abs() < 0.2
  is_wound_up = is_swinging and distance(peg, thread.pivot()) <= corner_radius
  if is_wound_up { -step.velocity } else { glance(step.velocity, Vector.between(peg, puck)) }
}

// `away` points straight out from what was hit.
fn glance(velocity: Vector, away: Vector) -> Vector {
  normal = away.unit()
  approach = -velocity.dot(normal)

  // Even a graze sends the puck clear, or it would hit again at the next tick.
  velocity + normal * (approach + max(approach, velocity.length() / 10.0))
}

// Plays a whole throw at once.
pub fn play(edit thread: Thread, throw: Throw) {
  claim thread.is_same_as(old thread)

  var flight = Flight(thread, throw)
  while not flight.is_over() { flight.tick(edit thread) }
}

// Evenly spaced spots on the way that a throw will go, up to its first bounce.
pub fn preview(thread: Thread, throw: Throw, spacing: F64, max_spots: Int) -> List<Point> {
  var trial = copy thread, flight = Flight(thread, throw), spots = List<Point>(), traveled = 0.0
  while not flight.is_over() and flight.bounces == 0 and spots.size < max_spots {
    from = trial.puck()
    flight.tick(edit trial)
    moved = Vector.between(from, trial.puck())
    traveled += moved.length()
    if traveled >= spacing {
      traveled -= spacing
      spots.push((Vector.at(trial.puck()) - moved.unit() * traveled).rounded())
    }
  }

  spots
}
