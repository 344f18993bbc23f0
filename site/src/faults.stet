// The rules that a made board has to keep, and the ways in which a plan can break them.
import unicode
import ./board { Board, hoop_radius, puck_radius }
import ./geometry { Point, distance, misses, point, squared_distance }
import ./plan { Piece, Plan, Spot, is_scaled }
import ./strand { peg_radius }
import ./thread { Thread, puck_clearance }
import ./wraps { letter }

pub const max_pegs = 12
pub const max_name_size = 24

// These are in centimeters. The ends are the thread's: the knot and the puck.
pub const peg_reach = 14
pub const peg_spacing = 7
pub const end_reach = 18
pub const end_spacing = 3
pub const thread_clearance = 3
pub const min_length = 10
pub const max_length = 300
const min_spare = 1

pub type Fault =
  | no_pegs
  | extra_peg(Int)
  | too_far_out(Piece)
  | pegs_too_close(Int, Int)
  | near_the_thread(Int)
  | ends_too_close
  | length_out_of_range
  | too_short(needed: Int)
  | no_name
  | name_too_long(size: Int)

pub fn Fault.describe(self) -> Text {
  match self {
    :no_pegs => "A board needs at least one peg."
    :extra_peg(i) => "Peg {letter(i)} is a peg too many: a board has at most {max_pegs}."
    :too_far_out(piece) => {
      reach = if piece is :peg(_) { peg_reach } else { end_reach }
      "{piece.label()} is too far out: keep it within {reach} cm of the middle."
    }
    :pegs_too_close(a, b) =>
      "Pegs {letter(a)} and {letter(b)} are too close: keep them {peg_spacing} cm apart."
    :near_the_thread(i) =>
      "Peg {letter(i)} is too near the thread: keep it {thread_clearance} cm away."
    :ends_too_close => "The knot and the puck are too close: keep them {end_spacing} cm apart."
    :length_out_of_range => "The thread's length has to be {min_length} to {max_length} whole cm."
    :too_short(needed) => "The thread is too short: this knot and puck need {needed} cm."
    :no_name => "The board needs a name."
    :name_too_long(size) => "A name has up to {max_name_size} characters, and this one has {size}."
  }
}

// The pieces to mark on the hoop.
pub fn Fault.pieces(self) -> List<Piece> {
  match self {
    :extra_peg(i) | :near_the_thread(i) => [:peg(i)]
    :too_far_out(piece) => [piece]
    :pegs_too_close(a, b) => [:peg(a), :peg(b)]
    :ends_too_close | :too_short(_) => [:knot, :puck]
    :no_pegs | :length_out_of_range | :no_name | :name_too_long(_) => []
  }
}

// Links and saved boards depend on these numbers, so they aren't taken from the code.
pub spec fn keeps_the_rules(plan: Plan) -> Bool {
  has_good_pegs(plan)
    and has_a_good_thread(plan)
    and 1 <= unicode.grapheme_count(unicode.trim(plan.name)) <= 24
}

spec fn has_good_pegs(plan: Plan) -> Bool {
  1 <= plan.pegs.size <= 12 and every i in 0..plan.pegs.size { is_well_placed(plan, i) }
}

spec fn is_well_placed(plan: Plan, i: Int) -> Bool {
  require 0 <= i < plan.pegs.size

  peg = plan.pegs[i]
  peg.x * peg.x + peg.y * peg.y <= 14 * 14
    and misses(plan.knot, plan.puck, peg, 3)
    and every earlier in 0..i { squared_gap(plan.pegs[earlier], peg) >= 7 * 7 }
}

spec fn has_a_good_thread(plan: Plan) -> Bool {
  Plan { knot, puck, length, .. } = plan

  knot.x * knot.x + knot.y * knot.y <= 18 * 18
    and puck.x * puck.x + puck.y * puck.y <= 18 * 18
    and squared_gap(knot, puck) >= 3 * 3
    and 10 <= length <= 300
    and (length - 1) * (length - 1) >= squared_gap(knot, puck)
}

spec fn squared_gap(a: Spot, b: Spot) -> Int {
  (b.x - a.x) * (b.x - a.x) + (b.y - a.y) * (b.y - a.y)
}

// No board that the rules allow is one that can't be played: its thread can be laid, and its puck
// starts on the cloth and clear of every peg.
pub proof fn a_good_board_can_start(plan: Plan, made: Board) {
  require keeps_the_rules(plan), plan.describes(made)

  spec room = hoop_radius - puck_radius
  claim Thread.straight(made.pegs, made.knot, made.puck, made.thread_length) is not none
  claim squared_gap(point(0, 0), made.puck) <= room * room
  claim every peg in made.pegs {
    squared_gap(peg, made.puck) > puck_clearance * puck_clearance
  }

  a_longer_line_reaches(made.knot, made.puck, (plan.length - 1) * 500)
  prove every i in 0..made.pegs.size {
    misses(made.knot, made.puck, made.pegs[i], peg_radius)
      and squared_gap(made.pegs[i], made.puck) >= 1500 * 1500
  } by {
    scaling_keeps_a_peg_clear(
      plan.knot,
      plan.puck,
      plan.pegs[i],
      made.knot,
      made.puck,
      made.pegs[i],
    )
  }
}

proof fn a_longer_line_reaches(from: Point, to: Point, length: Int) {
  require length >= 0, length * length >= squared_gap(from, to)
  claim distance(from, to) <= length
}

proof fn scaling_keeps_a_peg_clear(
  a: Spot,
  b: Spot,
  c: Spot,
  knot: Point,
  puck: Point,
  peg: Point,
) {
  require is_scaled(a, knot), is_scaled(b, puck), is_scaled(c, peg), misses(a, b, c, 3)
  claim misses(knot, puck, peg, peg_radius) and squared_gap(peg, puck) >= 1500 * 1500

  geometry.missing_covers_the_whole_line(a, b, c, 3, 1, 1)
}

pub fn find_faults(plan: Plan) -> List<Fault> {
  claim result.is_empty() == keeps_the_rules(plan)

  peg_faults(plan) + thread_faults(plan) + name_faults(plan.name)
}

pub fn is_within(spot: Spot, reach: u8) -> Bool {
  squared_distance(point(0, 0), spot) <= Int(reach) * reach
}

fn peg_faults(plan: Plan) -> List<Fault> {
  claim result.is_empty() == has_good_pegs(plan)

  if plan.pegs.is_empty() { return [:no_pegs] }

  var found = List<Fault>()
  for i, peg in plan.pegs {
    invariant found.is_empty() == (i <= 12 and every done in 0..i { is_well_placed(plan, done) })

    if i >= max_pegs { found.push(:extra_peg(i)) }
    if not is_within(peg, peg_reach) { found.push(:too_far_out(:peg(i))) }
    if not misses(plan.knot, plan.puck, peg, thread_clearance) { found.push(:near_the_thread(i)) }
    spec was_empty = found.is_empty()
    for earlier in 0..i {
      invariant found.is_empty()
        == (was_empty and every done in 0..earlier { squared_gap(plan.pegs[done], peg) >= 7 * 7 })

      if squared_distance(plan.pegs[earlier], peg) < peg_spacing * peg_spacing {
        found.push(:pegs_too_close(earlier, i))
      }
    }
  }

  found
}

fn thread_faults(plan: Plan) -> List<Fault> {
  Plan { knot, puck, length, .. } = plan

  var found = List<Fault>()
  if not is_within(knot, end_reach) { found.push(:too_far_out(:knot)) }
  if not is_within(puck, end_reach) { found.push(:too_far_out(:puck)) }
  if squared_distance(knot, puck) < end_spacing * end_spacing { found.push(:ends_too_close) }

  // The length is a whole number, so rounding the distance up changes no answer.
  needed = distance(knot, puck) + min_spare
  if length < min_length or length > max_length {
    found.push(:length_out_of_range)
  } else if length < needed {
    found.push(:too_short(needed))
  }

  found
}

fn name_faults(name: Str) -> List<Fault> {
  size = unicode.grapheme_count(unicode.trim(name))
  if size == 0 { [:no_name] } else if size > max_name_size { [:name_too_long(size)] } else { [] }
}

// Where to put a peg that's added without pointing. It breaks no rule if that can be helped, and
// then it's as near the middle as it can be.
pub fn free_spot(plan: Plan) -> Spot {
  side = 2 * peg_reach + 1
  square = List.filled_by(side * side, i => point(i % side - peg_reach, i / side - peg_reach))
  best = square.max_by(
    spot => (
      is_within(spot, peg_reach) and misses(plan.knot, plan.puck, spot, thread_clearance),
      min(
        plan.pegs.map(peg => squared_distance(peg, spot)).min() else 0,
        peg_spacing * peg_spacing,
      ),
      -squared_distance(point(0, 0), spot),
    )
  )
  best else panic("the square has spots")
}
