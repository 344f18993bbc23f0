import ./geometry { Coordinate }
import ./plan { new_plan }
import ./samples { full_plan }

fn with_peg_b(x: Coordinate, y: Coordinate) -> List<Fault> {
  find_faults(Plan { ..new_plan, pegs: new_plan.pegs + [point(x, y)] })
}

test with_peg_b {
  7, 0            => []
  5, 5            => []
  0, -14          => []
  -2, 7           => []
  6, 3            => [:pegs_too_close(0, 1)]
  0, 0            => [:pegs_too_close(0, 1)]
  1, -14          => [:too_far_out(:peg(1))]
  10, -10         => [:too_far_out(:peg(1))]
  20_000, -20_000 => [:too_far_out(:peg(1))]
  -3, 7           => [:near_the_thread(1)]
}

fn with_thread(knot: Spot, puck: Spot, length: Int) -> List<Fault> {
  find_faults(Plan { ..new_plan, knot, puck, length })
}

test with_thread {
  point(0, 18), point(-10, 4), 100  => []
  point(1, 18), point(-10, 4), 100  => [:too_far_out(:knot)]
  point(0, 14), point(3, 14), 100   => []
  point(0, 14), point(0, 3), 100    => []
  point(0, 14), point(2, 12), 100   => [:ends_too_close]
  point(0, 14), point(0, 14), 100   => [:ends_too_close]
  point(0, 14), point(0, 2), 100    => [:near_the_thread(0)]
  point(0, 14), point(0, -14), 100  => [:near_the_thread(0)]
  point(0, 14), point(-13, 13), 100 => [:too_far_out(:puck)]
  point(0, 14), point(-10, 4), 16   => []
  point(0, 14), point(-10, 4), 15   => [:too_short(16)]
  point(3, 14), point(3, -14), 29   => []
  point(3, 14), point(3, -14), 28   => [:too_short(29)]
  point(0, 14), point(3, 14), 10    => []
  point(0, 14), point(3, 14), 9     => [:length_out_of_range]
  point(0, 14), point(3, 14), 300   => []
  point(0, 14), point(3, 14), 301   => [:length_out_of_range]
}

fn with_name(name: Str) -> List<Fault> { find_faults(Plan { ..new_plan, name }) }

test with_name {
  ""                       => [:no_name]
  "  \u{a0}\u{3000}"       => [:no_name]
  "x"                      => []
  "  {"x".repeat(24)} "    => []
  "x".repeat(25)           => [:name_too_long(25)]
  "🧵🇳🇿e\u{308}".repeat(8) => []
  "🧵".repeat(25)          => [:name_too_long(25)]
}

test "a board has 1 to 12 pegs" {
  expect find_faults(Plan { ..new_plan, pegs: [] }) == [:no_pegs]
  expect find_faults(new_plan).is_empty() and find_faults(full_plan).is_empty()

  // With the thread out of the way, there's room for a 13th.
  roomy = Plan { ..full_plan, knot: point(12, 12), puck: point(15, 9) }
  expect find_faults(Plan { ..roomy, pegs: roomy.pegs + [point(0, 14)] }) == [:extra_peg(12)]
}
