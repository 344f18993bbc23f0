import random
import test_tabs { BrowserTab, css, wait }
import ./board { Board }
import ./catalog
import ./faults { find_faults }
import ./flight { Throw }
import ./geometry { distance, point }
import ./plan { Plan, new_plan }

// Two designs from one challenge, as the page saved them before it saved any pictures.
pub const old_gallery =
  `{"designs":[{"puzzle_id":"snail_159-50","throws":[{"bearing":159,"power":20}],`
    + `"weave":{"wraps":[{"peg":0,"direction":"clockwise"}],"end":{"x":6706,"y":1834}}},`
    + `{"puzzle_id":"snail_159-50","throws":[{"bearing":159,"power":3},{"bearing":159,"power":55}],`
    + `"weave":{"wraps":[{"peg":0,"direction":"clockwise"},{"peg":1,"direction":"clockwise"}],`
    + `"end":{"x":-5348,"y":7211}}}],"fewest_throws":{"snail_159-50":2}}`

pub const kite = Plan {
  ..new_plan,
  name: "Kite",
  pegs: [point(0, 0), point(9, -4), point(-3, -11)],
  length: 80,
}

pub const kite_id = "made~4b697465~0x0p9x-4p-3x-11~0x14~-10x4~80~gold"

// As many pegs and as much thread as a board may have.
pub const full_plan = Plan {
  ..new_plan,
  pegs: [
    point(0, 0), point(7, 0), point(-7, 0), point(14, 0), point(-14, 0), point(0, -7), point(7, -7),
    point(-7, -7), point(0, -14), point(0, 7), point(7, 7), point(-7, 7),
  ],
  puck: point(-6, 14),
  length: 300,
}

// These are spread evenly. Generated throws lean toward small numbers, and wrap little.
pub fn random_throws(seed: u32, count: Size) -> List<Throw> {
  var rng = random.new(seed)
  List.filled_by(count, _ => Throw { bearing: rng.between(0, 359), power: rng.between(1, 100) })
}

// A plan that keeps the rules, with its pieces anywhere and as little thread as it may have.
pub fn random_plan(seed: u32) -> Plan {
  var rng = random.new(seed), plan = new_plan
  for step in 0..200 {
    spot = point(rng.between(-18, 18), rng.between(-18, 18))
    changed = match step % 4 {
      0 => Plan { ..plan, knot: spot }
      1 => Plan { ..plan, puck: spot }
      2 => Plan { ..plan, pegs: plan.pegs[1..] + [spot] }
      else => Plan { ..plan, pegs: plan.pegs + [spot] }
    }

    if find_faults(changed).is_empty() { plan = changed }
  }

  Plan { ..plan, length: max(10, distance(plan.knot, plan.puck) + 1) }
}

// The catalog's boards, and some that a player could make.
pub fn boards(seed: u32) -> List<Board> {
  short = random_plan(seed)
  (catalog.patterns + catalog.free_boards).map(puzzle => puzzle.board)
    + [full_plan, short, Plan { ..short, length: 300 }].map(plan => plan.board())
}

// Throws by the sliders, and waits for the puck to stop.
pub fn throw(tab: BrowserTab, bearing: Int, power: Int) {
  tab.set_frame_rate(10)

  // Sound would move the test to Chromium, which is much slower.
  if tab.is_visible("Turn sound off") { tab.click("Turn sound off") }
  tab.type("Direction", "{bearing}")
  tab.type("Power", "{power}")
  tab.click("Throw")
  wait(4s)
}

pub fn aim(tab: BrowserTab) -> Text { "{tab.value("Direction")} {tab.value("Power")}" }

pub fn puck(tab: BrowserTab) -> Text? { tab.attribute(css(".puck"), "transform") }

// The throws, and then the spare thread.
pub fn tally(tab: BrowserTab) -> List<Text> { tab.texts(css(".tally dd")) }

pub fn yours(tab: BrowserTab) -> List<Text> { tab.texts(css("[aria-label=Yours] li")) }

pub fn wanted(tab: BrowserTab) -> List<Text> { tab.texts(css("[aria-label=Wanted] li")) }

pub fn listed(tab: BrowserTab) -> List<Text> { tab.texts(css("[aria-label='Your boards'] strong")) }

pub const threads_warning = "The latest changes to your unfinished threads couldn't be stored. "
  + "Leave this tab open, and your next throw will try again."

pub fn warnings(tab: BrowserTab) -> List<Text> { tab.texts(css(".alert")) }

pub fn caption(tab: BrowserTab) -> Text { tab.texts(css(".caption")).join("") }

// The link on the clipboard, without its origin.
pub fn copied_address(tab: BrowserTab) -> Text {
  link = tab.copied() else panic("nothing was copied")
  "/play/{link.cut_text("/play/").1 else panic("that isn't a board's link")}"
}

// Types the spot of the piece that's chosen in the maker.
pub fn type_spot(tab: BrowserTab, right: Int, down: Int) {
  tab.type("Right (cm)", "{right}")
  tab.type("Down (cm)", "{down}")
}

// Turns the maker's new board into this one.
pub fn lay_out(tab: BrowserTab, plan: Plan) {
  tab.click("Remove peg")
  for peg in plan.pegs {
    tab.click("Add a peg")
    type_spot(tab, peg.x, peg.y)
  }

  tab.type("Piece", "The knot")
  type_spot(tab, plan.knot.x, plan.knot.y)
  tab.type("Piece", "The puck")
  type_spot(tab, plan.puck.x, plan.puck.y)
  tab.type("Thread length (cm)", "{plan.length}")
  tab.type("Name", plan.name)
  tab.click(plan.dye.name)
}

const chromium_quota = 5 * 1024 * 1024

// Stet takes about 100 bytes of the room, for a key that tests aren't shown.
// Unlike `set_storage_full`, this lets a value shrink, as a real browser does.
pub fn fill_storage(tab: BrowserTab, room: Int = 2000) {
  used = tab.stored_keys(:local).sum(key => key.size + (tab.stored(:local, key)?.size else 0))
  tab.store(:local, "filler", "x".repeat(chromium_quota - used - room))
}

// Saves the board that's in the maker under this name.
pub fn save_as(tab: BrowserTab, name: Str) {
  tab.type("Name", name)
  tab.click("Save and play")
}

// Goes to a board by way of Patterns. `visit` would load the page afresh.
pub fn go_to(tab: BrowserTab, id: Str) {
  tab.click("Patterns")
  tab.click(css(".tile[href='/play/{id}']"))
}

// The names of the designs in the gallery.
pub fn hung(tab: BrowserTab) -> List<Text> { tab.texts(css(".gallery .tile strong")) }
