// Driving the page as a player does, and reading what it shows.
import test_tabs { BrowserTab, css, open_tab, wait }
import ./plan { Plan }

// Throws by the sliders, and waits for the puck to stop.
pub fn throw(tab: BrowserTab, bearing: Int, power: Int) {
  tab.set_frame_rate(10)

  // Sound would move the test to Chromium, which is much slower.
  if tab.is_visible("Turn sound off") { tab.click("Turn sound off") }
  tab.type("Direction", "{bearing}")
  tab.type("Power", "{power}")
  tab.click("Throw")
  wait(4s)
}

// Pulls back on the cloth, and doesn't let go.
pub fn pull_down(tab: BrowserTab) {
  tab.point_at(css(".hoop"), 200.0, 100.0)
  tab.pointer_down()
  tab.point_at(css(".hoop"), 200.0, 140.0)
}

pub fn aim(tab: BrowserTab) -> Text { "{tab.value("Direction")} {tab.value("Power")}" }

pub fn puck(tab: BrowserTab) -> Text? { tab.attribute(css(".puck"), "transform") }

// The throws, and then the spare thread.
pub fn tally(tab: BrowserTab) -> List<Text> { tab.texts(css(".tally dd")) }

pub fn yours(tab: BrowserTab) -> List<Text> { tab.texts(css("[aria-label=Yours] li")) }

pub fn wanted(tab: BrowserTab) -> List<Text> { tab.texts(css("[aria-label=Wanted] li")) }

pub fn listed(tab: BrowserTab) -> List<Text> { tab.texts(css("[aria-label='Your boards'] strong")) }

pub fn listed_after_a_reload(tab: BrowserTab) -> List<Text> {
  tab.visit("/patterns")
  listed(tab)
}

pub const threads_warning = "The latest changes to your unfinished threads couldn't be stored. "
  + "Leave this tab open, and your next throw will try again."

pub const gallery_warning = "The latest changes to your gallery couldn't be stored. "
  + "Leave this tab open, and your next design will try again."

pub fn board_warning(name: Str) -> Text {
  "The board “{name}” couldn't be stored. Copy its link to keep it."
}

pub fn warnings(tab: BrowserTab) -> List<Text> { tab.texts(css(".alert")) }

pub fn caption(tab: BrowserTab) -> Text { tab.texts(css(".caption")).join("") }

// The link on the clipboard, without its origin.
pub fn copied_address(tab: BrowserTab) -> Text {
  link = tab.copied() else panic("nothing was copied")
  "/play/{link.cut_text("/play/").1 else panic("that isn't a board's link")}"
}

// Types the spot of the piece that's chosen in the maker.
pub fn type_spot(tab: BrowserTab, right: Int, down: Int) {
  tab.type("Right (cm)", "{right}")
  tab.type("Down (cm)", "{down}")
}

// Turns the maker's new board into this one.
pub fn lay_out(tab: BrowserTab, plan: Plan) {
  tab.click("Remove peg")
  for peg in plan.pegs {
    tab.click("Add a peg")
    type_spot(tab, peg.x, peg.y)
  }

  tab.type("Piece", "The knot")
  type_spot(tab, plan.knot.x, plan.knot.y)
  tab.type("Piece", "The puck")
  type_spot(tab, plan.puck.x, plan.puck.y)
  tab.type("Thread length (cm)", "{plan.length}")
  tab.type("Name", plan.name)
  tab.click(plan.dye.name)
}

// Saves the board that's in the maker under this name.
pub fn save_as(tab: BrowserTab, name: Str) {
  tab.type("Name", name)
  tab.click("Save and play")
}

// Saves a new board under this name, and comes back to Patterns.
pub fn make_board(tab: BrowserTab, name: Str) {
  tab.click("Patterns")
  tab.click("Make a board")
  save_as(tab, name)
  tab.click("Patterns")
}

// Goes to a board by way of Patterns. `visit` would load the page afresh.
pub fn go_to(tab: BrowserTab, id: Str) {
  tab.click("Patterns")
  tab.click(css(".tile[href='/play/{id}']"))
}

// The names of the designs in the gallery.
pub fn hung(tab: BrowserTab) -> List<Text> { tab.texts(css(".gallery .tile strong")) }

// What the gallery says of each design.
pub fn outcomes(tab: BrowserTab) -> List<Text> { tab.texts(css(".tile small")) }

pub const empty_gallery =
  "Nothing hangs here yet. Match a pattern, or tie off a design of your own."

// Ties off one throw on this board.
pub fn hang(id: Str, bearing: Int, power: Int) -> BrowserTab {
  tab = open_tab("/play/{id}")
  throw(tab, bearing, power)
  tab.click("Tie off")
  tab
}

// The newest design is at place 0.
pub fn reopen(tab: BrowserTab, place: Int = 0) {
  tab.click("Gallery")
  tab.click(css("li:nth-child({place + 1}) .tile"))
  tab.click("Weave on")
}
