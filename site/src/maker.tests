import test_tabs { BrowserTab, css, open_tab }
import ./helpers { lay_out, listed, type_spot }
import ./samples { full_plan, kite, kite_id, random_plan }

with test_tabs

fn problems(tab: BrowserTab) -> List<Text> { tab.texts(css(".problems p")) }

test "the maker starts with a board of one peg that can be saved as it is" {
  tab = open_tab("/patterns")
  tab.click("Make a board")
  expect tab.value("Name") == "My board" and tab.value("Thread length (cm)") == "100"
  expect tab.is_checked("gold") and problems(tab).is_empty()
  tab.type("Piece", "The puck")
  expect tab.value("Right (cm)") == "-10" and tab.value("Down (cm)") == "4"
  tab.click("Save and play")
  expect tab.address() == "/play/made~4d7920626f617264~0x0~0x14~-10x4~100~gold"
}

test "saved boards open, and are listed newest first after a reload" {
  set_time_limit(120s)
  tab = open_tab("/")
  for plan in [kite, full_plan, Plan { ..random_plan(1), name: " Owl ", dye: :mint }] {
    tab.visit("/make")
    lay_out(tab, plan)
    tab.click("Save and play")
    expect tab.address() == "/play/{write_id(plan)}"
    expect tab.count(css(".play.dye-{plan.dye.name}")) == 1
  }

  tab.visit("/patterns")
  expect listed(tab) == ["Owl", "My board", "Kite"]
  tab.click("Kite")
  expect tab.address() == "/play/{kite_id}"
}

// What the maker says of a plan, and then the pieces that it marks.
fn complaint(plan: Plan) -> Text {
  tab = open_tab("/make")
  lay_out(tab, plan)
  expect tab.is_disabled("Save and play")
  marked = plan.pieces().filter(piece => {
    spot = plan.spot(piece)
    tab.count(css(".fault[cx='{spot.x * 500}'][cy='{spot.y * 500}']")) > 0
  })

  (problems(tab) + marked.map(piece => piece.label())).join(" | ")
}

fn with_peg(plan: Plan, x: Coordinate, y: Coordinate) -> Plan {
  Plan { ..plan, pegs: plan.pegs + [point(x, y)] }
}

test "the maker says what's wrong, marks the pieces at fault, and won't save" {
  set_time_limit(120s)
  cases: List<(Plan, Text)> = [
    (with_peg(new_plan, 6, 3), "Pegs A and B are too close: keep them 7 cm apart. | Peg A | Peg B"),
    (
      with_peg(new_plan, 1, -14),
      "Peg B is too far out: keep it within 14 cm of the middle. | Peg B",
    ),
    (with_peg(new_plan, -3, 7), "Peg B is too near the thread: keep it 3 cm away. | Peg B"),
    (
      with_peg(Plan { ..full_plan, knot: point(-9, 14) }, 0, 14),
      "Peg M is a peg too many: a board has at most 12. | Peg M",
    ),
    (Plan { ..new_plan, pegs: [] }, "A board needs at least one peg."),
    (
      Plan { ..new_plan, knot: point(1, 18) },
      "The knot is too far out: keep it within 18 cm of the middle. | The knot",
    ),
    (
      Plan { ..new_plan, puck: point(0, 14) },
      "The knot and the puck are too close: keep them 3 cm apart. | The knot | The puck",
    ),
    (
      Plan { ..new_plan, length: 15 },
      "The thread is too short: this knot and puck need 16 cm. | The knot | The puck",
    ),
    (Plan { ..new_plan, length: 301 }, "The thread's length has to be 10 to 300 whole cm."),
    (Plan { ..new_plan, name: "   " }, "The board needs a name."),
    (
      Plan { ..new_plan, name: "x".repeat(25) },
      "A name has up to 24 characters, and this one has 25.",
    ),
  ]
  (plan, expected) = each(cases)
  expect complaint(plan) == expected
}

test "a field that holds no whole number stops the board from being saved" {
  set_time_limit(120s)
  tab = open_tab("/make")
  field = each("Right (cm)", "Down (cm)", "Thread length (cm)")
  before = tab.value(field)
  tab.type(field, each("", "-", "20.5", "9".repeat(25)))
  expect tab.is_disabled("Save and play") and not problems(tab).is_empty()
  tab.focus("Name")
  expect tab.is_disabled("Save and play")
  tab.type(field, before)
  expect tab.is_enabled("Save and play")
}

test "a piece that's typed far beyond the frame is drawn at its edge" {
  tab = open_tab("/make")
  type_spot(tab, 20_000, -3)
  expect problems(tab) == ["Peg A is too far out: keep it within 14 cm of the middle."]
  expect tab.attribute(css(".field .peg"), "transform") == "translate(10500 -1500)"
}

test "removing a peg moves the later letters up, and only a peg can be removed" {
  tab = open_tab("/make")
  lay_out(tab, kite)
  expect tab.is_disabled("Remove peg")
  tab.type("Piece", "Peg B")
  tab.click("Remove peg")
  expect tab.texts(css(".field .peg")) == ["A", "B"]
  expect tab.attribute(css(".field .peg", text: "B"), "transform") == "translate(-1500 -5500)"
}

test "Add a peg finds a free spot, while there is one" {
  tab = open_tab("/make")
  for _ in 0..8 { tab.click("Add a peg") }
  expect tab.count(css(".field .peg")) == 9 and problems(tab).is_empty()
}
