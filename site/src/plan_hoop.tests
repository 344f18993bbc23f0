import test_tabs { BrowserTab, css, open_blank_tab, open_tab }
import ./helpers { type_spot }
import ./samples { kite_id }

with test_tabs

// The hoop's drawing is 46 cm across.
fn pixels(tab: BrowserTab, cm: F64) -> F64 {
  tab.bounding_box(css(".hoop")).width * (cm + 23.0) / 46.0
}

fn point_at(tab: BrowserTab, right: F64, down: F64) {
  tab.point_at(css(".hoop"), pixels(tab, right), pixels(tab, down))
}

fn drag(tab: BrowserTab, way: [(F64, F64)]) {
  for i, (right, down) in way {
    point_at(tab, right, down)
    if i == 0 { tab.pointer_down() }
  }

  tab.pointer_up()
}

fn shown_spot(tab: BrowserTab) -> Text { "{tab.value("Right (cm)")} {tab.value("Down (cm)")}" }

test "a click on bare cloth adds a peg at the nearest centimeter" {
  tab = open_tab("/make")
  drag(tab, [(8.7, -4.3)])
  expect shown_spot(tab) == "9 -4"
  drag(tab, [(-2.7, -10.7), (-2.6, -10.6)])
  tab.type("Name", "Kite")
  tab.type("Thread length (cm)", "80")
  tab.click("Save and play")
  expect tab.address() == "/play/{kite_id}"
}

test "a click off the cloth or on a piece adds nothing, and nor does a stroke" {
  tab = open_tab("/make")
  drag(tab, [(15.0, 15.0)])
  drag(tab, [(9.0, 0.0), (9.0, 5.0), (9.0, 0.0)])
  drag(tab, [(-10.8, 4.7)])
  expect tab.texts(css(".field .peg")) == ["A"] and shown_spot(tab) == "-10 4"
}

test "a peg, the knot and the puck can be dragged, but not out of sight" {
  tab = open_tab("/make")
  drag(tab, [(0.0, 0.0), (30.0, 0.0)])
  expect shown_spot(tab) == "21 0"
  drag(tab, [(21.0, 0.0), (4.2, -2.8)])
  drag(tab, [(0.0, 14.0), (2.0, 16.0)])
  drag(tab, [(-10.0, 4.0), (-12.0, -1.0)])
  point_at(tab, 5.0, 5.0)
  tab.click("Save and play")
  expect tab.address().ends_with("~4x-3~2x16~-12x-1~100~gold")
}

test "a drag takes over from a spot that's half typed, and the keys then move that piece" {
  tab = open_tab("/make")
  tab.type("Right (cm)", "-")
  drag(tab, [(-10.0, 4.0), (-11.0, 4.0)])
  tab.press("up")
  expect shown_spot(tab) == "-11 3" and tab.is_enabled("Save and play")
}

test "deleting a peg while it's held ends the drag" {
  tab = open_tab("/make")
  point_at(tab, 0.0, 0.0)
  tab.pointer_down()
  tab.press("delete")
  point_at(tab, 5.0, 5.0)
  tab.pointer_up()
  expect shown_spot(tab) == "0 14" and tab.count(css(".field .peg")) == 0
}

test "on a phone, a finger adds and drags, and a second finger or an interruption adds nothing" {
  tab = open_blank_tab()
  tab.add_touch_screen()
  tab.resize(360, 700)
  tab.visit("/make")
  hoop = css(".hoop")
  tab.finger_down(hoop, pixels(tab, 9.0), pixels(tab, -4.0))
  tab.finger_up()
  expect shown_spot(tab) == "9 -4"

  tab.finger_down(hoop, pixels(tab, 2.0), pixels(tab, 14.0))
  tab.finger_move(hoop, pixels(tab, 5.0), pixels(tab, 12.0))
  tab.finger_down(hoop, pixels(tab, -8.0), pixels(tab, -8.0), finger: 2)
  tab.finger_up(finger: 2)
  tab.finger_up()
  tab.finger_down(hoop, pixels(tab, -8.0), pixels(tab, -8.0))
  tab.cancel_touch()
  expect shown_spot(tab) == "3 12" and tab.texts(css(".field .peg")) == ["A", "B"]
}

test "the keys add, move and remove pegs, but leave the fields their own keys" {
  tab = open_tab("/make")
  for _ in 0..2 { tab.press_in("Add a peg", "enter") }
  type_spot(tab, 9, -4)
  tab.focus(css(".hoop"))
  for key in ["right", "right", "left", "down", "down", "down", "up"] { tab.press(key) }
  expect shown_spot(tab) == "10 -2"

  for key in ["left", "delete", "backspace"] { tab.press_in("Name", key) }
  tab.press_in("gold", "right")
  expect shown_spot(tab) == "10 -2" and tab.is_checked("mint")

  tab.focus(css(".hoop"))
  removing = each("delete", "backspace")
  tab.key_down(removing)
  tab.key_repeat(removing)
  expect tab.texts(css(".field .peg")) == ["A", "B"]
}

test "nothing panics when the maker is used at random" {
  set_time_limit(120s)
  open_tab("/make").run_random_steps(60)
}
