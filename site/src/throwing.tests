import test_tabs { css, open_blank_tab, open_tab, wait }
import ./app
import ./helpers { aim, puck, pull_down, tally, throw }
import ./keys

with test_tabs

const start = "translate(-7000 -3000)"

test "pulling back aims the other way, and letting go throws" {
  tab = open_tab("/")
  width = tab.bounding_box(css(".hoop")).width
  tab.point_at(css(".hoop"), width * 0.5, width * 0.5)
  tab.pointer_down()
  tab.point_at(css(".hoop"), width * 0.45, width * 0.5)
  expect aim(tab) == "90 10" and puck(tab) == start
  expect tab.count(css(".guide .dot")) > 0
  tab.pointer_up()
  wait(200ms)
  expect puck(tab) != start and tally(tab)[0] == "1 par 1"
  expect tab.count(css(".guide .dot")) == 0
}

test "the dots lead to where a gentle throw then stops" {
  tab = open_tab("/play/slalom")
  tab.type("Direction", "0")
  tab.type("Power", "10")
  x = (tab.attribute(css(".dot:nth-last-child(2)"), "cx") else "").to_int() else panic("no dot")
  y = (tab.attribute(css(".dot:nth-last-child(2)"), "cy") else "").to_int() else panic("no dot")
  throw(tab, 0, 10)
  stop = (puck(tab) else "")
    .replace("translate(", "")
    .replace(")", "")
    .words()
    .list()
    .filter_map(n => n.to_int())
  expect y < -1000 and F64(stop[0] - x).hypot(F64(stop[1] - y)) < 520.0
}

test "a click, or a pull that's eased back, throws nothing" {
  tab = open_tab("/")
  tab.click(css(".hoop"))
  pull_down(tab)
  tab.point_at(css(".hoop"), 200.0, 101.0)
  tab.pointer_up()
  expect tally(tab)[0] == "0 par 1"
}

test "a second finger doesn't disturb a pull, and an interrupted one throws nothing" {
  tab = open_blank_tab()
  tab.add_touch_screen()
  tab.visit("/")
  tab.finger_down(css(".hoop"), 200.0, 100.0)
  tab.finger_move(css(".hoop"), 200.0, 200.0)
  tab.finger_down(css(".hoop"), 100.0, 100.0, finger: 2)
  tab.finger_move(css(".hoop"), 20.0, 100.0, finger: 2)
  tab.finger_up(finger: 2)
  expect tab.value("Direction") == "0" and tab.count(css(".band")) == 1
  tab.cancel_touch()
  expect tally(tab)[0] == "0 par 1" and tab.count(css(".band")) == 0
}

test "a moving puck can't be thrown again" {
  tab = open_tab("/")
  tab.double_click("Throw")
  pull_down(tab)
  tab.pointer_up()
  wait(3s)
  expect tally(tab)[0] == "1 par 1"
}

test "Undo goes back a throw at a time, even in mid-flight, and restores its aim" {
  tab = open_tab("/")
  expect tab.is_disabled("Undo")
  throw(tab, 55, 5)
  after_one = puck(tab)
  tab.click("Throw")
  wait(400ms)
  expect puck(tab) != after_one
  tab.click("Undo")
  wait(1s)
  expect puck(tab) == after_one
  tab.click("Undo")
  expect puck(tab) == start and aim(tab) == "55 5"
}

test "a throw toward the knot winds thread in, and Start over lays it out again" {
  tab = open_tab("/")
  expect tally(tab) == ["0 par 1", "0 of 24 cm"]

  // Full power goes about 41,300 units, so this goes 4,950, which is 10 cm.
  throw(tab, 145, 12)
  expect tally(tab) == ["1 par 1", "10 of 24 cm"]
  expect tab.attribute(css(".spool div"), "style") == "width: 40%;"
  tab.click("Start over")
  expect tally(tab) == ["0 par 1", "0 of 24 cm"] and puck(tab) == start
}

test "the keys that the help lists work as soon as it's closed" {
  tab = open_tab("/")
  tab.click("How to play")
  expect tab.is_visible("More power")
  tab.click("Got it")
  for key in ["right", "right", "left", "down", "down", "up"] { tab.press(key) }
  expect aim(tab) == "57 13"
  tab.key_down("down")
  tab.key_repeat("down")
  tab.key_up("down")
  expect aim(tab) == "57 9"
  tab.press("space")
  expect tally(tab)[0] == "1 par 1"
  tab.press("z")
  expect tally(tab)[0] == "0 par 1"
}

test "Space on a button presses it, and doesn't throw" {
  tab = open_tab("/")
  tab.press("space")
  wait(3s)
  tab.press_in("Undo", "space")
  expect tally(tab)[0] == "0 par 1"
  throw(tab, 55, 30)
  tab.press_in("Weave on", "space")
  expect tally(tab)[0] == "1 par 1" and tab.is_visible("Throw")

  // That button has gone, so Space throws again.
  tab.press("space")
  expect tally(tab)[0] == "2 par 1"
}

test "Space throws after a slider has set the aim" {
  tab = open_tab("/")
  tab.press_in("Power", "left")
  tab.press("space")
  expect tally(tab)[0] == "1 par 1"
}

test "Space throws once and Z undoes it, from anywhere that a throw is aimed" {
  tab = open_tab("/")
  tab.click("Turn sound off")
  tab.focus(each(css("#play"), "Direction", "Power", "Throw"))
  tab.press("space")
  wait(3s)
  expect tally(tab)[0] == "1 par 1"
  tab.press("z")
  expect tally(tab)[0] == "0 par 1"
}

test "Z that's held a moment too long takes back just one throw" {
  tab = open_tab("/")
  for _ in 0..4 { throw(tab, 60, 1) }
  tab.key_down("z")
  for _ in 0..3 { tab.key_repeat("z") }
  expect tally(tab)[0] == "3 par 1"
}

test "no key changes the thread by repeating" {
  key = each(keys.commands).keys
  tab = open_tab("/play/free-ring")
  for _ in 0..2 { throw(tab, 60, 5) }
  tab.focus(css("#play"))
  tab.key_down(key)
  wait(4s)
  pressed_once = (tally(tab), puck(tab))
  tab.key_repeat(key)
  expect (tally(tab), puck(tab)) == pressed_once
}

test "Escape cancels a pull" {
  tab = open_tab("/")
  pull_down(tab)
  tab.press("escape")
  tab.pointer_up()
  expect tally(tab)[0] == "0 par 1"
}
