import json
import test_tabs { becomes_true, css, open_tab, role, wait }
import ./catalog
import ./helpers { caption, puck, pull_down, tally, throw, wanted, yours }

with test_tabs

test "a match is tied off, scored and remembered, and leads to the next pattern" {
  tab = open_tab("/")
  throw(tab, 55, 30)
  expect tab.texts(css("h1")) == ["First Catch"]
  expect tab.is_visible("Matched in 1 throw.") and tab.is_visible(role(:img, "3 of 3 stars"))
  expect caption(tab) == "Tied off, and kept in your gallery."
  tab.click("Next: Snail")
  expect yours(tab) == ["No wraps yet"]
  throw(tab, 159, 2)
  throw(tab, 162, 75)
  expect tab.is_visible(role(:img, "2 of 3 stars"))
  tab.click("Next: Twice Round")
  expect yours(tab) == ["No wraps yet"] and puck(tab) == "translate(3780 -5390)"

  tab.visit("/patterns")
  expect tab.is_visible("2 of 12 matched. Finish within par for three stars.")
  expect tab.attribute(css("a[href='/play/snail'] .stars"), "aria-label") == "2 of 3 stars"
  expect tab.count(css(".earned")) == 5
  tab.visit("/")
  expect tab.texts(css("h1")) == ["Twice Round"]
}

test "the next pattern goes round to the start, until they've all been matched" {
  matched = catalog.patterns.filter(puzzle => puzzle.id != "first-catch" and puzzle.id != "snail")
  tab = open_tab("/play/snail")
  best = Map.of(matched, puzzle => (puzzle.id, 1))
  tab.store(:local, "gallery", json.fill(`{"fewest_throws": ?}`, best))
  throw(tab, 132, 95)
  tab.click("Next: First Catch")
  throw(tab, 0, 60)
  tab.click("You've matched them all")
  expect tab.address() == "/patterns"
  expect tab.is_visible("12 of 12 matched. Finish within par for three stars.")
  tab.visit("/")
  expect tab.texts(css("h1")) == ["Wheel"] and tab.title() == "Wheel · Thread Around the Dots"
}

test "a match that a bounce unwinds before the puck stops doesn't count" {
  tab = open_tab("/play/twice-round")
  throw(tab, 290, 100)
  expect yours(tab) == ["A counterclockwise"] and tab.count(css(".result")) == 0
  tab.click("Undo")
  throw(tab, 290, 85)
  expect tab.is_visible("Matched in 1 throw.") and tab.count(css(".result")) == 1
}

test "a thread that's tied off early says how it differs, earns nothing, and can go on" {
  tab = open_tab("/play/snail")
  expect tab.is_disabled("Tie off")
  throw(tab, 159, 20)
  tab.click("Tie off")
  expect tab.is_visible("No match: it stops before B clockwise.")
  expect tab.count(css(".guide")) == 0
  tab.click("Weave on")
  expect caption(tab) == "Next, wrap B clockwise." and tab.count(css(".guide")) == 1
  tab.click("Patterns")
  expect tab.count(css(".earned")) == 0
}

test "Show me plays the solution, keeps nothing, and gives the player's thread back" {
  tab = open_tab("/play/snail")
  throw(tab, 159, 20)
  own = puck(tab)
  tab.click("Show me")
  wait(4500ms)
  expect yours(tab) == ["A clockwise", "B clockwise", "C clockwise"]
  expect tab.is_disabled("Tie off") and tab.is_disabled("Undo")
  if each(true, false) { tab.click("Stop") }
  wait(4s)
  expect puck(tab) == own and yours(tab) == ["A clockwise"] and tab.is_enabled("Undo")
  tab.click("Gallery")
  expect tab.count(css(".tile")) == 0
}

test "a challenge's caption follows a pull, and then Show me" {
  tab = open_tab("/play/snail_159-50")
  tab.click("Turn sound off")
  expect tab.is_visible("Someone wove this in 1 throw. Can you match it?")
  pull_down(tab)
  expect caption(tab) == "Let go to throw."
  tab.press("escape")
  tab.pointer_up()
  tab.click("Show me")
  expect caption(tab) == "Here's one way. Your own thread will be back in a moment."
  wait(4s)
  expect yours(tab) == ["A clockwise", "B clockwise"]
  wait(6s)
  expect tally(tab)[0] == "0 par 1" and yours(tab) == ["No wraps yet"]
  expect caption(tab) == "Pull back anywhere on the cloth, and let go."
}

test "however and whenever Show me is interrupted, none of it becomes the player's" {
  set_time_limit(120s)
  tab = open_tab("/play/snail")
  throw(tab, 159, 20)
  own = puck(tab)
  tab.click("Show me")

  // The solution is about to be thrown, is in flight, or lies matched.
  wait(each(900ms, 2s, 4500ms))
  match each("stop", "keys", "reload") {
    "stop" => tab.click("Stop")
    "keys" => for key in ["z", "space"] { tab.press_in(css("#play"), key) }
    else => tab.reload()
  }

  wait(8s)
  expect puck(tab) == own and tally(tab)[0] == "1 par 1"
  expect tab.stored(:local, "gallery") is none
}

test "a thread can't be tied off in flight, even while it matches" {
  tab = open_tab("/play/twice-round")
  tab.click("Turn sound off")
  tab.type("Direction", "290")
  tab.type("Power", "100")
  tab.click("Throw")
  expect becomes_true(4s, () => yours(tab) == ["A counterclockwise", "A counterclockwise"])
  expect tab.is_disabled("Tie off") and tab.is_disabled("Show me")
  tab.click("Gallery")
  wait(4s)
  expect tab.stored(:local, "gallery") is none
}

test "every pattern can be matched on the page" {
  set_time_limit(120s)
  puzzle = each(catalog.patterns)
  tab = open_tab("/play/{puzzle.id}")
  for step in puzzle.solution { throw(tab, step.bearing, step.power) }
  expect tab.is_visible(role(:img, "3 of 3 stars"))
  expect yours(tab) == wanted(tab)
  expect tally(tab)[0].starts_with("{puzzle.solution.size} par")
}
