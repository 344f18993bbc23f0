// Weaving on from the gallery.
import test_tabs { BrowserTab, css, open_tab, role, wait }
import ./app
import ./flight { Throw }
import ./helpers {
  caption, hang, lay_out, listed, outcomes, puck, reopen, tally, throw, wanted, yours,
}
import ./samples { hard_throws, kite, kite_id, random_throws }
import ./storage_helpers { store_draft }

with test_tabs

fn stars_on_patterns(tab: BrowserTab) -> Int {
  tab.click("Patterns")
  tab.count(css(".earned"))
}

test "a design on a made board is woven on and undone, even once the board is removed" {
  set_time_limit(120s)
  tab = open_tab("/make")
  lay_out(tab, kite)
  tab.click("Save and play")
  throw(tab, 10, 60)
  end = puck(tab)
  tab.click("Tie off")
  tab.reload()
  reopen(tab)
  for _ in 0..2 {
    expect tab.address() == "/play/{kite_id}" and tab.texts(css("h1")) == ["Kite"]
    expect tally(tab) == ["1", "50 of 80 cm"] and yours(tab) == ["A clockwise", "B clockwise"]
    expect puck(tab) == end
    tab.reload()
  }

  throw(tab, 180, 60)
  expect tally(tab) == ["2", "27 of 80 cm"]
  expect yours(tab) == ["A clockwise", "B clockwise", "A clockwise"]
  tab.click("Tie off")
  tab.click("Gallery")
  expect outcomes(tab) == ["3 wraps in 2 throws", "2 wraps in 1 throw"]
  gallery = tab.stored(:local, "gallery")

  tab.click("Patterns")
  expect listed(tab) == ["Kite"]
  tab.click("Remove Kite")

  // The toast has an Undo of its own.
  tab.reload()
  reopen(tab)
  expect tally(tab) == ["2", "27 of 80 cm"]
  tab.click("Undo")
  expect tally(tab) == ["1", "50 of 80 cm"]
  tab.click("Undo")
  expect tally(tab) == ["0", "66 of 80 cm"] and yours(tab) == ["No wraps yet"]
  tab.click("Gallery")
  expect outcomes(tab) == ["3 wraps in 2 throws", "2 wraps in 1 throw"]
  expect tab.stored(:local, "gallery") == gallery
  tab.click("Patterns")
  expect listed(tab).is_empty()
}

test "reopening earns no stars, and the design's throws count toward par" {
  tab = hang("snail", 159, 50)
  expect tab.is_visible("No match: it stops before C clockwise.")
  reopen(tab)
  expect tally(tab)[0] == "1 par 1" and yours(tab) == ["A clockwise", "B clockwise"]
  expect stars_on_patterns(tab) == 0
  tab.back()
  throw(tab, 270, 40)
  expect tab.is_visible("Matched in 2 throws.") and tab.is_visible(role(:img, "2 of 3 stars"))
  tab.click("Gallery")
  expect outcomes(tab) == ["Matched in 2 throws", "No match: it stops before C clockwise"]
}

test "a design that already matches waits for Tie off or another throw" {
  tab = open_tab("/play/first-catch")
  throw(tab, 0, 60)
  expect tab.is_visible(role(:img, "3 of 3 stars"))
  reopen(tab)
  wait(10s)
  expect tab.address() == "/play/first-catch" and tally(tab)[0] == "1 par 1"
  expect caption(tab) == "That's the picture! Tie it off, or weave on."
  tab.click("Tie off")
  tab.click("Gallery")
  expect outcomes(tab) == ["Matched in 1 throw"]

  reopen(tab)
  throw(tab, 180, 5)
  expect tab.is_visible("Matched in 2 throws.")
  tab.click("Gallery")
  expect outcomes(tab) == ["Matched in 2 throws", "Matched in 1 throw"]
  expect tab.count(css("li:first-child .earned")) == 2 and stars_on_patterns(tab) == 3
}

test "a design that was woven on a challenge is reopened on that challenge" {
  tab = hang("snail_159-50", 159, 20)
  reopen(tab)
  expect tab.address() == "/play/snail_159-50" and wanted(tab) == ["A clockwise", "B clockwise"]
  expect tally(tab)[0] == "1 par 1" and yours(tab) == ["A clockwise"]
  throw(tab, 250, 20)
  expect tab.is_visible("Matched in 2 throws.") and tab.is_visible(role(:img, "2 of 3 stars"))
  expect stars_on_patterns(tab) == 0
}

test "a design that's too long for a link can be reopened" {
  set_time_limit(120s)
  throws = hard_throws(201)
  tab = open_tab("/patterns")
  tab.click("Turn sound off")
  store_draft(tab, "free-grid", throws)
  tab.visit("/play/free-grid")
  tied_off = (tally(tab), yours(tab), puck(tab))
  tab.click("Tie off")
  tab.click("Gallery")
  tab.click(css(".tile"))
  expect tab.is_visible("A link holds up to 200 throws, and this design has 201.")
  tab.click("Weave on")
  expect (tally(tab), yours(tab), puck(tab)) == tied_off
  expect tally(tab)[0] == "201" and yours(tab).size == 20
  expect yours(tab)[16..].all(wrap => wrap == "F counterclockwise")
  tab.click("Undo")
  expect tally(tab)[0] == "200" and yours(tab).size == 19
}

test "an older design that's tied off unchanged stays in its place" {
  _ = hang("free-wheel", 55, 20)
  tab = hang("snail", 159, 50)
  gallery = tab.stored(:local, "gallery")
  reopen(tab, place: 1)
  expect tab.address() == "/play/free-wheel"
  tab.click("Tie off")
  expect caption(tab) == "Tied off, and kept in your gallery."
  expect tab.stored(:local, "gallery") == gallery
}

test "Weave on works by keyboard, and the board's keys work at once" {
  tab = hang("snail", 159, 50)
  tab.click("Gallery")
  tab.press_in(css(".tile"), "enter")
  tab.focus("Remove")
  tab.press("tab")
  expect tab.is_focused("Weave on")
  tab.press(each("enter", "space"))
  expect tab.address() == "/play/snail" and tally(tab)[0] == "1 par 1"
  tab.press("z")
  expect tally(tab)[0] == "0 par 1"
}

test "the close-up's buttons all fit a phone, with a link or without" {
  set_time_limit(120s)
  count: Size = each(1, 201)
  throws = List.filled_by(count, i => Throw { bearing: 159, power: if i == 0 { 20 } else { 1 } })
  tab = open_tab("/gallery")
  tab.resize(360, 640)
  store_draft(tab, "snail", throws)
  tab.visit("/play/snail")
  tab.click("Tie off")
  tab.click("Gallery")
  tab.click(css(".tile"))
  expect not tab.overflows_horizontally(css("dialog[open]"))
  labels: List<Text> = ["Close", "Remove", "Weave on", "Challenge a friend"]
  for label in labels[..if count == 1 { 4 } else { 3 }] {
    box = tab.bounding_box(label)
    expect box.x >= 0.0 and box.x + box.width <= 360.0 and box.y + box.height <= 640.0
  }
}

test "reopening leaves the unfinished threads of a board and its challenges apart" {
  (own, other): (Str, Str) = each(("snail", "snail_159-50"), ("snail_159-50", "snail"))
  tab = hang(own, 159, 20)
  tab.visit("/play/{other}")
  for _ in 0..2 { throw(tab, 159, 3) }
  reopen(tab)
  expect tab.address() == "/play/{own}" and tally(tab)[0] == "1 par 1"
  tab.visit("/play/{other}")
  expect tally(tab)[0] == "2 par 1"
}

test "a reopened design is the thread that was tied off, whatever was undone in flight" {
  set_time_limit(120s)
  seed = u32(each(0..4))
  tab = open_tab("/play/{["star", "free-ring", kite_id, "snail_159-50"][seed]}")
  tab.click("Turn sound off")
  for i, aim in random_throws(seed, 40) {
    // Only a thread with a wrap can be tied off.
    if i >= 8 and tab.is_enabled("Tie off") { break }
    tab.click("Throw")
    wait(300ms)
    tab.click("Undo")
    throw(tab, aim.bearing, aim.power)

    // A throw that happens to match is tied off by itself.
    if tab.is_visible("Weave on") { tab.click("Weave on") }
  }

  tied_off = (tab.address(), tally(tab), yours(tab), puck(tab))
  tab.click("Tie off")
  gallery = tab.stored(:local, "gallery")
  reopen(tab)
  expect (tab.address(), tally(tab), yours(tab), puck(tab)) == tied_off
  tab.click("Tie off")
  expect tab.stored(:local, "gallery") == gallery
}
