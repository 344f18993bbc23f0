// What the browser has no room for waits in its tab, under a warning, until it can be stored.
import test_tabs { BrowserTab, css, open_tab }
import ./app
import ./helpers { caption, go_to, hung, listed, puck, save_as, tally, throw, warnings }

with test_tabs

const threads_warning = "The latest changes to your unfinished threads couldn't be stored. "
  + "Leave this tab open, and your next throw will try again."

const gallery_warning = "The latest changes to your gallery couldn't be stored. "
  + "Leave this tab open, and your next design will try again."

// Wheel has one throw that's stored and one that isn't, and there's room again.
fn fail_to_store_a_throw() -> BrowserTab {
  tab = open_tab("/play/free-wheel")
  throw(tab, 55, 20)
  tab.set_storage_full(true)
  throw(tab, 135, 1)
  tab.set_storage_full(false)
  tab
}

test "a throw that's waiting is stored with the next, though another tab has saved meanwhile" {
  first = fail_to_store_a_throw()
  second = open_tab("/play/snail")
  throw(second, 159, 3)
  for _ in 0..3 {
    throw(first, 135, 1)
    expect warnings(first).is_empty() and not first.has_text(css("body"), "couldn't")
  }

  for tab in [first, second] { tab.reload() }
  expect tally(first) == ["5", "206 of 220 cm"] and tally(second)[0] == "1 par 1"
}

test "a thread that another tab has saved on the same board stands, and is taken up" {
  first = fail_to_store_a_throw()
  second = open_tab("/play/free-wheel")
  for _ in 0..2 { throw(second, 200, 5) }
  throw(first, 135, 1)
  alone = open_tab("/play/free-wheel", browser: "other")
  for (bearing, power) in [(55, 20), (200, 5), (200, 5), (135, 1)] { throw(alone, bearing, power) }
  for tab in [first, second] {
    expect tally(tab) == tally(alone) and puck(tab) == puck(alone) and warnings(tab).is_empty()
  }
}

test "every screen warns of a design that's waiting, until the next Tie off stores it" {
  first = open_tab("/play/free-wheel")
  throw(first, 55, 20)
  first.set_storage_full(true)
  first.click("Tie off")
  for next in ["Patterns", "Make a board", "Gallery", "Gallery"] {
    expect warnings(first) == [gallery_warning]
    expect first.count(css(".alert button")) == 0 and not first.is_visible("Dismiss")
    first.click(next)
  }

  expect hung(first) == ["Wheel"] and not first.has_text(css("body"), "kept")
  first.set_storage_full(false)
  throw(open_tab("/play/first-catch"), 0, 60)
  go_to(first, "free-wheel")
  first.click("Tie off")
  expect caption(first) == "Tied off, and kept in your gallery." and warnings(first).is_empty()
  first.visit("/gallery")
  expect hung(first) == ["First Catch", "Wheel"]
  expect first.is_visible("2 designs, kept in this browser.")
  first.click("Patterns")
  expect first.count(css("a[href='/play/first-catch'] .earned")) == 3
}

test "a board that's waiting is stored with the next, though another tab has saved meanwhile" {
  tab = open_tab("/make")
  tab.set_storage_full(true)
  save_as(tab, "Crab")
  tab.set_storage_full(false)
  save_as(open_tab("/make"), "Kite")
  tab.click("Edit a copy")
  save_as(tab, "Owl")
  tab.visit("/patterns")
  expect listed(tab) == ["Owl", "Kite", "Crab"]
}

test "every screen warns of a throw that's waiting, even once there's room" {
  tab = fail_to_store_a_throw()
  for next in ["Patterns", "Make a board", "Gallery", "Gallery"] {
    expect warnings(tab) == [threads_warning]
    expect tab.count(css(".alert button")) == 0 and not tab.is_visible("Dismiss")
    tab.click(next)
  }
}
