// Undo puts a removed design or board where it would be if it had never been removed.
import test_tabs { BrowserTab, css, open_tab }
import ./app
import ./helpers { go_to, hung, listed, save_as, throw }

with test_tabs

fn make_board(tab: BrowserTab, name: Str) {
  tab.click("Patterns")
  tab.click("Make a board")
  save_as(tab, name)
  tab.click("Patterns")
}

fn open_with_three_boards() -> BrowserTab {
  tab = open_tab("/patterns")
  for name in ["Owl", "Kite", "Crab"] { make_board(tab, name) }
  tab
}

// Of the removals whose messages still show, the earliest is at place 0.
fn undo(tab: BrowserTab, place: Int = 0) {
  tab.click(css(".toast:nth-last-child({place + 1}) button", text: "Undo"))
}

test "two boards that are put back, the earlier one first, are in their order" {
  tab = open_with_three_boards()
  for name in each(["Crab", "Kite"], ["Kite", "Crab"]) { tab.click("Remove {name}") }
  for _ in 0..2 { undo(tab) }
  expect listed(tab) == ["Crab", "Kite", "Owl"]
  tab.reload()
  expect listed(tab) == ["Crab", "Kite", "Owl"]
}

test "a board that's put back keeps its place, though another was saved meanwhile" {
  tab = open_with_three_boards()
  tab.click("Remove Kite")
  make_board(tab, "My board")
  undo(tab)
  expect listed(tab) == ["My board", "Crab", "Kite", "Owl"]
}

test "a design that's put back keeps its place, though another was tied off meanwhile" {
  tab = open_tab("/play/first-catch")
  throw(tab, 0, 60)
  go_to(tab, "snail")
  throw(tab, 159, 50)
  tab.click("Tie off")
  go_to(tab, "free-wheel")
  throw(tab, 55, 20)
  tab.click("Gallery")
  tab.click(css("li:last-child .tile"))
  tab.click("Remove")
  tab.back()
  tab.click("Tie off")
  undo(tab)
  tab.click("Gallery")
  expect hung(tab) == ["Wheel", "Snail", "First Catch"]
  tab.reload()
  expect hung(tab) == ["Wheel", "Snail", "First Catch"]
}
