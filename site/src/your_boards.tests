import test_tabs { css, open_tab }
import ./helpers {
  copied_address, hung, listed, listed_after_a_reload, save_as, tally, throw, wanted, yours,
}
import ./samples { kite_id }
import ./storage_helpers { open_with_boards }

with test_tabs

test "two tabs that each save a board both list both" {
  tabs = [open_tab("/make"), open_tab("/make")]
  save_as(tabs[0], "Kite")
  save_as(tabs[1], "Owl")
  for tab in tabs {
    tab.click("Patterns")
    expect listed(tab) == ["Owl", "Kite"]
  }
}

test "a tab that slept through another's board doesn't lose it by saving or removing" {
  elsewhere = open_tab("/make", browser: "other")
  tab = open_tab("/make")
  for both in [tab, elsewhere] {
    save_as(both, "Kite")
    both.click("Edit a copy")
  }

  save_as(elsewhere, "Owl")
  tab.store(:local, "boards", elsewhere.stored(:local, "boards"), is_heard: false)
  if each("save", "remove") == "save" {
    save_as(tab, "Crab")
    expect listed_after_a_reload(tab) == ["Crab", "Owl", "Kite"]
  } else {
    tab.click("Patterns")
    tab.click("Remove Kite")
    expect listed_after_a_reload(tab) == ["Owl"]
  }
}

test "a second Enter on Remove doesn't remove the next board" {
  tab = open_with_boards(["Crab", "Kite"])
  tab.press_in("Remove Crab", "enter")
  tab.press("enter")
  expect listed(tab) == ["Kite"]
}

test "a list that was edited to have a board twice still shows" {
  expect listed(open_with_boards(["Kite", "Owl", "Kite"])) == ["Kite", "Owl", "Kite"]
}

test "a removed board's designs, stars, links and unfinished thread all remain" {
  tab = open_with_boards(["Kite"])
  tab.click("Kite")
  throw(tab, 10, 60)
  tab.click("Tie off")
  tab.reload()
  throw(tab, 340, 60)
  tab.visit("/play/{kite_id}_10-60")
  throw(tab, 10, 60)
  tab.click("Patterns")
  tab.click("Remove Kite")

  tab.visit("/gallery")
  expect hung(tab) == ["A Challenge", "Kite"]
  expect tab.count(css(".earned")) == 3
  tab.click(css("li:last-child .tile"))
  tab.click("Challenge a friend")
  tab.visit(copied_address(tab))
  expect wanted(tab) == ["A clockwise", "B clockwise"]
  tab.visit("/play/{kite_id}")
  expect tally(tab)[0] == "1" and yours(tab) == ["C clockwise"]
  tab.click("Patterns")
  expect listed(tab).is_empty()
}

test "the widest name fits a small phone, wherever it's shown" {
  name = "W".repeat(24)
  tab = open_with_boards([name, "Kite"])
  tab.resize(340, 700)
  expect not tab.overflows_horizontally(css("li", showing: name))
  tab.click(name)
  throw(tab, 10, 60)
  expect not tab.overflows_horizontally(css("html"))
  tab.click("Tie off")
  tab.click("See the gallery")
  expect not tab.overflows_horizontally(css("li", showing: name))
  tab.click(css(".tile"))
  expect not tab.overflows_horizontally(css("dialog[open]"))
}
