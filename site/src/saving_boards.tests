// No board that a player saves is lost without their being told.
import test_tabs { BrowserTab, css, open_tab }
import ./app
import ./helpers { board_warning, listed, save_as, throw, warnings, yours }
import ./samples { kite_id, old_gallery }
import ./storage_helpers { fill_storage }

with test_tabs

fn listed_after_a_reload(tab: BrowserTab) -> List<Text> {
  tab.visit("/patterns")
  listed(tab)
}

test "two tabs that each save a board both list both" {
  tabs = [open_tab("/make"), open_tab("/make")]
  save_as(tabs[0], "Kite")
  save_as(tabs[1], "Owl")
  for tab in tabs {
    tab.click("Patterns")
    expect listed(tab) == ["Owl", "Kite"]
  }
}

test "a tab that slept through another's board doesn't lose it by saving or removing" {
  elsewhere = open_tab("/make", browser: "other")
  tab = open_tab("/make")
  for both in [tab, elsewhere] {
    save_as(both, "Kite")
    both.click("Edit a copy")
  }

  save_as(elsewhere, "Owl")
  tab.store(:local, "boards", elsewhere.stored(:local, "boards"), is_heard: false)
  if each("save", "remove") == "save" {
    save_as(tab, "Crab")
    expect listed_after_a_reload(tab) == ["Crab", "Owl", "Kite"]
  } else {
    tab.click("Patterns")
    tab.click("Remove Kite")
    expect listed_after_a_reload(tab) == ["Owl"]
  }
}

test "a board that can't be stored says so, and plays anyway" {
  tab = open_tab("/make/{kite_id}")
  tab.set_storage_full(true)
  tab.click("Save and play")
  expect warnings(tab) == [board_warning("Kite")]
  throw(tab, 10, 60)
  expect yours(tab) == ["A clockwise", "B clockwise"]

  // It goes in with the next board that there's room for.
  tab.set_storage_full(false)
  tab.click("Edit a copy")
  save_as(tab, "Owl")
  expect warnings(tab).is_empty() and listed_after_a_reload(tab) == ["Owl", "Kite"]
}

test "a tab whose save failed doesn't go on to save over another's board" {
  tab = open_tab("/make")
  tab.set_storage_full(true)
  save_as(tab, "Kite")
  tab.set_storage_full(false)
  save_as(open_tab("/make"), "Owl")
  tab.click("Edit a copy")
  save_as(tab, "Crab")
  expect warnings(tab).is_empty() and listed_after_a_reload(tab) == ["Crab", "Owl", "Kite"]
}

test "a board that's already stored just opens, even if storage is full" {
  tab = open_tab("/make")
  save_as(tab, "Kite")
  tab.set_storage_full(true)
  has_failed = each(false, true)
  if has_failed {
    tab.click("Edit a copy")
    save_as(tab, "Owl")
  }

  tab.click("Edit a copy")
  save_as(tab, "Kite")
  expect tab.texts(css("h1")) == ["Kite"]
  expect warnings(tab).join("") == if has_failed { board_warning("Owl") } else { "" }
}

test "Undo says so if there's no longer room for the board" {
  tab = open_tab("/make")
  save_as(tab, "Kite")
  tab.click("Patterns")
  tab.click("Remove Kite")
  tab.set_storage_full(true)
  tab.click("Undo")
  expect warnings(tab) == [board_warning("Kite")] and listed(tab) == ["Kite"]
}

test "pictures give up their room to a board" {
  tab = open_tab("/gallery")
  has_pictures = each(true, false)
  if has_pictures { tab.store(:local, "gallery", old_gallery) }
  tab.visit("/make")
  save_as(tab, "Kite")
  fill_storage(tab, room: 150)
  tab.click("Edit a copy")
  name = "x".repeat(24)
  save_as(tab, name)
  expect tab.is_visible(board_warning(name)) != has_pictures
  expect listed_after_a_reload(tab).has(name) == has_pictures
}

test "saving a listed board stores it again, if the list was cut short while the tab was open" {
  tab = open_tab("/make")
  save_as(tab, "Kite")
  tab.store(:local, "boards", `{"ids": ["ma`)
  tab.click("Edit a copy")
  tab.click("Save and play")
  expect listed_after_a_reload(tab) == ["Kite"]
}
