// What's saved and can't be read is never passed off as empty.
import test_tabs { BrowserTab, css, open_blank_tab, open_tab }
import ./app
import ./helpers {
  caption, go_to, hang, listed, listed_after_a_reload, reopen, save_as, tally, threads_warning,
  throw, warnings,
}
import ./samples { kite_id, old_gallery }
import ./storage_helpers { open_with_boards }

with test_tabs

const message = "Your saved gallery and stars couldn't be read. "
  + "The next design that you keep will start a new gallery."

const cut_gallery = `{"designs": [{"puzzle_id": "sn`

fn open_with_gallery(gallery: Str?, address: Str) -> BrowserTab {
  tab = open_blank_tab()
  tab.store(:local, "gallery", gallery)
  tab.visit(address)
  tab
}

fn says_nothing_hangs(tab: BrowserTab) -> Bool {
  tab.has_text(css("body"), "Nothing hangs here yet")
}

test "a gallery that was cut short is reported, until a design is stored and it's set aside" {
  tab = open_with_gallery(cut_gallery, "/gallery")
  expect tab.is_visible(message) and not says_nothing_hangs(tab)
  other = open_tab("/patterns")
  tab.click("Start weaving")
  throw(tab, 55, 30)
  expect not tab.is_visible(message) and not other.is_visible(message)
  tab.visit("/gallery")
  expect not tab.is_visible(message) and tab.count(css(".tile")) == 1
  expect tab.stored(:local, "gallery.unread") == cut_gallery
}

const screens: List<Text> = [
  "/", "/play/snail_159-50", "/patterns", "/gallery", "/make", "/nothing",
]

test "every screen reports any gallery that can't be read, and leaves its text alone" {
  set_time_limit(120s)
  text: Str = each(cut_gallery, "", "[]", `{"designs": [], "fewest_throws": {"snail": "two"}}`)
  tab = open_with_gallery(text, "/")
  for address in screens {
    tab.visit(address)
    expect tab.is_visible(message) and not says_nothing_hangs(tab)
    expect tab.stored(:local, "gallery") == text and tab.stored_keys(:local) == ["gallery"]
  }
}

test "no screen reports a gallery that can be read, or was never saved" {
  set_time_limit(120s)
  readable: List<Text?> = [none, `{"designs": []}`, old_gallery]
  text = each(readable)
  tab = open_with_gallery(text, "/")
  for address in screens {
    tab.visit(address)
    expect not tab.is_visible(message)
    expect says_nothing_hangs(tab) == (address == "/gallery" and text != old_gallery)
  }
}

test "the message and the old text stay through a throw, and a design that couldn't be stored" {
  tab = open_with_gallery(cut_gallery, "/play/free-wheel")
  throw(tab, 55, 20)
  tab.set_storage_full(true)
  tab.click("Tie off")
  expect tab.is_visible(message) and tab.stored(:local, "gallery") == cut_gallery

  tab.set_storage_full(false)
  tab.click("Weave on")
  tab.click("Tie off")
  expect not tab.is_visible(message) and tab.stored(:local, "gallery.unread") == cut_gallery
}

test "an unchanged thread stays on its board if the gallery was damaged after it was reopened" {
  tab = hang("snail", 159, 50)
  gallery = tab.stored(:local, "gallery")
  reopen(tab)
  tab.store(:local, "gallery", "[", is_heard: each(true, false))
  tab.click("Tie off")
  expect caption(tab) == "Tied off, but this browser couldn't save it."
  tab.reload()
  tab.click("Tie off")
  expect tab.stored(:local, "gallery") == gallery and tab.stored(:local, "gallery.unread") == "["
}

const drafts_message =
  "Your unfinished threads couldn't be read. The next throw will start saving them afresh."

const cut_drafts = `{"snail": [{"bearing": 159, "po`

test "unfinished threads that were cut short are reported, until a throw is stored" {
  tab = open_with_gallery(old_gallery, "/")
  tab.store(:local, "drafts", cut_drafts)
  for address in screens {
    tab.visit(address)
    expect warnings(tab) == [drafts_message] and tab.stored(:local, "drafts") == cut_drafts
  }

  other = open_tab("/gallery")
  expect other.count(css(".tile")) == 2
  tab.visit("/play/free-wheel")
  tab.set_storage_full(true)
  throw(tab, 55, 20)
  expect warnings(tab) == [drafts_message, threads_warning]
  expect tab.stored(:local, "drafts") == cut_drafts

  tab.set_storage_full(false)
  throw(tab, 135, 1)
  expect warnings(tab).is_empty() and warnings(other).is_empty()
  tab.reload()
  expect tally(tab)[0] == "2" and tab.stored(:local, "drafts.unread") == cut_drafts
}

const boards_message =
  "Your saved boards couldn't be read. The next board that you save will start a new list."

test "boards that were cut short or break a rule are reported, until a board is stored" {
  set_time_limit(120s)
  whole = "\{\"ids\": [\"{kite_id}\"]}"
  text: Text = each("{whole.first_bytes(30)}", whole.replace("9x-4", "6x3"))
  tab = open_with_gallery(old_gallery, "/")
  tab.store(:local, "boards", text)
  for address in screens {
    tab.visit(address)
    expect warnings(tab) == [boards_message] and listed(tab).is_empty()
  }

  other = open_tab("/gallery")
  expect other.count(css(".tile")) == 2
  tab.visit("/make")
  tab.set_storage_full(true)
  save_as(tab, "Owl")
  expect tab.is_visible(boards_message) and tab.stored(:local, "boards") == text

  tab.set_storage_full(false)
  tab.click("Edit a copy")
  tab.click("Save and play")
  expect warnings(tab).is_empty() and warnings(other).is_empty()
  tab.visit("/patterns")
  expect listed(tab) == ["Owl"] and tab.stored(:local, "boards.unread") == text
}

test "saving a listed board stores it again, if the list was cut short while the tab was open" {
  tab = open_tab("/make")
  save_as(tab, "Kite")
  tab.store(:local, "boards", `{"ids": ["ma`)
  tab.click("Edit a copy")
  tab.click("Save and play")
  expect listed_after_a_reload(tab) == ["Kite"]
}

test "a board that's saved over a list that was cut short goes first, ahead of the tab's others" {
  tab = open_with_boards(["Owl", "Kite", "Crab"])
  tab.store(:local, "boards", "[", is_heard: each(true, false))
  go_to(tab, kite_id)
  tab.click("Edit a copy")
  tab.click("Save and play")
  expect listed_after_a_reload(tab) == ["Kite", "Owl", "Crab"]
  expect tab.stored(:local, "boards.unread") == "["
}
