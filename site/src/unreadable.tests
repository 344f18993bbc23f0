// A saved gallery that can't be read is never passed off as an empty one.
import test_tabs { BrowserTab, css, open_blank_tab, open_tab }
import ./app
import ./helpers { throw }

with test_tabs

const message = "Your saved gallery and stars couldn't be read. "
  + "The next design that you keep will start a new gallery."

const cut_gallery = `{"designs": [{"puzzle_id": "sn`

fn open_with(gallery: Str?, address: Str) -> BrowserTab {
  tab = open_blank_tab()
  tab.store(:local, "gallery", gallery)
  tab.visit(address)
  tab
}

fn says_nothing_hangs(tab: BrowserTab) -> Bool {
  tab.has_text(css("body"), "Nothing hangs here yet")
}

test "a gallery that was cut short is reported, until a design is stored and it's set aside" {
  tab = open_with(cut_gallery, "/gallery")
  expect tab.is_visible(message) and not says_nothing_hangs(tab)
  other = open_tab("/patterns")
  tab.click("Start weaving")
  throw(tab, 55, 30)
  expect not tab.is_visible(message) and not other.is_visible(message)
  tab.visit("/gallery")
  expect not tab.is_visible(message) and tab.count(css(".tile")) == 1
  expect tab.stored(:local, "gallery.unread") == cut_gallery
}
