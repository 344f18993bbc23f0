// Writing and reading the browser's storage, behind the page's back.
import json
import test_tabs { BrowserTab, open_tab }
import ./drafts { Drafts }
import ./flight { Throw }
import ./gallery { Design }
import ./made
import ./plan { Plan }
import ./samples { kite }

pub fn stored_drafts(tab: BrowserTab) -> Drafts {
  json.decode<Drafts>(tab.stored(:local, "drafts") else `{}`)
}

pub fn stored_draft(tab: BrowserTab, id: Str) -> List<Throw> { stored_drafts(tab).get(id) else [] }

// Saves one board's unfinished thread, as another tab would. A tab that's asleep doesn't hear it.
pub fn store_draft(tab: BrowserTab, id: Str, throws: [Throw], is_heard: Bool = true) {
  var all = stored_drafts(tab)
  all[id] = throws
  tab.store(:local, "drafts", json.encode(all), is_heard: is_heard)
}

// Replaces the gallery with one that has these designs, and no stars.
pub fn store_designs(tab: BrowserTab, designs: [Design]) {
  tab.store(:local, "gallery", json.fill(`{"designs": ?}`, designs))
}

// Opens Patterns, with copies of Kite under these names as Your boards.
pub fn open_with_boards(names: [Text]) -> BrowserTab {
  ids = names.map(name => made.write_id(Plan { ..kite, name }))
  tab = open_tab("/patterns")
  tab.store(:local, "boards", json.fill(`{"ids": ?}`, ids))
  tab
}

const chromium_quota = 5 * 1024 * 1024

// Stet takes about 100 bytes of the room, for a key that tests aren't shown.
// Unlike `set_storage_full`, this lets a value shrink, as a real browser does.
pub fn fill_storage(tab: BrowserTab, room: Int = 2000) {
  used = tab.stored_keys(:local).sum(key => key.size + (tab.stored(:local, key)?.size else 0))
  tab.store(:local, "filler", "x".repeat(chromium_quota - used - room))
}
