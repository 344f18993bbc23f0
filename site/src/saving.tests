// Nothing that a player weaves is lost, unless they take it back themselves.
import json
import test_tabs { BrowserTab, open_tab }
import ./app
import ./flight { Throw }
import ./helpers { caption, tally }

with test_tabs

const chromium_quota = 5 * 1024 * 1024

// Leaves about 2 KB. Unlike `set_storage_full`, this lets a value shrink, as a real browser does.
fn fill_storage(tab: BrowserTab) {
  used = tab.stored_keys(:local).sum(key => key.size + (tab.stored(:local, key)?.size else 0))
  tab.store(:local, "filler", "x".repeat(chromium_quota - used - 2000))
}

test "a thread that the gallery has no room for stays on its board" {
  tab = open_tab("/play/free-wheel")
  throws = [Throw { bearing: 55, power: 20 }] + List.filled(149, Throw { bearing: 135, power: 1 })
  tab.store(:local, "drafts", json.fill(`{"free-wheel": ?}`, throws))
  tab.reload()
  fill_storage(tab)
  tab.click("Tie off")
  said = caption(tab)
  tab.reload()
  expect tally(tab)[0] == "150"
  expect said == "Tied off, but this browser couldn't save it."
}
