// A phone hides no wraps.
import json
import test_tabs { BrowserTab, css, open_tab, wait }
import ./app
import ./flight { Throw }
import ./helpers { tally, throw, yours }

with test_tabs

fn open_phone() -> BrowserTab {
  tab = open_tab("/patterns")
  tab.click("Turn sound off")
  tab.resize(360, 700)
  tab
}

// The places of the wraps that show whole in a list, counted from 1.
fn in_view(tab: BrowserTab, label: Str) -> List<Int> {
  list = tab.bounding_box(css("[aria-label={label}]"))
  expect list.x >= 0.0 and list.x + list.width <= 360.0
  var places = List<Int>()
  for i, wrap in tab.bounding_boxes(css("[aria-label={label}] li")) {
    is_whole = wrap.x > list.x - 1.0 and wrap.x + wrap.width < list.x + list.width + 1.0
    if is_whole { places.push(i + 1) }
  }

  places
}

fn on_grid(count: Size) -> List<Throw> {
  List.filled_by(count, i => Throw { bearing: 97 * i % 360, power: 80 })
}

test "the two longest patterns show all 8 wanted wraps whole" {
  tab = open_phone()
  tab.visit("/play/{each("compass-rose", "windmill")}")
  expect in_view(tab, "Wanted") == [1, 2, 3, 4, 5, 6, 7, 8]
}

test "Yours shows the newest of 20 wraps, says that there are more, and can go back to the first" {
  set_time_limit(120s)
  tab = open_phone()
  tab.visit("/play/free-grid")
  hoop = tab.bounding_box(css(".hoop"))
  tab.store(:local, "drafts", json.fill(`{"free-grid": ?}`, on_grid(200)))
  throw(tab, 97 * 200 % 360, 80)
  expect tally(tab)[0] == "201" and yours(tab).size == 20
  expect yours(tab)[0] == "D clockwise" and yours(tab)[19] == "F counterclockwise"
  for _ in 0..2 {
    expect in_view(tab, "Yours").last() == 20 and tab.is_visible("13–20 of 20")
    tab.reload()
  }

  expect tab.bounding_box(css(".hoop")) == hoop
  for _ in 0..2 { tab.click("Earlier wraps of Yours") }
  wait(1s)
  expect in_view(tab, "Yours").first() == 1 and tab.is_visible("1–8 of 20")
}
