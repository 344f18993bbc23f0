// A phone hides no wraps.
import test_tabs { BrowserTab, css, open_tab, wait }
import ./catalog
import ./gallery { Design }
import ./geometry { point }
import ./helpers { tally, throw, yours }
import ./samples { challenge_id, hard_throw, hard_throws }
import ./storage_helpers { store_designs, store_draft }
import ./weave { Weave }

with test_tabs

fn open_phone() -> BrowserTab {
  tab = open_tab("/patterns")
  tab.click("Turn sound off")
  tab.resize(360, 700)
  tab
}

// The places of the wraps that show whole in a list, counted from 1.
fn in_view(tab: BrowserTab, label: Str) -> List<Int> {
  list = tab.bounding_box(css("[aria-label={label}]"))
  expect list.x >= 0.0 and list.x + list.width <= 360.0
  var places = List<Int>()
  for i, wrap in tab.bounding_boxes(css("[aria-label={label}] li")) {
    is_whole = wrap.x > list.x - 1.0 and wrap.x + wrap.width < list.x + list.width + 1.0
    if is_whole { places.push(i + 1) }
  }

  places
}

// How far down the page the hoop is, wherever that has been scrolled to.
fn hoop_top(tab: BrowserTab) -> F64 {
  tab.bounding_box(css(".hoop")).y - tab.bounding_box(css("nav")).y
}

test "the two longest patterns show all 8 wanted wraps whole" {
  tab = open_phone()
  tab.visit("/play/{each("compass-rose", "windmill")}")
  expect in_view(tab, "Wanted") == [1, 2, 3, 4, 5, 6, 7, 8]
}

test "Yours shows the newest of 20 wraps, says that there are more, and can go back to the first" {
  set_time_limit(120s)
  tab = open_phone()
  tab.visit("/play/free-grid")
  hoop = hoop_top(tab)
  store_draft(tab, "free-grid", hard_throws(200))
  throw(tab, hard_throw(200).bearing, hard_throw(200).power)
  expect tally(tab)[0] == "201" and yours(tab).size == 20
  expect yours(tab)[0] == "D clockwise" and yours(tab)[19] == "F counterclockwise"
  for _ in 0..2 {
    expect in_view(tab, "Yours").last() == 20 and tab.is_visible("13–20 of 20")
    tab.reload()
  }

  expect hoop_top(tab) == hoop
  for _ in 0..2 { tab.click("Earlier wraps of Yours") }
  wait(1s)
  expect in_view(tab, "Yours").first() == 1 and tab.is_visible("1–8 of 20")
}

// Each wrap in the list shows whole, or else the page says which do, and its buttons reach them
// all.
fn expect_none_hidden(tab: BrowserTab, label: Str) {
  count = tab.count(css("[aria-label={label}] li"))
  var seen = Set.of(in_view(tab, label))
  if seen.size == count {
    expect not tab.is_visible("Later wraps of {label}")
    return
  }

  for button in ["Later wraps of {label}", "Earlier wraps of {label}"] {
    while tab.is_enabled(button) {
      tab.click(button)
      wait(1s)
      places = in_view(tab, label)
      expect tab.texts(css("[aria-label='More of {label}']"))
        == ["{places[0]}–{places[places.size - 1]} of {count}"]
      for place in places { seen.add(place) }
    }
  }

  expect seen.size == count
}

fn open_close_up(tab: BrowserTab, puzzle_id: Str, weave: Weave) {
  store_designs(tab, [Design { puzzle_id, throws: [], weave }])
  tab.visit("/gallery")
  tab.click(css(".tile"))
}

test "every pattern's wraps show whole, on its board and in a close-up" {
  set_time_limit(120s)
  tab = open_phone()
  for puzzle in catalog.patterns {
    picture = puzzle.picture else panic("a pattern has a picture")
    tab.visit("/play/{puzzle.id}")
    expect in_view(tab, "Wanted").size == picture.wraps.size
    expect not tab.overflows_horizontally(css("[aria-label=Wanted] li:last-child"))
    open_close_up(tab, puzzle.id, picture)
    for label in ["Wanted", "Yours"] { expect in_view(tab, label).size == picture.wraps.size }
  }
}

test "no wrap of a close-up is hidden, however many it has" {
  set_time_limit(120s)
  count: Size = each(1, 8, 9, 16, 17, 45)
  wraps = List.filled_by(count, i => Wrap { peg: i % 4 * 2, direction: :clockwise })
  tab = open_phone()
  open_close_up(tab, "free-grid", Weave { wraps, end: point(0, 8000) })
  expect_none_hidden(tab, "Yours")
}

test "no wrap of a long challenge is hidden, and Yours returns to its newest at every turn" {
  set_time_limit(240s)
  id = challenge_id("free-grid", hard_throws(200))
  tab = open_phone()
  store_draft(tab, id, hard_throws(120))
  tab.visit("/play/{id}")
  expect_none_hidden(tab, "Wanted")
  for step in ["gentle throw", "undo", "hard throw", "undo", "undo", "reload", "turn the phone"] {
    expect_none_hidden(tab, "Yours")
    expect in_view(tab, "Yours").first() == 1
    match step {
      "gentle throw" => throw(tab, 0, 1)
      "hard throw" => throw(tab, hard_throw(120).bearing, hard_throw(120).power)
      "undo" => tab.click("Undo")
      "reload" => tab.reload()
      else => for width in [800, 360] {
        tab.resize(width, 700)
        wait(1s)
      }
    }

    expect in_view(tab, "Yours").last() == yours(tab).size
  }
}

test "Yours is measured afresh when another tab's long thread takes an empty one's place" {
  set_time_limit(120s)
  tab = open_phone()
  tab.visit("/play/free-grid")
  store_draft(tab, "free-grid", hard_throws(201))
  wait(1s)
  expect in_view(tab, "Yours").last() == 20 and tab.is_visible("13–20 of 20")
}

test "a list is one row with arrows up to 720 pixels, and shows whole beyond that" {
  set_time_limit(120s)
  tab = open_tab("/play/free-grid")
  tab.resize(720, 700)
  store_draft(tab, "free-grid", hard_throws(201))
  wait(1s)
  expect tab.is_visible("7–20 of 20") and tab.count(css(".pager button")) == 2
  tab.resize(721, 700)
  wait(1s)
  expect tab.count(css(".pager")) == 0 and yours(tab).size == 20
  expect not tab.overflows_horizontally(css("[aria-label=Yours]"))
}
