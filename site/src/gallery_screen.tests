import json
import test_tabs { BrowserTab, css, open_tab }
import ./catalog
import ./helpers { random_throws, throw, yours }

with test_tabs

const nothing = "Nothing hangs here yet. Match a pattern, or tie off a design of your own."

fn outcomes(tab: BrowserTab) -> List<Text> { tab.texts(css(".tile small")) }

fn last_piece(tab: BrowserTab, within: Str) -> Text? {
  tab.attribute(css("{within} .twist:last-of-type"), "points")
}

test "the gallery shows the very thread that was made, after a reload" {
  tab = open_tab("/gallery")
  expect tab.is_visible(nothing)
  tab.click("Start weaving")
  throw(tab, 55, 45)
  made = last_piece(tab, ".field")
  expect made != last_piece(tab, ".picture")
  tab.visit("/gallery")
  expect last_piece(tab, ".tile") == made
  expect outcomes(tab) == ["Matched in 1 throw"] and tab.count(css(".earned")) == 3
  tab.click(css(".tile"))
  expect last_piece(tab, ".close-up") == made
}

test "designs from two tabs are all kept, newest first, and tying off twice keeps one" {
  first = open_tab("/play/twice-round")
  second = open_tab("/play/free-wheel")
  throw(first, 290, 30)
  throw(second, 55, 20)
  first.click("Tie off")
  second.click("Tie off")
  first.click("Weave on")
  first.click("Tie off")
  first.click("See the gallery")
  expect first.texts(css(".tile strong")) == ["Wheel", "Twice Round"]
  expect outcomes(first) == ["1 wrap in 1 throw", "No match: it stops before A counterclockwise"]
}

test "a design can be opened, removed and put back, and its stars stay" {
  tab = open_tab("/")
  throw(tab, 55, 30)
  tab.click("Gallery")
  tab.click(css(".tile"))
  expect yours(tab) == ["A clockwise"]
  tab.click("Remove")
  expect tab.is_visible(nothing)
  tab.click("Patterns")
  expect tab.count(css(".earned")) == 3
  tab.click("Undo")
  tab.click("Gallery")
  expect outcomes(tab) == ["Matched in 1 throw"]
}

test "an older design that's put back doesn't jump ahead of a newer one" {
  tab = open_tab("/play/free-wheel")
  throw(tab, 55, 20)
  tab.click("Tie off")
  tab.visit("/")
  throw(tab, 55, 30)
  tab.click("Gallery")
  tab.click(css("li:last-child .tile"))
  tab.click("Remove")
  tab.click("Undo")
  expect tab.texts(css(".tile strong")) == ["First Catch", "Wheel"]
}

test "removing any design and putting it back leaves the gallery as it was" {
  count = each(1..=4)
  weave = catalog.patterns[1].picture else panic("a pattern has a picture")
  designs = List.filled_by(count, i => Design {
    puzzle_id: "snail",
    throws: random_throws(0, i + 1),
    weave,
  })

  tab = open_tab("/gallery")
  tab.store(:local, "gallery", json.fill(`{"designs": ?}`, designs))
  before = outcomes(tab)
  place = each(0..count)
  tab.click(css("li:nth-child({place + 1}) .tile"))
  tab.click("Remove")
  expect outcomes(tab) == before[..place] + before[place + 1..]
  tab.click("Undo")
  expect outcomes(tab) == before
}

test "a saved design that doesn't fit a board is left out, and the rest still show" {
  designs = [("star", 4), ("star", 5), ("star", -1), ("gone", 0)].map(
    ((id, peg)) => json.fill(
      `{"puzzle_id": ?, "throws": [], "weave": {"wraps": [{"peg": ?, "direction": "clockwise"}], "end": {"x": 0, "y": 0}}}`,
      id,
      peg,
    )
  )
  tab = open_tab("/gallery")
  tab.store(:local, "gallery", "\{\"designs\": [{designs.join(",")}]}")
  expect outcomes(tab) == ["No match: E clockwise is out of place"]
}

test "a friend who opens a challenge gets that design as their picture" {
  tab = open_tab("/play/snail")
  throw(tab, 159, 50)
  tab.click("Tie off")
  tab.click("See the gallery")
  tab.click(css(".tile"))
  tab.click("Challenge a friend")
  expect (tab.copied() else "").ends_with("/play/snail_159-50")

  friend = open_tab("/play/snail_159-50", browser: "phone")
  expect friend.texts(css("[aria-label=Wanted] li")) == ["A clockwise", "B clockwise"]
  throw(friend, 159, 55)
  friend.click("Gallery")
  expect outcomes(friend) == ["Matched in 1 throw"]
  friend.click("Patterns")
  expect friend.count(css(".earned")) == 0
}

test "best results that the first version saved still earn their stars" {
  tab = open_tab("/patterns")
  tab.store(:local, "gallery", `{"designs": [], "fewest_throws": {"snail": 2}}`)
  tab.reload()
  expect tab.attribute(css("a[href='/play/snail'] .stars"), "aria-label") == "2 of 3 stars"
  expect tab.count(css(".earned")) == 2
}

fn longest_link(n: Int) -> Text {
  "free-grid_" + List.filled_by(200, i => "{(n + 97 * i) % 360}-80").join("_")
}

// The page's clock stands still while it works, so it's the time limit that judges this. Replaying
// each link once fits it many times over, and replaying them all at every step is far beyond it.
test "ten designs from the longest links are quick to show, open, remove and put back" {
  set_time_limit(120s)
  tab = open_tab("/")
  for n in 0..10 {
    tab.visit("/play/{longest_link(n)}")
    throw(tab, 60, 50)
    tab.click("Tie off")
  }

  tab.click("Gallery")
  shown = outcomes(tab)
  expect shown.size == 10
  for _ in 0..20 {
    tab.reload()
    tab.click(css("li:first-child .tile"))
    tab.click("Remove")
    expect outcomes(tab) == shown[1..]
    tab.click("Undo")
    expect outcomes(tab) == shown
  }
}
