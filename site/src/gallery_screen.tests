import json
import test_tabs { BrowserTab, css, open_blank_tab, open_tab }
import ./flight { Throw }
import ./helpers { empty_gallery, hung, outcomes, throw, wanted }
import ./pictures { Pictures }
import ./samples { challenge_id, hard_throws, old_gallery }
import ./storage_helpers { store_draft }

with test_tabs

fn last_piece(tab: BrowserTab, within: Str) -> Text? {
  tab.attribute(css("{within} .twist:last-of-type"), "points")
}

test "the gallery shows the very thread that was made, after a reload" {
  tab = open_tab("/gallery")
  expect tab.is_visible(empty_gallery)
  tab.click("Start weaving")
  throw(tab, 55, 45)
  made = last_piece(tab, ".field")
  expect made != last_piece(tab, ".picture")
  tab.visit("/gallery")
  expect last_piece(tab, ".tile") == made
  expect outcomes(tab) == ["Matched in 1 throw"] and tab.count(css(".earned")) == 3
  tab.click(css(".tile"))
  expect last_piece(tab, ".close-up") == made
}

test "designs from two tabs are all kept, newest first, and tying off twice keeps one" {
  first = open_tab("/play/twice-round")
  second = open_tab("/play/free-wheel")
  throw(first, 290, 30)
  throw(second, 55, 20)
  first.click("Tie off")
  second.click("Tie off")
  first.click("Weave on")
  first.click("Tie off")
  first.click("See the gallery")
  expect hung(first) == ["Wheel", "Twice Round"]
  expect outcomes(first) == ["1 wrap in 1 throw", "No match: it stops before A counterclockwise"]
}

test "a saved design that doesn't fit a board is left out, and the rest still show" {
  designs = [("star", 4), ("star", 5), ("star", -1), ("gone", 0)].map(
    ((id, peg)) => json.fill(
      `{"puzzle_id": ?, "throws": [], "weave": {"wraps": [{"peg": ?, "direction": "clockwise"}], "end": {"x": 0, "y": 0}}}`,
      id,
      peg,
    )
  )
  tab = open_tab("/gallery")
  tab.store(:local, "gallery", "\{\"designs\": [{designs.join(",")}]}")
  expect outcomes(tab) == ["No match: E clockwise is out of place"]
}

test "a friend who opens a challenge gets that design as their picture" {
  tab = open_tab("/play/snail")
  throw(tab, 159, 50)
  tab.click("Tie off")
  tab.click("See the gallery")
  tab.click(css(".tile"))
  tab.click("Challenge a friend")
  expect (tab.copied() else "").ends_with("/play/snail_159-50")

  friend = open_tab("/play/snail_159-50", browser: "phone")
  expect wanted(friend) == ["A clockwise", "B clockwise"]
  throw(friend, 159, 55)
  friend.click("Gallery")
  expect outcomes(friend) == ["Matched in 1 throw"]
  friend.click("Patterns")
  expect friend.count(css(".earned")) == 0
}

// Ties off a design of this many throws on the Wheel, and opens its close-up.
fn open_design_of(count: Size) -> BrowserTab {
  throws =
    [Throw { bearing: 55, power: 20 }] + List.filled(count - 1, Throw { bearing: 135, power: 1 })
  tab = open_tab("/patterns")
  tab.click("Turn sound off")
  store_draft(tab, "free-wheel", throws)
  tab.visit("/play/free-wheel")
  tab.click("Tie off")
  tab.click("See the gallery")
  tab.click(css(".tile"))
  tab
}

test "a design that's too long for a link says so, in place of the button" {
  tab = open_design_of(201)
  expect tab.is_visible("A link holds up to 200 throws, and this design has 201.")
  expect not tab.is_visible("Challenge a friend")
}

test "every design has a link or the reason that it can't, with its own number" {
  set_time_limit(120s)
  count = each(1, 200, 202, 350)
  tab = open_design_of(count)
  reason = "A link holds up to 200 throws, and this design has {count}."
  expect tab.texts(css(".close-up footer > *"))
    == ["Remove", "Weave on", if count <= 200 { "Challenge a friend" } else { reason }]
}

test "best results that the first version saved still earn their stars" {
  tab = open_tab("/patterns")
  tab.store(:local, "gallery", `{"designs": [], "fewest_throws": {"snail": 2}}`)
  tab.reload()
  expect tab.attribute(css("a[href='/play/snail'] .stars"), "aria-label") == "2 of 3 stars"
  expect tab.count(css(".earned")) == 2
}

fn weave_on_a_challenge() -> BrowserTab {
  tab = open_tab("/play/snail_159-50")
  for power in [3, 55] { throw(tab, 159, power) }
  tab.click("Start over")
  throw(tab, 159, 20)
  tab.click("Tie off")
  tab
}

fn expect_both_challenge_designs(tab: BrowserTab) {
  expect hung(tab) == ["A Challenge", "A Challenge"]
  expect outcomes(tab) == ["No match: it stops before B clockwise", "Matched in 2 throws"]
  expect tab.count(css(".stars")) == 1 and tab.count(css("li:last-child .earned")) == 2
  tab.click(css("li:first-child .tile"))
  expect wanted(tab) == ["A clockwise", "B clockwise"]
  tab.click("Challenge a friend")
  expect (tab.copied() else "").ends_with("/play/snail_159-20")
  tab.click("Close")
}

fn pictured_links(tab: BrowserTab) -> List<Text> {
  json.decode<Pictures>(tab.stored(:local, "pictures") else `{}`).keys()
}

test "designs made on a challenge are judged by its picture, in another tab and after a reload" {
  watching = open_tab("/gallery")
  _ = weave_on_a_challenge()
  expect_both_challenge_designs(watching)
  watching.reload()
  expect_both_challenge_designs(watching)
}

test "a gallery that was saved without pictures opens whole, even if storage is full" {
  tab = open_blank_tab()
  tab.store(:local, "gallery", old_gallery)
  tab.set_storage_full(each(false, true))
  tab.visit("/gallery")
  expect_both_challenge_designs(tab)
  expect not tab.has_text(css("body"), "couldn't")

  tab.set_storage_full(false)
  tab.click("Patterns")
  tab.click("Gallery")
  expect pictured_links(tab) == ["snail_159-50"] and tab.stored(:local, "gallery") == old_gallery

  tab.visit("/play/snail_159-50")
  throw(tab, 159, 20)
  tab.click("Tie off")
  tab.visit("/gallery")
  expect_both_challenge_designs(tab)
}

test "a picture that's lost or can't be used is made again" {
  tab = open_tab("/gallery")
  tab.store(:local, "gallery", old_gallery)
  made = tab.stored(:local, "pictures") else panic("the gallery saves its pictures")
  damaged: List<Text?> = [none, made.first_bytes(30), made.replace(`"peg":1`, `"peg":999`)]
  tab.store(:local, "pictures", each(damaged))
  expect_both_challenge_designs(tab)

  // An open tab keeps the pictures that it has, if it can't read the new text.
  tab.reload()
  expect tab.stored(:local, "pictures") == made
}

test "a challenge's picture is saved for just as long as a design needs it" {
  tab = weave_on_a_challenge()
  for _ in 0..2 {
    expect pictured_links(tab) == ["snail_159-50"]
    tab.visit("/gallery")
    tab.click(css("li:first-child .tile"))
    tab.click("Remove")
  }

  tab.click("Patterns")
  expect pictured_links(tab).is_empty()
  tab.click("Undo")
  expect pictured_links(tab) == ["snail_159-50"]
}

test "a tab that slept through another's pictures adds to them" {
  elsewhere = open_tab("/gallery", browser: "other")
  elsewhere.store(:local, "gallery", old_gallery)
  tab = open_tab("/play/snail_159-55")
  tab.store(:local, "gallery", old_gallery, is_heard: false)
  tab.store(:local, "pictures", elsewhere.stored(:local, "pictures"), is_heard: false)
  throw(tab, 159, 55)
  expect pictured_links(tab) == ["snail_159-50", "snail_159-55"]
}

fn longest_link(n: Int) -> Text {
  turned = hard_throws(200).map(aim => Throw { ..aim, bearing: (aim.bearing + n) % 360 })
  challenge_id("free-grid", turned)
}

// The page's clock stands still while it works, so it's the time limit that judges this. Replaying
// each link twice fits it easily, and replaying them all at every step is beyond it.
test "ten designs from the longest links are quick to show, open, remove and put back" {
  set_time_limit(440s)
  tab = open_tab("/")
  var on_boards = List<(List<Text>, Text)>()
  for n in 0..10 {
    tab.visit("/play/{longest_link(n)}")
    throw(tab, 60, 50)
    tab.click("Tie off")
    on_boards.insert(0, (wanted(tab), tab.texts(css(".result p"))[0]))
  }

  tab.click("Gallery")
  shown = outcomes(tab)
  expect shown.size == 10
  for was_saved_without_pictures in [false, true] {
    if was_saved_without_pictures {
      tab.store(:local, "pictures", none, is_heard: false)
      tab.reload()
    }

    expect pictured_links(tab).size == 10
    tab.reload()
    for place in 0..10 {
      tab.click(css("li:nth-child({place + 1}) .tile"))
      expect (wanted(tab), "{shown[place]}.") == on_boards[place]
      tab.click("Remove")
      expect outcomes(tab) == shown[..place] + shown[place + 1..]
      tab.click("Undo")
      expect outcomes(tab) == shown
    }
  }
}
