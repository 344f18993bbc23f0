import test_tabs { css, open_tab }
import ./challenge
import ./helpers { copied_address, hung, listed, outcomes, tally, throw, wanted, yours }
import ./plan { new_plan }
import ./samples { full_plan, hard_throws, kite, kite_id }
import ./storage_helpers { store_draft }

test "an id has the form that README.md gives" {
  expect write_id(kite) == kite_id and read_id(kite_id) == kite
  expect write_id(Plan { ..kite, name: "  Kite " }) == kite_id
}

test "a name of any characters comes back from its link, and from a challenge's" (
  a: Char,
  b: Char,
  dye: Dye,
) {
  plan = Plan { ..kite, name: "_{a}~/{b}%", dye }
  expect read_id(write_id(plan)) == plan
  expect challenge.find_by_replaying("{write_id(plan)}_10-60")?.board == kite.board()
}

test "an id that's cut short anywhere finds nothing" {
  expect find(kite_id.first_bytes(each(0..kite_id.size))) is none
}

test "a garbled id, or another spelling of a good one, finds nothing" {
  (good, bad) = each(
    ("made", "mad"),
    ("4b69", "4B69"),
    ("4b69", "204b69"),
    ("4b69", "ff69"),
    ("4b69", "4b6"),
    ("~0x0", "~-0x0"),
    ("9x-4", "+9x-4"),
    ("9x-4", "9"),
    ("9x-4", "9x-4x1"),
    ("9x-4", "9.5x-4"),
    ("9x-4", "20001x-4"),
    ("9x-4", ""),
    ("~80", "~080"),
    ("~80", "~9223372036854775807"),
    ("gold", "teal"),
    ("gold", "gold~"),
  )
  expect find(kite_id.replace(good, bad)) is none
}

test "an id with a great many pegs is refused at once" {
  expect find(kite_id.replace("0x0p", "0x0p".repeat(100_000))) is none
}

const refused: List<Plan> = [point(6, 3), point(1, -14), point(10, -10), point(-3, 7)].map(
  spot => Plan { ..new_plan, pegs: new_plan.pegs + [spot] }
)
  + [point(2, 12), point(0, 2), point(0, -14), point(-13, 13)].map(puck => Plan {
    ..new_plan,
    puck,
  })
  + [
    Plan { ..new_plan, pegs: [] },
    Plan { ..new_plan, name: "   " },
    Plan { ..new_plan, name: "x".repeat(25) },
    Plan { ..new_plan, knot: point(1, 18) },
    Plan { ..new_plan, length: 15 },
    Plan { ..new_plan, knot: point(3, 14), puck: point(3, -14), length: 28 },
  ]

test "every address of a board that breaks a rule leads nowhere" with test_tabs {
  set_time_limit(120s)
  tab = open_tab("/play/{write_id(new_plan)}")
  expect tab.texts(css("h1")) == ["My board"]
  for plan in refused {
    id = write_id(plan)
    for address in ["/play/{id}", "/play/{id}_10-60", "/make/{id}"] {
      tab.visit(address)
      expect tab.texts(css("h1")) == ["This thread leads nowhere"]
    }
  }
}

test "a made board's design hangs in the gallery, and challenges a friend" with test_tabs {
  tab = open_tab("/play/{kite_id}")
  throw(tab, 10, 60)
  expect yours(tab) == ["A clockwise", "B clockwise"] and tally(tab) == ["1", "50 of 80 cm"]
  tab.click("Tie off")
  tab.visit("/gallery")
  expect hung(tab) == ["Kite"] and outcomes(tab) == ["2 wraps in 1 throw"]
  tab.click(css(".tile"))
  tab.click("Challenge a friend")
  expect (tab.copied() else "").ends_with("/play/{kite_id}_10-60")

  friend = open_tab("/play/{kite_id}_10-60", browser: "phone")
  expect wanted(friend) == ["A clockwise", "B clockwise"]
  throw(friend, 10, 60)
  friend.visit("/gallery")
  expect friend.is_visible("Matched in 1 throw") and friend.count(css(".earned")) == 3
  friend.click("Patterns")
  expect friend.is_visible("0 of 12 matched. Finish within par for three stars.")
  expect listed(friend).is_empty()
}

test "the longest challenge on the fullest board opens" with test_tabs {
  set_time_limit(120s)
  id = write_id(full_plan)
  throws = hard_throws(200)
  tab = open_tab("/patterns")
  tab.click("Turn sound off")
  store_draft(tab, id, throws)
  tab.visit("/play/{id}")
  tab.click("Tie off")
  tab.click("See the gallery")
  tab.click(css(".tile"))
  tab.click("Challenge a friend")

  wraps = wanted(open_tab(copied_address(tab), browser: "phone"))
  expect wraps.size == 26 and wraps.last() == "D clockwise"
  expect wraps[..3] == ["L clockwise", "E clockwise", "C counterclockwise"]
}
