// Wherever the puck stops, the next throw begins, even if that's exactly on the knot.
import test_tabs { BrowserTab, open_tab }
import ./app
import ./board { units_per_cm }
import ./catalog
import ./helpers { puck, tally, throw }

fn across_the_cloth(tab: BrowserTab) -> Int? {
  (try (try puck(tab)).strip_prefix("translate(")).cut(' ').0.to_int()
}

const ways_to_the_knot: List<(Text, List<(Int, Int)>)> = [
  ("star", [(45, 8), (220, 2)]),
  ("first-catch", [(174, 49), (216, 1)]),
  ("free-ring", [(315, 50), (119, 6)]),
]

test "a puck that has stopped on the knot can be thrown again" with test_tabs {
  (id, throws) = each(ways_to_the_knot)
  knot = (catalog.find(id) else panic("it's built in")).board.knot
  on_the_knot = "translate({knot.x} {knot.y})"
  tab = open_tab("/play/{id}")
  for (bearing, power) in throws { throw(tab, bearing, power) }
  expect puck(tab) == on_the_knot and (id != "star" or tally(tab)[1] == "134 of 134 cm")

  throw(tab, 90, 10)
  expect across_the_cloth(tab) is some(x) and x >= knot.x + 3 * units_per_cm
  stopped = puck(tab)
  tab.reload()
  expect puck(tab) == stopped
  tab.click("Undo")
  expect puck(tab) == on_the_knot
}
