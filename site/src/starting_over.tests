// Agreeing to unpick a thread covers only the very thread that the player was asked about.
import test_tabs { BrowserTab, open_tab }
import ./app
import ./helpers { tally, throw }

with test_tabs

fn asks_about(tab: BrowserTab, throws: Str) -> Bool {
  tab.is_visible("Your {throws} will be unpicked.")
}

fn ask_about_three_throws() -> BrowserTab {
  tab = open_tab("/play/snail")
  for _ in 0..3 { throw(tab, 159, 3) }
  tab.click("Start over")
  tab
}

test "Start over asks again if another tab has added throws" {
  first = ask_about_three_throws()
  second = open_tab("/play/snail")
  for _ in 0..2 { throw(second, 159, 3) }
  first.click("Unpick them")
  expect asks_about(first, "5 throws")
  (answer, left): (Str, Int) = each(("Cancel", 5), ("Unpick them", 0))
  first.click(answer)
  for tab in [first, second] { expect tally(tab)[0] == "{left} par 1" }
}

test "Start over asks again about another thread of as many throws" {
  first = ask_about_three_throws()
  second = open_tab("/play/snail")
  second.click("Undo")
  throw(second, 159, 4)
  first.click("Unpick them")
  expect asks_about(first, "3 throws") and tally(second)[0] == "3 par 1"
}
