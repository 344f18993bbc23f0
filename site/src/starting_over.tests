// Agreeing to unpick a thread covers only the very thread that the player was asked about.
import json
import test_tabs { BrowserTab, css, open_tab }
import ./app
import ./drafts { Drafts }
import ./flight { Throw }
import ./helpers { tally, throw }
import ./storage_helpers { store_draft, stored_draft }

with test_tabs

fn start_over_asks_about(tab: BrowserTab, throws: Str) -> Bool {
  tab.is_visible("Your {throws} will be unpicked.")
}

fn ask_about_three_throws() -> BrowserTab {
  tab = open_tab("/play/snail")
  for _ in 0..3 { throw(tab, 159, 3) }
  tab.click("Start over")
  tab
}

test "Start over asks again if another tab has added throws" {
  first = ask_about_three_throws()
  second = open_tab("/play/snail")
  for _ in 0..2 { throw(second, 159, 3) }
  first.click("Unpick them")
  expect start_over_asks_about(first, "5 throws")
  (answer, left): (Str, Int) = each(("Cancel", 5), ("Unpick them", 0))
  first.click(answer)
  for tab in [first, second] { expect tally(tab)[0] == "{left} par 1" }
}

test "Start over asks again about another thread of as many throws" {
  first = ask_about_three_throws()
  second = open_tab("/play/snail")
  second.click("Undo")
  throw(second, 159, 4)
  first.click("Unpick them")
  expect start_over_asks_about(first, "3 throws") and tally(second)[0] == "3 par 1"
}

// Every place where the page asks before it unpicks a thread.
type Question = start_over | start_over_when_finished | weave_on

fn on_snail(powers: [Int]) -> List<Throw> { powers.map(power => Throw { bearing: 159, power }) }

fn ask(question: Question, thread: [Throw]) -> BrowserTab {
  tab = open_tab("/play/snail")
  throw(tab, 159, 50)
  tab.click("Tie off")
  store_draft(tab, "snail", thread)
  match question {
    :start_over => tab.click("Start over")
    :start_over_when_finished => {
      tab.set_storage_full(true)
      tab.click("Tie off")
      tab.set_storage_full(false)
      tab.click("Start over")
    }
    :weave_on => {
      tab.click("Gallery")
      tab.click(css(".tile"))
      tab.click("Weave on")
    }
  }

  tab
}

const changes: List<List<Int>> = [[20, 1, 1, 1], [20, 1, 2], [21, 1, 1], [20, 1], [3], []]

test "an answer unpicks only the thread that was asked about, however that has changed" {
  set_time_limit(120s)
  question = each(Question.all)
  (agree, afterward) = if question == :weave_on {
    ("Replace it", on_snail([50]))
  } else {
    ("Unpick them", on_snail([]))
  }

  tab = ask(question, on_snail([20, 1, 1]))
  changed = on_snail(each(changes))
  store_draft(tab, "snail", changed, is_heard: each(true, false))
  tab.click(agree)
  if not changed.is_empty() {
    expect stored_draft(tab, "snail") == changed
    expect tab.has_text(css("dialog.confirm"), " {changed.size.with_noun("throw")} ")
    tab.click(agree)
  }

  expect stored_draft(tab, "snail") == afterward and tally(tab)[0] == "{afterward.size} par 1"
  expect not tab.is_visible(agree)
}
