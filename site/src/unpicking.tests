// When Start over and Weave on ask before unpicking a thread, and that agreeing covers only the
// very thread that the player was asked about.
import test_tabs { BrowserTab, css, open_tab }
import ./flight { Throw }
import ./helpers { caption, hang, puck, reopen, tally, throw, yours }
import ./storage_helpers { store_draft, stored_draft }

with test_tabs

fn on_snail(powers: [Int]) -> List<Throw> { powers.map(power => Throw { bearing: 159, power }) }

// Start over.

test "Start over asks first, once there's work to lose" {
  tab = open_tab("/")
  for _ in 0..3 { throw(tab, 60, 1) }
  tab.click("Start over")
  tab.click("Cancel")
  expect tally(tab)[0] == "3 par 1"
  tab.click("Start over")
  tab.click("Unpick them")
  expect tally(tab)[0] == "0 par 1"
}

test "Start over asks about a finished thread only if it couldn't be saved" {
  tab = open_tab("/play/free-wheel")
  for power in [20, 1, 1] { throw(tab, 55, power) }
  tab.set_storage_full(true)
  tab.click("Tie off")
  tab.click("Start over")
  tab.click("Cancel")

  tab.set_storage_full(false)
  tab.click("Weave on")
  tab.click("Tie off")
  expect caption(tab) == "Tied off, and kept in your gallery."
  tab.click("Start over")
  expect tally(tab)[0] == "0"
  tab.visit("/gallery")
  expect tab.is_visible("1 wrap in 3 throws")
}

fn start_over_asks_about(tab: BrowserTab, throws: Str) -> Bool {
  tab.is_visible("Your {throws} will be unpicked.")
}

fn ask_about_three_throws() -> BrowserTab {
  tab = open_tab("/play/snail")
  for _ in 0..3 { throw(tab, 159, 3) }
  tab.click("Start over")
  tab
}

test "Start over asks again if another tab has added throws" {
  first = ask_about_three_throws()
  second = open_tab("/play/snail")
  for _ in 0..2 { throw(second, 159, 3) }
  first.click("Unpick them")
  expect start_over_asks_about(first, "5 throws")
  (answer, left): (Str, Int) = each(("Cancel", 5), ("Unpick them", 0))
  first.click(answer)
  for tab in [first, second] { expect tally(tab)[0] == "{left} par 1" }
}

test "Start over asks again about another thread of as many throws" {
  first = ask_about_three_throws()
  second = open_tab("/play/snail")
  second.click("Undo")
  throw(second, 159, 4)
  first.click("Unpick them")
  expect start_over_asks_about(first, "3 throws") and tally(second)[0] == "3 par 1"
}

test "Start over in a tab that slept unpicks no throws that it hadn't heard of" {
  tab = open_tab("/play/snail")
  for _ in 0..2 { throw(tab, 159, 3) }
  store_draft(tab, "snail", on_snail([3, 3, 3, 3]), is_heard: false)
  tab.click("Start over")
  expect not tab.is_visible("Unpick them") and tally(tab)[0] == "4 par 1"
  expect stored_draft(tab, "snail") == on_snail([3, 3, 3, 3])
}

// Weave on, in a design's close-up.

fn weave_on_asks_about(tab: BrowserTab, throws: Str) -> Bool {
  tab.is_visible("You left {throws} on this board, which will be unpicked.")
}

test "an unfinished thread is replaced only if the player agrees" {
  tab = hang("snail", 159, 50)
  tab.click("Start over")
  throw(tab, 159, 3)
  drafts = tab.stored(:local, "drafts")
  reopen(tab)
  expect tab.is_visible("Replace your unfinished thread?") and weave_on_asks_about(tab, "1 throw")
  if each(true, false) { tab.click("Cancel") } else { tab.press("escape") }
  expect tab.address() == "/gallery" and tab.stored(:local, "drafts") == drafts

  tab.click("Weave on")
  tab.click("Replace it")
  expect tab.address() == "/play/snail" and yours(tab) == ["A clockwise", "B clockwise"]
}

test "a player who declines can go to the unfinished thread, even on a challenge" {
  tab = hang("snail_159-50", 159, 20)
  reopen(tab)
  throw(tab, 135, 1)
  reopen(tab)
  expect weave_on_asks_about(tab, "2 throws") and not tab.is_visible("Go to your unfinished thread")
  tab.click("Cancel")
  tab.click("Go to your unfinished thread")
  expect tab.address() == "/play/snail_159-50" and tally(tab)[0] == "2 par 1"
}

test "the player isn't asked about a thread that a design still holds" {
  tab = hang("snail", 159, 20)
  tab.click("Start over")
  throw(tab, 159, 3)
  throw(tab, 159, 20)
  tab.click("Tie off")
  for place in [0, 1, 1, 0] {
    reopen(tab, place: place)
    expect tally(tab)[0] == "{2 - place} par 1"
  }

  tab.click("Undo")
  reopen(tab)
  expect tally(tab)[0] == "2 par 1"
}

test "the player is asked about a thread whose design couldn't be stored" {
  tab = hang("snail", 159, 50)
  tab.click("Start over")
  throw(tab, 159, 20)
  tab.set_storage_full(true)
  tab.click("Tie off")
  tab.set_storage_full(false)
  reopen(tab, place: 1)
  expect weave_on_asks_about(tab, "1 throw")
}

test "the player is asked about a thread whose design's removal is waiting to be stored" {
  tab = hang("snail", 159, 50)
  tab.click("Start over")
  throw(tab, 159, 20)
  tab.click("Tie off")
  reopen(tab)
  tab.set_storage_full(true)
  tab.click("Gallery")
  tab.click(css("li:first-child .tile"))
  tab.click("Remove")
  reopen(tab)
  expect weave_on_asks_about(tab, "1 throw")
}

test "a tab that slept asks about a thread that's new, or whose design has gone" {
  tab = hang("snail", 159, 50)
  one_design = tab.stored(:local, "gallery")
  tab.click("Start over")
  throw(tab, 159, 20)
  tab.click("Tie off")
  reopen(tab)
  match each("woven", "removed", "damaged") {
    "woven" => store_draft(tab, "snail", [Throw { bearing: 1, power: 3 }], is_heard: false)
    "removed" => tab.store(:local, "gallery", one_design, is_heard: false)
    else => tab.store(:local, "gallery", "[", is_heard: false)
  }

  reopen(tab, place: 1)
  expect weave_on_asks_about(tab, "1 throw")
  tab.click("Replace it")
  expect yours(tab) == ["A clockwise", "B clockwise"]
}

test "an answer doesn't cover a throw that another tab makes meanwhile" {
  tab = hang("snail", 159, 50)
  other = open_tab("/play/snail")
  throw(other, 159, 3)
  reopen(tab)
  expect weave_on_asks_about(tab, "1 throw")
  throw(other, 159, 3)
  tab.click("Replace it")
  expect weave_on_asks_about(tab, "2 throws") and tally(other)[0] == "2 par 1"
  tab.click("Replace it")
  expect tally(tab)[0] == "1 par 1" and tally(other) == tally(tab) and puck(other) == puck(tab)
}

// Every question, against every kind of change behind it.

// Every place where the page asks before it unpicks a thread.
type Question = start_over | start_over_when_finished | weave_on

fn ask(question: Question, thread: [Throw]) -> BrowserTab {
  tab = open_tab("/play/snail")
  throw(tab, 159, 50)
  tab.click("Tie off")
  store_draft(tab, "snail", thread)
  match question {
    :start_over => tab.click("Start over")
    :start_over_when_finished => {
      tab.set_storage_full(true)
      tab.click("Tie off")
      tab.set_storage_full(false)
      tab.click("Start over")
    }
    :weave_on => {
      tab.click("Gallery")
      tab.click(css(".tile"))
      tab.click("Weave on")
    }
  }

  tab
}

const changes: List<List<Int>> = [[20, 1, 1, 1], [20, 1, 2], [21, 1, 1], [20, 1], [3], []]

test "an answer unpicks only the thread that was asked about, however that has changed" {
  set_time_limit(120s)
  question = each(Question.all)
  (agree, afterward) = if question == :weave_on {
    ("Replace it", on_snail([50]))
  } else {
    ("Unpick them", on_snail([]))
  }

  tab = ask(question, on_snail([20, 1, 1]))
  changed = on_snail(each(changes))
  store_draft(tab, "snail", changed, is_heard: each(true, false))
  tab.click(agree)
  if not changed.is_empty() {
    expect stored_draft(tab, "snail") == changed
    expect tab.has_text(css("dialog.confirm"), " {changed.size.with_noun("throw")} ")
    tab.click(agree)
  }

  expect stored_draft(tab, "snail") == afterward and tally(tab)[0] == "{afterward.size} par 1"
  expect not tab.is_visible(agree)
}
