// Nothing that a player weaves is lost, unless they take it back themselves.
import json
import test_tabs { BrowserTab, css, open_tab, wait }
import ./app
import ./flight { Throw }
import ./helpers { caption, tally, throw }

with test_tabs

const chromium_quota = 5 * 1024 * 1024

// Leaves about 2 KB. Unlike `set_storage_full`, this lets a value shrink, as a real browser does.
fn fill_storage(tab: BrowserTab) {
  used = tab.stored_keys(:local).sum(key => key.size + (tab.stored(:local, key)?.size else 0))
  tab.store(:local, "filler", "x".repeat(chromium_quota - used - 2000))
}

test "a thread that the gallery has no room for stays on its board" {
  tab = open_tab("/play/free-wheel")
  throws = [Throw { bearing: 55, power: 20 }] + List.filled(149, Throw { bearing: 135, power: 1 })
  tab.store(:local, "drafts", json.fill(`{"free-wheel": ?}`, throws))
  tab.reload()
  fill_storage(tab)
  tab.click("Tie off")
  said = caption(tab)
  tab.reload()
  expect tally(tab)[0] == "150"
  expect said == "Tied off, but this browser couldn't save it."
}

test "Start over asks about a finished thread only if it couldn't be saved" {
  tab = open_tab("/play/free-wheel")
  for power in [20, 1, 1] { throw(tab, 55, power) }
  tab.set_storage_full(true)
  tab.click("Tie off")
  tab.click("Start over")
  tab.click("Cancel")

  tab.set_storage_full(false)
  tab.click("Weave on")
  tab.click("Tie off")
  expect caption(tab) == "Tied off, and kept in your gallery."
  tab.click("Start over")
  expect tally(tab)[0] == "0"
  tab.visit("/gallery")
  expect tab.is_visible("1 wrap in 3 throws")
}

test "a tab that was left open on a board doesn't erase what another has woven there" {
  idle = open_tab("/play/snail")
  busy = open_tab("/play/snail")
  for _ in 0..4 { throw(busy, 159, 3) }
  busy.close()

  idle.click("Show me")
  wait(8s)
  expect tally(open_tab("/play/snail"))[0] == "4 par 1"
  throw(idle, 159, 3)
  expect tally(open_tab("/play/snail"))[0] == "5 par 1"
}

type Step = throw(Throw) | undo | start_over | tie_off(weaves_on: Bool) | show_me | reload
type Steps = List<(Bool, Step)> where it.size <= 8

// Takes a step in a tab, and does to `woven` what that should do to the unfinished thread.
fn take_step(tab: BrowserTab, step: Step, edit woven: List<Throw>) {
  match step {
    :throw(aim) => {
      throw(tab, aim.bearing, aim.power)
      woven.push(aim)
    }
    :undo => {
      tab.press_in(css("#play"), "z")
      _ = woven.pop()
    }
    :start_over => {
      if tab.is_enabled("Start over") { tab.click("Start over") }
      if woven.size >= 3 { tab.click("Unpick them") }
      woven.clear()
    }
    :tie_off(weaves_on) => {
      if tab.is_disabled("Tie off") { return }
      tab.click("Tie off")
      if weaves_on {
        tab.click("Weave on")
      } else {
        tab.reload()
        woven.clear()
      }
    }
    :show_me => {
      tab.click("Show me")
      wait(5s)
      tab.click("Stop")
    }
    :reload => tab.reload()
  }
}

test "a board has one unfinished thread, whichever tab each step is taken in" (steps: Steps) {
  set_time_limit(120s)
  tabs = [open_tab("/play/star"), open_tab("/play/star")]

  // Starting with a wrap gives most runs something to tie off.
  var woven = List<Throw>()
  take_step(tabs[0], :throw(Throw { bearing: 152, power: 85 }), edit woven)
  for (is_second, step) in steps {
    take_step(tabs[if is_second { 1 } else { 0 }], step, edit woven)
    drafts = json.decode<Map<Text, List<Throw>>>(tabs[0].stored(:local, "drafts") else "")
    expect (drafts.get("star") else []) == woven
    for tab in tabs { expect tally(tab)[0] == "{woven.size} par 10" }
  }
}
