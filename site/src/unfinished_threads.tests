// Nothing that a player weaves is lost, unless they take it back themselves.
import random
import test_tabs { BrowserTab, css, open_tab, wait }
import ./app
import ./flight { Throw }
import ./helpers { caption, puck, tally, throw }
import ./samples { random_throws }
import ./storage_helpers { store_draft, stored_draft }

with test_tabs

test "an unfinished thread is there after a reload, but an undone or finished one isn't" {
  tab = open_tab("/play/first-catch")
  start = "translate(-7000 -3000)"
  throw(tab, 55, 5)
  stopped = puck(tab)
  tab.click("Show me")
  wait(4500ms)
  tab.reload()
  expect puck(tab) == stopped and tally(tab)[0] == "1 par 1"
  tab.click("Undo")
  tab.reload()
  expect puck(tab) == start
  throw(tab, 55, 30)
  tab.reload()
  expect puck(tab) == start
}

test "a tab that was left open on a board doesn't erase what another has woven there" {
  idle = open_tab("/play/snail")
  busy = open_tab("/play/snail")
  for _ in 0..4 { throw(busy, 159, 3) }
  busy.close()

  idle.click("Show me")
  wait(8s)
  expect tally(open_tab("/play/snail"))[0] == "4 par 1"
  throw(idle, 159, 3)
  expect tally(open_tab("/play/snail"))[0] == "5 par 1"
}

test "a throw in a second tab, while the first one's puck is moving, comes after it" {
  first = open_tab("/play/star")
  second = open_tab("/play/star")
  first.click("Turn sound off")
  first.click("Throw")
  wait(300ms)
  second.click("Throw")
  wait(3s)
  expect tally(first)[0] == "2 par 10" and tally(second) == tally(first)
  expect puck(second) == puck(first)
}

test "a tab that slept through another's throws takes them up, in place of saving over them" {
  tab = open_tab("/play/snail")
  store_draft(tab, "snail", List.filled(4, Throw { bearing: 159, power: 3 }), is_heard: false)
  throw(tab, 159, 3)
  expect tally(tab)[0] == "4 par 1"
  tab.reload()
  expect tally(tab)[0] == "4 par 1"
}

test "a winning throw isn't lost by leaving before the puck stops" {
  tab = open_tab("/play/first-catch")
  tab.click("Turn sound off")
  tab.type("Power", "30")
  tab.click("Throw")
  wait(1s)
  tab.click("Gallery")
  tab.back()
  expect tally(tab)[0] == "1 par 1"
  expect caption(tab) == "That's the picture! Tie it off, or weave on."
  tab.click("Tie off")
  expect tab.is_visible("Matched in 1 throw.")
}

test "matching a friend's challenge doesn't erase the unfinished thread of its board" {
  tab = open_tab("/play/snail")
  throw(tab, 159, 3)
  tab.visit("/play/snail_159-50")
  expect tally(tab)[0] == "0 par 1"
  throw(tab, 159, 3)
  tab.visit("/play/snail_159-20")
  expect tally(tab)[0] == "0 par 1"
  tab.visit("/play/snail_159-50")
  throw(tab, 159, 55)
  expect tab.is_visible("Matched in 2 throws.")
  tab.visit("/play/snail")
  expect tally(tab)[0] == "1 par 1"
}

test "each puzzle has its own unfinished thread, however alike their ids are" {
  set_time_limit(120s)
  ids: List<Text> = ["snail", "snail_159-50", "snail_159-55", "snail_159-50_135-1"]
  tab = open_tab("/")
  for i, id in ids {
    tab.visit("/play/{id}")
    for _ in 0..=i { throw(tab, 159, 3) }
  }

  for i, id in ids {
    tab.visit("/play/{id}")
    expect tally(tab)[0].starts_with("{i + 1} par")
  }
}

type Step =
  | throw(Throw)
  | throw_and_leave
  | undo
  | start_over
  | tie_off(weaves_on: Bool)
  | show_me
  | reload

// Every kind of step twice, among ten throws, in any order.
fn random_steps(seed: u32) -> List<Step> {
  kinds: List<Step> = [
    :throw_and_leave, :undo, :start_over, :tie_off(true), :tie_off(false), :show_me, :reload,
  ]
  var steps = kinds + kinds + random_throws(seed, 10).map(aim => Step.throw(aim))
  var rng = random.new(seed)
  rng.shuffle(edit steps)
  steps
}

// Takes a step in a tab, and does to `woven` what that should do to the unfinished thread.
fn take_step(tab: BrowserTab, step: Step, edit woven: List<Throw>) {
  match step {
    :throw(aim) => {
      throw(tab, aim.bearing, aim.power)
      woven.push(aim)
    }
    :throw_and_leave => {
      tab.type("Direction", "200")
      tab.type("Power", "60")
      tab.click("Throw")
      tab.reload()
      woven.push(Throw { bearing: 200, power: 60 })
    }
    :undo => {
      tab.press_in(css("#play"), "z")
      _ = woven.pop()
    }
    :start_over => {
      if tab.is_enabled("Start over") { tab.click("Start over") }
      if woven.size >= 3 { tab.click("Unpick them") }
      woven.clear()
    }
    :tie_off(weaves_on) => {
      if tab.is_disabled("Tie off") { return }
      tab.click("Tie off")
      if weaves_on {
        tab.click("Weave on")
      } else {
        tab.reload()
        woven.clear()
      }
    }
    :show_me => {
      tab.click("Show me")
      wait(5s)
      tab.click("Stop")
    }
    :reload => tab.reload()
  }
}

test "a board has one unfinished thread, whichever tab each step is taken in" {
  set_time_limit(120s)
  seed = u32(each(0..6))
  tabs = [open_tab("/play/star"), open_tab("/play/star")]
  tabs[0].click("Turn sound off")
  var rng = random.new(seed), woven = List<Throw>()
  for step in random_steps(seed) {
    take_step(tabs[rng.below(2)], step, edit woven)
    expect stored_draft(tabs[0], "star") == woven
    for tab in tabs { expect tally(tab)[0] == "{woven.size} par 10" }
  }
}
