// Undo puts a removed design or board where it would be if it had never been removed.
import json
import random
import test_tabs { BrowserTab, css, open_tab }
import ./app
import ./flight { Throw }
import ./helpers { go_to, hung, listed, outcomes, save_as, throw }
import ./storage_helpers { store_draft }

with test_tabs

fn make_board(tab: BrowserTab, name: Str) {
  tab.click("Patterns")
  tab.click("Make a board")
  save_as(tab, name)
  tab.click("Patterns")
}

fn open_with_three_boards() -> BrowserTab {
  tab = open_tab("/patterns")
  for name in ["Owl", "Kite", "Crab"] { make_board(tab, name) }
  tab
}

// Of the removals whose messages still show, the earliest is at place 0.
fn undo(tab: BrowserTab, place: Int = 0) {
  tab.click(css(".toast:nth-last-child({place + 1}) button", text: "Undo"))
}

test "two boards that are put back, the earlier one first, are in their order" {
  tab = open_with_three_boards()
  for name in each(["Crab", "Kite"], ["Kite", "Crab"]) { tab.click("Remove {name}") }
  for _ in 0..2 { undo(tab) }
  expect listed(tab) == ["Crab", "Kite", "Owl"]
  tab.reload()
  expect listed(tab) == ["Crab", "Kite", "Owl"]
}

test "a board that's put back keeps its place, though another was saved meanwhile" {
  tab = open_with_three_boards()
  tab.click("Remove Kite")
  make_board(tab, "My board")
  undo(tab)
  expect listed(tab) == ["My board", "Crab", "Kite", "Owl"]
}

test "a design that's put back keeps its place, though another was tied off meanwhile" {
  tab = open_tab("/play/first-catch")
  throw(tab, 0, 60)
  go_to(tab, "snail")
  throw(tab, 159, 50)
  tab.click("Tie off")
  go_to(tab, "free-wheel")
  throw(tab, 55, 20)
  tab.click("Gallery")
  tab.click(css("li:last-child .tile"))
  tab.click("Remove")
  tab.back()
  tab.click("Tie off")
  undo(tab)
  tab.click("Gallery")
  expect hung(tab) == ["Wheel", "Snail", "First Catch"]
  tab.reload()
  expect hung(tab) == ["Wheel", "Snail", "First Catch"]
}

test "Undo finds its place while the list is waiting to be stored" {
  tab = open_with_three_boards()
  tab.set_storage_full(true)
  make_board(tab, "Bat")
  for name in ["Crab", "Kite"] { tab.click("Remove {name}") }
  undo(tab)
  tab.set_storage_full(false)
  make_board(open_tab("/patterns"), "Fox")
  undo(tab)
  tab.reload()
  expect listed(tab) == ["Fox", "Bat", "Crab", "Kite", "Owl"]
}

// A design is known by its number of throws, and a board by the number that's its name.
type Kind = designs | boards

fn shown(tab: BrowserTab, kind: Kind) -> List<Int> {
  names: List<Text> = match kind {
    :designs => outcomes(tab).map(outcome => outcome.split(' ').list()[3])
    :boards => listed(tab)
  }

  names.map(name => name.to_int() else panic("each has a number"))
}

fn add(tab: BrowserTab, kind: Kind, number: Int) {
  if kind == :boards { return make_board(tab, "{number}") }
  throws = List.filled_by(number, i => Throw { bearing: 55, power: if i == 0 { 20 } else { 1 } })
  store_draft(tab, "free-wheel", throws)
  go_to(tab, "free-wheel")
  tab.click("Tie off")
  tab.click("Gallery")
}

fn remove(tab: BrowserTab, kind: Kind, number: Int) {
  if kind == :boards { return tab.click("Remove {number}") }
  tab.click(css(".tile", showing: " {number.with_noun("throw")}"))
  tab.click("Remove")
}

// The model remembers the step at which each was added, and sorts by that.
data Item { number: Int, added_at: Int }

test "whatever is added, removed and put back, in any order, the newest is first" {
  set_time_limit(240s)
  kind = each(Kind.all)
  var rng = random.new(u32(each(0..4))), present = List<Item>(), undoable = List<Item>()
  address = if kind == :designs { "/gallery" } else { "/patterns" }
  (own, other) = (open_tab(address), open_tab(address))
  own.click("Turn sound off")
  for step in 0..30 {
    choice = if step < 4 { 0 } else { rng.below(8) }
    if choice >= 5 and not undoable.is_empty() {
      place = rng.below(undoable.size)
      undo(own, place: place)
      item = undoable.remove(place)
      if not present.any(it => it.number == item.number) { present.push(item) }
    } else if choice >= 2 and not present.is_empty() {
      item = present.remove(rng.below(present.size))
      remove(own, kind, item.number)
      undoable.push(item)
    } else {
      // This may be one that's there, or one whose removal can still be undone.
      number = if step < 4 { step + 1 } else { rng.between(1, 7) }
      add(if choice == 1 { other } else { own }, kind, number)
      if not present.any(it => it.number == number) {
        present.push(Item { number, added_at: step })
      }
    }

    wanted = present.sorted_by(item => -item.added_at).map(item => item.number)
    expect shown(own, kind) == wanted and shown(other, kind) == wanted
  }
}
