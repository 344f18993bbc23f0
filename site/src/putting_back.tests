// Undo puts a removed design or board where it would be if it had never been removed.
import random
import test_tabs { BrowserTab, css, open_tab, wait }
import ./app
import ./catalog
import ./flight { Throw }
import ./gallery { Design }
import ./helpers {
  empty_gallery, go_to, hang, hung, listed, make_board, outcomes, tally, throw, yours,
}
import ./samples { random_throws }
import ./storage_helpers { open_with_boards, store_designs, store_draft }

with test_tabs

fn open_with_three_boards() -> BrowserTab {
  tab = open_tab("/patterns")
  for name in ["Owl", "Kite", "Crab"] { make_board(tab, name) }
  tab
}

// Of the removals whose messages still show, the earliest is at place 0.
fn undo(tab: BrowserTab, place: Int = 0) {
  tab.click(css(".toast:nth-last-child({place + 1}) button", text: "Undo"))
}

test "removing any board and putting it back leaves the list as it was" {
  names: List<Text> = ["Crab", "Kite", "Owl"]
  tab = open_with_boards(names)
  removed = each(names)
  tab.click("Remove {removed}")
  expect listed(tab) == names.filter(name => name != removed)
  tab.click("Undo")
  tab.reload()
  expect listed(tab) == names
}

test "two boards that are put back, the earlier one first, are in their order" {
  tab = open_with_three_boards()
  for name in each(["Crab", "Kite"], ["Kite", "Crab"]) { tab.click("Remove {name}") }
  for _ in 0..2 { undo(tab) }
  expect listed(tab) == ["Crab", "Kite", "Owl"]
  tab.reload()
  expect listed(tab) == ["Crab", "Kite", "Owl"]
}

test "a board that's put back keeps its place, though another was saved meanwhile" {
  tab = open_with_three_boards()
  tab.click("Remove Kite")
  make_board(tab, "My board")
  undo(tab)
  expect listed(tab) == ["My board", "Crab", "Kite", "Owl"]
}

test "a removal that can no longer be undone keeps no place in the list" {
  tab = open_with_three_boards()
  tab.click("Remove Kite")
  expect tab.is_visible("The board was removed.") and tab.is_visible("Undo")
  wait(1m)
  expect not tab.is_visible("The board was removed.")
  tab.click("Remove Crab")
  undo(tab)
  expect listed(tab) == ["Crab", "Owl"]
  make_board(tab, "Kite")
  expect listed(tab) == ["Kite", "Crab", "Owl"]
}

test "a design can be opened, removed and put back, and its stars stay" {
  tab = open_tab("/")
  throw(tab, 55, 30)
  tab.click("Gallery")
  tab.click(css(".tile"))
  expect yours(tab) == ["A clockwise"]
  tab.click("Remove")
  expect tab.is_visible(empty_gallery)
  tab.click("Patterns")
  expect tab.count(css(".earned")) == 3
  tab.click("Undo")
  tab.click("Gallery")
  expect outcomes(tab) == ["Matched in 1 throw"]
}

test "an older design that's put back doesn't jump ahead of a newer one" {
  tab = open_tab("/play/free-wheel")
  throw(tab, 55, 20)
  tab.click("Tie off")
  tab.visit("/")
  throw(tab, 55, 30)
  tab.click("Gallery")
  tab.click(css("li:last-child .tile"))
  tab.click("Remove")
  tab.click("Undo")
  expect hung(tab) == ["First Catch", "Wheel"]
}

test "removing any design and putting it back leaves the gallery as it was" {
  count = each(1..=4)
  weave = catalog.patterns[1].picture else panic("a pattern has a picture")
  designs = List.filled_by(count, i => Design {
    puzzle_id: "snail",
    throws: random_throws(0, i + 1),
    weave,
  })

  tab = open_tab("/gallery")
  store_designs(tab, designs)
  before = outcomes(tab)
  place = each(0..count)
  tab.click(css("li:nth-child({place + 1}) .tile"))
  tab.click("Remove")
  expect outcomes(tab) == before[..place] + before[place + 1..]
  tab.click("Undo")
  expect outcomes(tab) == before
}

test "a design that's put back keeps its place, though another was tied off meanwhile" {
  tab = open_tab("/play/first-catch")
  throw(tab, 0, 60)
  go_to(tab, "snail")
  throw(tab, 159, 50)
  tab.click("Tie off")
  go_to(tab, "free-wheel")
  throw(tab, 55, 20)
  tab.click("Gallery")
  tab.click(css("li:last-child .tile"))
  tab.click("Remove")
  tab.back()
  tab.click("Tie off")
  undo(tab)
  tab.click("Gallery")
  expect hung(tab) == ["Wheel", "Snail", "First Catch"]
  tab.reload()
  expect hung(tab) == ["Wheel", "Snail", "First Catch"]
}

// The first tab has a design's close-up open, and the second has just removed that design.
fn remove_behind_a_close_up() -> (BrowserTab, BrowserTab) {
  first = hang("snail", 159, 50)
  first.click("Gallery")
  second = open_tab("/gallery")
  for tab in [first, second] { tab.click(css(".tile")) }
  second.click("Remove")
  expect second.is_visible("The design was removed.") and second.is_visible("Undo")
  expect first.is_visible(css(".close-up")) and not first.is_visible("Not stored")
  (first, second)
}

test "removing a design that another tab has removed offers no Undo, and that tab's still works" {
  (first, second) = remove_behind_a_close_up()
  first.click("Remove")
  expect not first.is_visible("The design was removed.") and not first.is_visible("Undo")
  undo(second)
  for tab in [first, second] { expect hung(tab) == ["Snail"] }
}

test "a removed design that's woven on and tied off again isn't put back a second time" {
  (first, second) = remove_behind_a_close_up()
  first.click("Weave on")
  expect first.address() == "/play/snail" and tally(first)[0] == "1 par 1"
  expect yours(first) == ["A clockwise", "B clockwise"] and hung(second).is_empty()
  first.click("Tie off")
  undo(second)
  first.click("Gallery")
  for tab in [first, second] { expect hung(tab) == ["Snail"] }
}

test "Undo finds its place while the list is waiting to be stored" {
  tab = open_with_three_boards()
  tab.set_storage_full(true)
  make_board(tab, "Bat")
  for name in ["Crab", "Kite"] { tab.click("Remove {name}") }
  undo(tab)
  tab.set_storage_full(false)
  make_board(open_tab("/patterns"), "Fox")
  undo(tab)
  tab.reload()
  expect listed(tab) == ["Fox", "Bat", "Crab", "Kite", "Owl"]
}

// A design is known by its number of throws, and a board by the number that's its name.
type Kind = designs | boards

fn shown(tab: BrowserTab, kind: Kind) -> List<Int> {
  names: List<Text> = match kind {
    :designs => outcomes(tab).map(outcome => outcome.split(' ').list()[3])
    :boards => listed(tab)
  }

  names.map(name => name.to_int() else panic("each has a number"))
}

fn add(tab: BrowserTab, kind: Kind, number: Int) {
  if kind == :boards { return make_board(tab, "{number}") }
  throws = List.filled_by(number, i => Throw { bearing: 55, power: if i == 0 { 20 } else { 1 } })
  store_draft(tab, "free-wheel", throws)
  go_to(tab, "free-wheel")
  tab.click("Tie off")
  tab.click("Gallery")
}

fn remove(tab: BrowserTab, kind: Kind, number: Int) {
  if kind == :boards { return tab.click("Remove {number}") }
  tab.click(css(".tile", showing: " {number.with_noun("throw")}"))
  tab.click("Remove")
}

// The model remembers the step at which each was added, and sorts by that.
data Item { number: Int, added_at: Int }

test "whatever is added, removed and put back, in any order, the newest is first" {
  set_time_limit(240s)
  kind = each(Kind.all)
  var rng = random.new(u32(each(0..4))), present = List<Item>(), undoable = List<Item>()
  address = if kind == :designs { "/gallery" } else { "/patterns" }
  (own, other) = (open_tab(address), open_tab(address))
  own.click("Turn sound off")
  for step in 0..30 {
    choice = if step < 4 { 0 } else { rng.below(8) }
    if choice >= 5 and not undoable.is_empty() {
      place = rng.below(undoable.size)
      undo(own, place: place)
      item = undoable.remove(place)
      if not present.any(it => it.number == item.number) { present.push(item) }
    } else if choice >= 2 and not present.is_empty() {
      item = present.remove(rng.below(present.size))
      remove(own, kind, item.number)
      undoable.push(item)
    } else {
      // This may be one that's there, or one whose removal can still be undone.
      number = if step < 4 { step + 1 } else { rng.between(1, 7) }
      add(if choice == 1 { other } else { own }, kind, number)
      if not present.any(it => it.number == number) {
        present.push(Item { number, added_at: step })
      }
    }

    wanted = present.sorted_by(item => -item.added_at).map(item => item.number)
    expect shown(own, kind) == wanted and shown(other, kind) == wanted
  }
}
