// What the browser has no room for waits in its tab, under a warning, until it can be stored.
import json
import random
import test_tabs { BrowserTab, css, open_tab }
import ./app
import ./board_list { BoardList }
import ./flight { Throw }
import ./gallery { Gallery }
import ./helpers {
  board_warning, caption, gallery_warning, go_to, hang, hung, listed, listed_after_a_reload,
  make_board, puck, reopen, save_as, tally, threads_warning, throw, warnings, yours,
}
import ./made
import ./samples { kite_id, old_gallery }
import ./storage_helpers { fill_storage, store_draft, stored_drafts }

with test_tabs

// Unfinished threads.

// Wheel has one throw that's stored and one that isn't, and there's room again.
fn fail_to_store_a_throw() -> BrowserTab {
  tab = open_tab("/play/free-wheel")
  throw(tab, 55, 20)
  tab.set_storage_full(true)
  throw(tab, 135, 1)
  tab.set_storage_full(false)
  tab
}

test "play goes on while nothing can be saved, and is saved once there's room" {
  tab = open_tab("/play/snail")
  tab.set_storage_full(true)
  for _ in 0..2 { throw(tab, 159, 3) }
  tab.set_storage_full(false)
  throw(tab, 159, 3)
  tab.reload()
  expect tally(tab)[0] == "3 par 1"
}

test "every screen warns of a throw that's waiting, even once there's room" {
  tab = fail_to_store_a_throw()
  for next in ["Patterns", "Make a board", "Gallery", "Gallery"] {
    expect warnings(tab) == [threads_warning]
    expect tab.count(css(".alert button")) == 0 and not tab.is_visible("Dismiss")
    tab.click(next)
  }
}

test "a throw that's waiting is stored with the next, though another tab has saved meanwhile" {
  first = fail_to_store_a_throw()
  second = open_tab("/play/snail")
  throw(second, 159, 3)
  for _ in 0..3 {
    throw(first, 135, 1)
    expect warnings(first).is_empty() and not first.has_text(css("body"), "couldn't")
  }

  for tab in [first, second] { tab.reload() }
  expect tally(first) == ["5", "206 of 220 cm"] and tally(second)[0] == "1 par 1"
}

test "a thread that another tab has saved on the same board stands, and is taken up" {
  first = fail_to_store_a_throw()
  second = open_tab("/play/free-wheel")
  for _ in 0..2 { throw(second, 200, 5) }
  throw(first, 135, 1)
  alone = open_tab("/play/free-wheel", browser: "other")
  for (bearing, power) in [(55, 20), (200, 5), (200, 5), (135, 1)] { throw(alone, bearing, power) }
  for tab in [first, second] {
    expect tally(tab) == tally(alone) and puck(tab) == puck(alone) and warnings(tab).is_empty()
  }
}

test "throws that are waiting outlast another tab's emptying the board, or the storage" {
  first = fail_to_store_a_throw()
  match each("Start over", "Tie off", "clear") {
    "clear" => first.store(:local, "drafts", none)
    button => open_tab("/play/free-wheel").click(button)
  }

  expect tally(first)[0] == "2" and warnings(first) == [threads_warning]
  throw(first, 135, 1)
  first.reload()
  expect tally(first)[0] == "3"
}

test "a tab that slept while its changes waited erases nothing that was saved meanwhile" {
  tab = fail_to_store_a_throw()
  store_draft(tab, "snail", [Throw { bearing: 159, power: 3 }], is_heard: false)
  throw(tab, 135, 1)
  tab.reload()
  expect tally(tab)[0] == "3" and tally(open_tab("/play/snail"))[0] == "1 par 1"
}

test "a design is reopened while nothing can be saved, and is saved with the next throw" {
  tab = hang("snail", 159, 50)
  tab.set_storage_full(true)
  expect not tab.has_text(css("body"), "couldn't")
  reopen(tab)
  expect tally(tab)[0] == "1 par 1" and tab.has_text(css("body"), "couldn't")
  tab.set_storage_full(false)
  throw(tab, 135, 1)
  tab.reload()
  expect tally(tab)[0] == "2 par 1"
}

test "with storage really full, a phone shows the warning beside the buttons until there's room" {
  tab = open_tab("/play/free-wheel")
  tab.resize(360, 640)
  throw(tab, 55, 20)
  fill_storage(tab, room: 150)
  for _ in 0..3 { throw(tab, 135, 1) }
  expect warnings(tab) == [threads_warning] and tab.bounding_box(css(".alert")).y >= 0.0
  tab.store(:local, "filler", none)
  throw(open_tab("/play/snail"), 159, 3)
  throw(tab, 135, 1)
  expect warnings(tab).is_empty()
  tab.reload()
  expect tally(tab) == ["5", "206 of 220 cm"]
}

// Designs.

test "a thread that the gallery has no room for stays on its board" {
  tab = open_tab("/play/free-wheel")
  throws = [Throw { bearing: 55, power: 20 }] + List.filled(149, Throw { bearing: 135, power: 1 })
  store_draft(tab, "free-wheel", throws)
  tab.reload()
  fill_storage(tab)
  tab.click("Tie off")
  said = caption(tab)
  tab.reload()
  expect tally(tab)[0] == "150"
  expect said == "Tied off, but this browser couldn't save it."
}

test "every screen warns of a design that's waiting, until the next Tie off stores it" {
  first = open_tab("/play/free-wheel")
  throw(first, 55, 20)
  first.set_storage_full(true)
  first.click("Tie off")
  for next in ["Patterns", "Make a board", "Gallery", "Gallery"] {
    expect warnings(first) == [gallery_warning]
    expect first.count(css(".alert button")) == 0 and not first.is_visible("Dismiss")
    first.click(next)
  }

  expect hung(first) == ["Wheel"] and not first.has_text(css("body"), "kept")
  first.set_storage_full(false)
  throw(open_tab("/play/first-catch"), 0, 60)
  go_to(first, "free-wheel")
  first.click("Tie off")
  expect caption(first) == "Tied off, and kept in your gallery." and warnings(first).is_empty()
  first.visit("/gallery")
  expect hung(first) == ["First Catch", "Wheel"]
  expect first.is_visible("2 designs, kept in this browser.")
  first.click("Patterns")
  expect first.count(css("a[href='/play/first-catch'] .earned")) == 3
}

test "a design that's waiting is stored with a throw elsewhere, and its thread stays on its board" {
  tab = open_tab("/play/free-wheel")
  throw(tab, 55, 20)
  tab.set_storage_full(true)
  tab.click("Tie off")
  tab.set_storage_full(false)
  go_to(tab, "snail")
  throw(tab, 159, 3)
  expect warnings(tab).is_empty()
  tab.visit("/gallery")
  expect tab.is_visible("1 design, kept in this browser.")
  go_to(tab, "free-wheel")
  expect tally(tab)[0] == "1"
  tab.click("Tie off")
  tab.click("Gallery")
  expect hung(tab) == ["Wheel"]
}

test "the gallery marks just the designs that aren't stored, and a removal can wait too" {
  tab = open_tab("/play/first-catch")
  throw(tab, 0, 60)
  go_to(tab, "free-wheel")
  throw(tab, 55, 20)
  tab.set_storage_full(true)
  tab.click("Tie off")
  tab.click("Gallery")
  expect tab.is_visible("2 designs, 1 not stored.")
  expect tab.texts(css(".badge")) == ["Not stored"] and tab.count(css("li:first-child .badge")) == 1

  for is_stored in [false, true] {
    tab.click(css("li:first-child .tile"))
    expect tab.has_text(css(".close-up"), "Not stored") != is_stored
    tab.click("Remove")
    expect warnings(tab).join("") == if is_stored { gallery_warning } else { "" }
  }
}

// Boards.

test "a board that can't be stored says so, and plays anyway" {
  tab = open_tab("/make/{kite_id}")
  tab.set_storage_full(true)
  tab.click("Save and play")
  expect warnings(tab) == [board_warning("Kite")]
  throw(tab, 10, 60)
  expect yours(tab) == ["A clockwise", "B clockwise"]

  // It goes in with the next board that there's room for.
  tab.set_storage_full(false)
  tab.click("Edit a copy")
  save_as(tab, "Owl")
  expect warnings(tab).is_empty() and listed_after_a_reload(tab) == ["Owl", "Kite"]
}

test "a board that's waiting is stored with the next, though another tab has saved meanwhile" {
  tab = open_tab("/make")
  tab.set_storage_full(true)
  save_as(tab, "Crab")
  tab.set_storage_full(false)
  save_as(open_tab("/make"), "Kite")
  tab.click("Edit a copy")
  save_as(tab, "Owl")
  expect warnings(tab).is_empty() and listed_after_a_reload(tab) == ["Owl", "Kite", "Crab"]
}

test "a board that's already stored just opens, even if storage is full" {
  tab = open_tab("/make")
  save_as(tab, "Kite")
  tab.set_storage_full(true)
  has_failed = each(false, true)
  if has_failed {
    tab.click("Edit a copy")
    save_as(tab, "Owl")
  }

  tab.click("Edit a copy")
  save_as(tab, "Kite")
  expect tab.texts(css("h1")) == ["Kite"]
  expect warnings(tab).join("") == if has_failed { board_warning("Owl") } else { "" }
}

test "Undo says so if there's no longer room for the board" {
  tab = open_tab("/make")
  save_as(tab, "Kite")
  tab.click("Patterns")
  tab.click("Remove Kite")
  tab.set_storage_full(true)
  tab.click("Undo")
  expect warnings(tab) == [board_warning("Kite")] and listed(tab) == ["Kite"]
}

test "a board's removal waits unseen by other tabs, and is stored with the next throw" {
  tab = open_tab("/patterns")
  for name in ["Owl", "Kite"] { make_board(tab, name) }
  tab.set_storage_full(true)
  tab.click("Remove Owl")
  expect listed(tab) == ["Kite"]
    and warnings(tab) == [
      "The latest changes to Your boards couldn't be stored. "
        + "Leave this tab open, and your next board will try again.",
    ]

  second = open_tab("/patterns")
  expect listed(second) == ["Kite", "Owl"] and warnings(second).is_empty()
  tab.set_storage_full(false)
  go_to(tab, "snail")
  throw(tab, 159, 3)
  expect warnings(tab).is_empty() and listed(second) == ["Kite"]
}

// Pictures give up their room.

test "a picture doesn't take the room that a new throw or design needs" {
  set_time_limit(120s)
  tab = open_tab("/gallery")
  tab.store(:local, "gallery", old_gallery)
  tab.visit("/play/snail_159-55")
  throw(tab, 159, 55)
  tab.visit("/play/free-wheel")
  throw(tab, 55, 20)
  fill_storage(tab, room: 150)
  if each("throw", "design") == "throw" {
    for _ in 0..4 { throw(tab, 135, 1) }
    tab.reload()
    expect tally(tab)[0] == "5"
  } else {
    tab.click("Tie off")
    expect caption(tab) == "Tied off, and kept in your gallery."
    tab.visit("/gallery")
    expect tab.count(css(".tile")) == 4
  }
}

test "a picture doesn't take the room that a removed design needs to come back" {
  tab = open_tab("/patterns")
  tab.store(:local, "gallery", old_gallery)
  tab.click("Turn sound off")
  fill_storage(tab, room: 150)
  tab.click("Gallery")
  expect tab.stored(:local, "pictures") is none
  tab.click(css("li:last-child .tile"))
  tab.click("Remove")
  expect tab.stored(:local, "pictures") is not none
  tab.click("Undo")
  expect tab.stored(:local, "gallery") == old_gallery
  expect tab.count(css(".tile")) == 2 and not tab.has_text(css("body"), "couldn't")
}

test "a picture doesn't take the room that a reopened thread needs" {
  set_time_limit(120s)
  tab = open_tab("/play/snail_159-50")
  for power in [20, 1, 1] { throw(tab, 159, power) }
  tab.click("Tie off")
  fill_storage(tab, room: 150)
  reopen(tab)
  tab.reload()
  expect tally(tab)[0] == "3 par 1"
}

test "pictures give up their room to a board" {
  tab = open_tab("/gallery")
  has_pictures = each(true, false)
  if has_pictures { tab.store(:local, "gallery", old_gallery) }
  tab.visit("/make")
  save_as(tab, "Kite")
  fill_storage(tab, room: 150)
  tab.click("Edit a copy")
  name = "x".repeat(24)
  save_as(tab, name)
  expect tab.is_visible(board_warning(name)) != has_pictures
  expect listed_after_a_reload(tab).has(name) == has_pictures
}

// All of them at once, against a model.

// Some of a player's work: what should be stored, or what should be waiting in a tab.
data Work {
  threads: Map<Text, List<Throw>> = Map(),
  designs: List<(Text, List<Throw>)> = [],
  boards: List<Text> = [],
}

data Model {
  stored: Work = Work {},
  waiting: List<Work> = [Work {}, Work {}],
  is_full: Bool = false,
}

fn Model.thread(self, who: Int, id: Str) -> List<Throw> {
  @waiting[who].threads.get(id) else @stored.threads.get(id) else []
}

// With room, a tab's save stores all that it has waiting.
fn Model.save(edit self, who: Int) {
  if not @is_full {
    Work { threads, designs, boards } = replace(edit @waiting[who], Work {})
    @stored.designs += designs
    @stored.boards += boards
    for id, thread in threads {
      if thread == @stored.threads.get(id) { continue }
      @stored.threads[id] = thread
      if not thread.is_empty() { _ = @waiting[1 - who].threads.swap_remove(id) }
    }
  }

  stored = copy @stored
  for edit work in @waiting {
    work.threads.retain((id, thread) => thread != (stored.threads.get(id) else []))
    work.designs.retain(design => not stored.designs.has(design))
  }
}

fn Model.weave(edit self, who: Int, id: Str, throws: [Throw]) {
  @waiting[who].threads[id] = throws
  @save(who)
}

fn Model.tie_off(edit self, who: Int, id: Str) {
  design: (Text, List<Throw>) = (id, @thread(who, id))
  if not @stored.designs.has(design) and not @waiting[who].designs.has(design) {
    @waiting[who].designs.push(design)
  }

  @save(who)
  if @stored.designs.has(design) { @weave(who, id, []) }
}

fn Model.save_board(edit self, who: Int, name: Str) {
  @waiting[who].boards.push(name)
  @save(who)
}

fn expect_stored(tab: BrowserTab, work: Work) {
  expect stored_drafts(tab) == work.threads.filter((_, thread) => not thread.is_empty())
  designs = json.decode<Gallery>(tab.stored(:local, "gallery") else `{}`).designs
  expect designs.size == work.designs.size
  expect designs.all(design => work.designs.has((design.puzzle_id, design.throws)))
  ids = json.decode<BoardList>(tab.stored(:local, "boards") else `{}`).ids
  expect ids.map(id => made.puzzle_of(id).name).sorted() == work.boards.sorted()
}

fn expect_warned(tab: BrowserTab, work: Work) {
  var wanted = work.boards.map(board_warning)
  if not work.threads.is_empty() { wanted.push(threads_warning) }
  if not work.designs.is_empty() { wanted.push(gallery_warning) }
  expect warnings(tab).sorted() == wanted.sorted()
}

test "whatever two tabs weave or make is stored or warned of, as room comes and goes" {
  set_time_limit(240s)
  var rng = random.new(u32(each(0..6))), model = Model {}
  tabs = [open_tab("/patterns"), open_tab("/patterns")]
  tabs[0].click("Turn sound off")
  for step in 0..30 {
    if rng.below(3) == 0 { model.is_full = not model.is_full }
    for tab in tabs { tab.set_storage_full(model.is_full) }
    who = rng.below(2)
    tab = tabs[who]
    (id, bearing): (Str, Int) = if rng.below(2) == 0 { ("free-wheel", 55) } else { ("snail", 159) }
    go_to(tab, id)
    thread = model.thread(who, id)
    match rng.below(6) {
      0 => {
        tab.click("Patterns")
        tab.click("Make a board")
        save_as(tab, "Board {step}")
        model.save_board(who, "Board {step}")
      }
      1 if not thread.is_empty() => {
        tab.click("Tie off")
        model.tie_off(who, id)
      }
      2 if not thread.is_empty() => {
        tab.click("Undo")
        model.weave(who, id, thread[..thread.size - 1])
      }
      else => {
        // The first throw makes a wrap, and the rest are too gentle to unwind it.
        aim = Throw { bearing: bearing + who, power: if thread.is_empty() { 20 } else { 1 } }
        throw(tab, aim.bearing, aim.power)
        model.weave(who, id, thread + [aim])
      }
    }

    expect_stored(tab, model.stored)
    for i, open in tabs { expect_warned(open, model.waiting[i]) }
  }
}
