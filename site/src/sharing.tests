import test_tabs { css, open_tab }
import ./helpers { copied_address, listed, tally, throw, type_spot, wanted, yours }
import ./samples { kite_id }

with test_tabs

test "a changed copy is another board, even under the same name, and an unchanged one isn't" {
  set_time_limit(120s)
  tab = open_tab("/play/{kite_id}")
  tab.click("Edit a copy")
  tab.click("Save and play")
  throw(tab, 10, 60)
  tab.click("Tie off")
  gallery = tab.stored(:local, "gallery")
  tab.reload()
  throw(tab, 340, 60)

  tab.click("Edit a copy")
  tab.type("Piece", "Peg B")
  type_spot(tab, 9, 6)
  tab.click("Save and play")
  expect tally(tab)[0] == "0"
  throw(tab, 10, 60)
  expect yours(tab) == ["A clockwise"] and tally(tab) == ["1", "52 of 80 cm"]

  tab.click("Patterns")
  expect listed(tab) == ["Kite", "Kite"]
  boards = tab.stored(:local, "boards")
  tab.click(css("[aria-label='Your boards'] li:last-child .tile"))
  expect yours(tab) == ["C clockwise"] and tally(tab)[0] == "1"
  tab.click("Edit a copy")
  tab.click("Save and play")
  expect yours(tab) == ["C clockwise"] and tally(tab)[0] == "1"
  expect tab.stored(:local, "boards") == boards and tab.stored(:local, "gallery") == gallery

  tab.click("Gallery")
  tab.click(css(".tile"))
  tab.click("Challenge a friend")
  tab.visit(copied_address(tab))
  expect wanted(tab) == ["A clockwise", "B clockwise"]
}

test "a board's link and its challenge open in another browser, whatever its name" {
  name = "Zoë_10-60 / 50% #?<b>🧵"
  tab = open_tab("/play/{kite_id}")
  tab.click("Edit a copy")
  tab.click("Remove peg")
  tab.type("Name", name)
  tab.click("Save and play")
  expect tab.attribute(css(".field .peg", text: "A"), "transform") == "translate(4500 -2000)"
  throw(tab, 340, 60)
  expect yours(tab) == ["B clockwise"]
  tab.click("Tie off")
  tab.click("Copy link")

  friend = open_tab(copied_address(tab), browser: "phone")
  expect friend.texts(css("h1")) == [name] and tally(friend)[0] == "0"
  expect wanted(friend).is_empty()

  tab.click("Gallery")
  tab.click(css(".tile"))
  tab.click("Challenge a friend")
  friend.visit(copied_address(tab))
  expect wanted(friend) == ["B clockwise"] and tally(friend)[0] == "0 par 1"
  friend.click("Patterns")
  expect listed(friend).is_empty()
}

test "Space presses Copy link, and doesn't throw" {
  tab = open_tab("/play/{kite_id}")
  tab.press_in("Copy link", "space")
  expect copied_address(tab) == "/play/{kite_id}" and tally(tab)[0] == "0"
}

test "only a made board's own screen has its buttons" {
  id: Text = each(kite_id, "{kite_id}_10-60", "free-wheel")
  tab = open_tab("/play/{id}")
  for label in ["Copy link", "Edit a copy"] { expect tab.is_visible(label) == (id == kite_id) }
}
