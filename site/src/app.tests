import test_tabs { css, open_tab, role, wait }
import ./helpers { caption, hung, throw, wanted, yours }

with test_tabs

test "the first screen has the board, the thread and the picture" {
  tab = open_tab("/")
  expect tab.texts(css(".field .peg")) == ["A"]
  expect tab.attribute(css(".field .peg"), "transform") == "translate(0 -500)"
  expect tab.attribute(css(".field .core"), "points") == "0,7000 -7000,-3000"
  expect tab.attribute(css(".puck"), "transform") == "translate(-7000 -3000)"
  expect tab.is_visible(role(:img, "A thread round A clockwise"))
}

test "README.md's first pattern goes as it says" {
  tab = open_tab("/")
  expect tab.texts(css("h1")) == ["First Catch"] and wanted(tab) == ["A clockwise"]
  throw(tab, 0, 60)
  expect tab.is_visible("That's the picture!") and tab.is_visible("Matched in 1 throw.")
  expect tab.is_visible(role(:img, "3 of 3 stars")) and tab.is_visible("Next: Snail")
  tab.click("Gallery")
  expect hung(tab) == ["First Catch"]
}

test "the peg to wrap next is marked, and named" {
  tab = open_tab("/")
  expect caption(tab) == "Pull back anywhere on the cloth, and let go."
  throw(tab, 55, 5)
  expect wanted(tab) == ["A clockwise"]
  expect yours(tab) == ["No wraps yet"] and caption(tab) == "Next, wrap A clockwise."
  expect tab.attribute(css(".mark"), "transform") == "translate(0 -500) scale(1 1)"

  // The last flag of this arc makes the arrow in the list turn clockwise.
  arrow = tab.attribute(css("[aria-label=Wanted] path"), "d") else ""
  expect arrow.starts_with("M21 12a9 9 0 1 1")
}

test "one turn too many isn't a match, and leaves the list when it's unwound" {
  tab = open_tab("/")
  throw(tab, 55, 60)
  expect yours(tab) == ["A clockwise", "A clockwise"]
  expect tab.count(css(".right")) == 2 and tab.count(css(".stray")) == 1
  expect tab.count(css(".field .coil")) == 1
  expect caption(tab) == "Peg A clockwise is out of place. Unwind it, or undo."
  throw(tab, 280, 10)
  expect yours(tab) == ["A clockwise"] and tab.count(css(".field .coil")) == 0
  expect tab.is_visible("Matched in 2 throws.")
}

test "another pattern starts with its own board, even if the puck was moving" {
  tab = open_tab("/")
  tab.click("Throw")
  tab.click("Patterns")
  expect tab.count(css(".tile")) == 15
  tab.click(css("a[href='/play/slalom']"))
  expect wanted(tab) == ["A clockwise", "B counterclockwise", "C clockwise"]
  wait(1s)
  expect tab.attribute(css(".puck"), "transform") == "translate(-7000 0)"
  throw(tab, 352, 60)
  expect tab.attribute(css(".mark"), "transform") == "translate(0 0) scale(-1 1)"
}

test "an unknown address says so" {
  tab = open_tab(each("/play/nothing", "/nothing"))
  expect tab.is_visible("This thread leads nowhere")
}

test "sound stays off once it's turned off" {
  tab = open_tab("/")
  tab.click("Turn sound off")
  tab.reload()
  expect tab.is_visible("Turn sound on")
}

test "every screen fits a small phone" {
  tab = open_tab(each("/play/compass-rose", "/patterns", "/gallery", "/make"))
  tab.resize(340, 700)
  expect not tab.overflows_horizontally(css("html"))
}

test "nothing panics when things are pressed at random" {
  set_time_limit(120s)
  tab = open_tab("/play/slalom")
  throw(tab, 352, 60)
  tab.run_random_steps(60)
}
