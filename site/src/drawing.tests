import test_tabs { css, open_tab }
import ./board { hoop_radius }
import ./geometry { point }
import ./helpers { wanted }
import ./samples { boards }
import ./wraps { spelled }

test "a thread is cut where it leaves a peg, and no stretch is lost" {
  points = [point(-5000, 0), point(0, -600), point(230, -554), point(5000, 900)]
  expect pieces(points) == ["-5000,0 0,-600 230,-554", "230,-554 5000,900"]
  expect pieces([point(0, 0), point(0, 0)]) == ["0,0 0,0"]
}

test "each extra lap of a peg gets a wider ring" {
  expect coils(spelled("A+ B- B- B- A+ A+")) == [(1, 770), (1, 940), (0, 770)]
  expect coils([]).is_empty()
}

test "the widest ring clears the other pegs and the hoop, on every board" (seed: u32) {
  board = each(boards(seed))

  // drawing.css gives a picture's rings a line of 180, and scales them by 1.3.
  outer_edge = (max_coil_radius + 90) * 13 / 10
  expect outer_edge < picture_margin
  for peg in board.pegs {
    expect distance(peg, point(0, 0)) + outer_edge < hoop_radius
    expect board.pegs.all(other => other == peg or distance(peg, other) > outer_edge + head_radius)
  }
}

const long_coil = "free-grid_73-100_279-33_157-72_204-86_75-99_169-56_169-100_220-82_291-99_86-94"
  + "_342-86_37-49_194-84_206-70_211-86_298-71_67-86_207-76_262-89_319-61"

test "a long coil isn't drawn through the next peg" with test_tabs {
  tab = open_tab("/play/{long_coil}")
  expect wanted(tab).count(wrap => wrap == "D clockwise") > 20
  next_peg = tab.bounding_box(css(".picture .peg", text: "E"))
  expect not tab.bounding_boxes(css(".picture .coil")).any(ring => ring.overlaps(next_peg))
}
