// The pieces of SVG that the hoop and the small pictures share. They're all in board units.
import ./board { Board }
import ./geometry { Coordinate, Point, distance, point }
import ./pegs { Wrap, corner_radius }
import ./strand { peg_radius }
import ./vector { Vector }
import ./weave { Weave }
import ./wraps { describe, letter }

// A peg is drawn a little smaller than the rules take it to be, to allow for the thread's width,
// which drawing.css sets to 140.
const head_radius = 510
claim head_radius + 140 / 2 <= peg_radius

const coil_spacing = 170
const picture_margin = 1900

// Every peg of every board has room round it for a ring this wide.
const max_coil_radius = 1300

// Tells a stretch between two pegs from the short ones that go round a peg.
fn is_span(from: Point, to: Point) -> Bool { distance(from, to) > corner_radius / 2 }

// Cuts a thread where it leaves each peg, so that each piece can be drawn over the earlier ones.
fn pieces(points: [Point]) -> List<Text> {
  var found = List<Text>()
  for i in 1..points.size {
    (from, to) = (points[i - 1], points[i])
    if i == 1 or is_span(from, to) { found.push("{from.x},{from.y}") }
    found[found.size - 1].add(" {to.x},{to.y}")
  }

  found
}

// A second lap of a peg would hide the first, so each gets a wider ring, while there's room.
fn coils(wraps: [Wrap]) -> List<(Int, Int)> {
  claim every (_, radius) in result { head_radius < radius <= max_coil_radius }

  var rings = List<(Int, Int)>(), laps = 0
  for i in 1..max(1, wraps.size) {
    laps = if wraps[i] == wraps[i - 1] { laps + 1 } else { 0 }
    radius = corner_radius + laps * coil_spacing
    if laps > 0 and radius <= max_coil_radius { rings.push((wraps[i].peg, radius)) }
  }

  rings
}

pub view Yarn(pegs: [Point], points: [Point], wraps: [Wrap]) {
  <g class="yarn">
    for i, (peg, radius) in coils(wraps) key i {
      <circle class="coil" cx={pegs[peg].x} cy={pegs[peg].y} r={radius}/>
    }
    for i, piece in pieces(points) key i {
      <polyline class="casing" points={piece}/>
      <polyline class="core" points={piece}/>
      <polyline class="twist" points={piece}/>
    }
    <circle class="knot" cx={points[0].x} cy={points[0].y} r="230"/>
  </g>
}

pub view Pegs(pegs: [Point]) {
  for i, peg in pegs key i {
    <g class="peg" transform="translate({peg.x} {peg.y})">
      <circle r={head_radius}/>
      <text>"{letter(i)}"</text>
    </g>
  }
}

fn midway(values: [Coordinate]) -> Int { ((values.min() else 0) + (values.max() else 0)) / 2 }

fn reach(from: Point, spots: [Point]) -> Int {
  spots.map(spot => distance(from, spot)).max() else 0
}

// Fits a round picture to the spots that it has to show.
fn view_box(spots: [Point]) -> Text {
  box_middle = point(midway(spots.map(spot => spot.x)), midway(spots.map(spot => spot.y)))
  hoop_middle = point(0, 0)
  middle = if reach(box_middle, spots) < reach(hoop_middle, spots) {
    box_middle
  } else {
    hoop_middle
  }

  radius = reach(middle, spots) + picture_margin
  "{middle.x - radius} {middle.y - radius} {2 * radius} {2 * radius}"
}

// A small drawing of a board, and of a weave on it if there is one.
pub view Picture(board: Board, weave: read Weave?) {
  label = weave.map(shown => "A thread round {shown.wraps.map(describe).join(", ")}")

  <svg
    class="picture"
    viewBox={view_box(
      if weave is some(shown) { board.pegs + [board.knot, shown.end] } else { board.pegs }
    )}
    role="img"
    aria-label={label else "Bare pegs"}
  >
    if weave is some(shown) {
      points = shown.points(board)
      <Yarn pegs={board.pegs} points={points} wraps={shown.wraps}/>
      <Arrowhead from={points[points.size - 2]} to={shown.end}/>
    }
    <Pegs pegs={board.pegs}/>
  </svg>
}

view Arrowhead(from: Point, to: Point) {
  bearing = Vector.between(from, to).bearing()

  <path
    class="arrowhead"
    d="M0 -520L400 300L0 120L-400 300Z"
    transform="translate({to.x} {to.y}) rotate({bearing.to_fixed(1)})"
  />
}
