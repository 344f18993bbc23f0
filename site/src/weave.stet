// A weave is a finished thread, as a picture shows it or the gallery keeps it. A taut thread can
// only lie one way, so its wraps and its end are enough to draw it again.
import json { Json }
import ./board { Board }
import ./geometry { Point, side, squared_distance }
import ./pegs { Wrap, corners }
import ./thread { Thread }

pub data Weave is Json { wraps: List<Wrap>, end: Point }

pub fn Weave.of(thread: Thread) -> Weave { Weave { wraps: thread.wraps(), end: thread.puck() } }

// One that was saved by another version of the page may name a peg that isn't there.
pub fn Weave.fits(self, board: Board) -> Bool {
  @wraps.all(wrap => 0 <= wrap.peg < board.pegs.size)
}

// Something that the thread goes round, with its corners in the order that it passes them. The knot
// and the end are stops with one corner.
data Stop { corners: List<Point>, extra_laps: Int = 0 }

// The knot, each bend, and the end.
pub fn Weave.points(self, board: Board) -> List<Point> {
  stops = @stops(board)
  var points = List<Point>(), arrival = 0
  for i in 0..stops.size - 1 {
    (departure, next_arrival) = tangent(stops[i], stops[i + 1])
    points.append(stops[i].passed(arrival, departure))
    arrival = next_arrival
  }

  points + [@end]
}

fn Weave.stops(self, board: Board) -> List<Stop> {
  var stops: List<Stop> = [Stop { corners: [board.knot] }]
  for i, wrap in @wraps {
    if i > 0 and @wraps[i - 1] == wrap {
      stops[stops.size - 1].extra_laps += 1
    } else {
      rim = corners(board.pegs[wrap.peg])
      stops.push(Stop { corners: if wrap.direction == :clockwise { rim } else { rim.reversed() } })
    }
  }

  stops + [Stop { corners: [@end] }]
}

// The corner at which the thread leaves one stop, and the corner at which it reaches the next.
fn tangent(from: Stop, to: Stop) -> (Int, Int) {
  var best = (0, 0), longest = 0
  for i, start in from.corners {
    for j, end in to.corners {
      is_tangent = from.is_beside(i, start, end) and to.is_beside(j, start, end)
      if is_tangent and squared_distance(start, end) > longest {
        best = (i, j)
        longest = squared_distance(start, end)
      }
    }
  }

  best
}

fn Stop.corner(self, at: Int) -> Point { @corners[at.floor_mod(@corners.size)] }

// Whether a line through one of its corners leaves it on the side that the thread turns toward.
fn Stop.is_beside(self, at: Int, from: Point, to: Point) -> Bool {
  (previous, next) = (@corner(at - 1), @corner(at + 1))
  turn = side(previous, @corner(at), next)
  side(from, to, previous) * turn >= 0 and side(from, to, next) * turn >= 0
}

fn Stop.passed(self, arrival: Int, departure: Int) -> List<Point> {
  steps = (departure - arrival).floor_mod(@corners.size) + @extra_laps * @corners.size
  List.filled_by(steps + 1, step => @corner(arrival + step))
}
