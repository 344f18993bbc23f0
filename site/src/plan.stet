// A board as a player lays it out. It may break the rules in faults.stet while it's being made.
import ./board { Board, units_per_cm }
import ./geometry { Point, point }
import ./puzzle { Dye }
import ./wraps { letter }

// Whole centimeters, right and down from the hoop's middle.
pub type Spot = Point

// The length is in centimeters too.
pub data Plan { name: Text, pegs: List<Spot>, knot: Spot, puck: Spot, length: Int, dye: Dye }

pub const new_plan = Plan {
  name: "My board",
  pegs: [point(0, 0)],
  knot: point(0, 14),
  puck: point(-10, 4),
  length: 100,
  dye: :gold,
}

// A peg goes by its position in the list.
pub type Piece = knot | puck | peg(Int)

pub fn Piece.label(self) -> Text {
  match self {
    :knot => "The knot"
    :puck => "The puck"
    :peg(i) => "Peg {letter(i)}"
  }
}

pub fn Plan.pieces(self) -> List<Piece> {
  List.filled_by(@pegs.size, i => Piece.peg(i)) + [Piece.knot, Piece.puck]
}

pub fn Plan.spot(self, piece: Piece) -> Spot {
  match piece {
    :knot => @knot
    :puck => @puck
    :peg(i) => @pegs[i]
  }
}

pub fn Plan.move(edit self, piece: Piece, to: Spot) {
  match piece {
    :knot => @knot = to
    :puck => @puck = to
    :peg(i) => @pegs[i] = to
  }
}

pub fn in_units(spot: Spot) -> Point { point(spot.x * units_per_cm, spot.y * units_per_cm) }

pub spec fn is_scaled(spot: Spot, scaled: Point) -> Bool {
  scaled.x == spot.x * 500 and scaled.y == spot.y * 500
}

pub spec fn Plan.describes(self, made: Board) -> Bool {
  is_scaled(@knot, made.knot)
    and is_scaled(@puck, made.puck)
    and made.thread_length == @length * 500
    and made.pegs.size == @pegs.size
    and every i, peg in @pegs { is_scaled(peg, made.pegs[i]) }
}

pub fn Plan.board(self) -> Board {
  claim @describes(result)

  Board {
    pegs: @pegs.map(in_units),
    knot: in_units(@knot),
    puck: in_units(@puck),
    thread_length: @length * units_per_cm,
  }
}
