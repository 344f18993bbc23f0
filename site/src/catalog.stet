// The boards that come with the page. solver/solver.stet finds the solutions.
import ./board { Board }
import ./flight { Bearing, Power, Throw }
import ./geometry { Point, point }
import ./puzzle { Puzzle }
import ./weave { Weave }
import ./wraps { spelled }

// Each ring of pegs is lettered clockwise from the top.
const triangle: List<Point> = [point(0, -5400), point(4700, 2700), point(-4700, 2700)]

const square: List<Point> = [
  point(-4000, -4000), point(4000, -4000), point(4000, 4000), point(-4000, 4000),
]

const pentagon: List<Point> = [
  point(0, -6200), point(5900, -1900), point(3650, 5000), point(-3650, 5000), point(-5900, -1900),
]

const wheel: List<Point> = [
  point(-3100, -5400), point(3100, -5400), point(6200, 0), point(3100, 5400), point(-3100, 5400),
  point(-6200, 0), point(0, 0),
]

const octagon: List<Point> = [
  point(0, -6500), point(4600, -4600), point(6500, 0), point(4600, 4600), point(0, 6500),
  point(-4600, 4600), point(-6500, 0), point(-4600, -4600),
]

const grid: List<Point> = List.filled_by(9, i => point((i % 3 - 1) * 4500, (i / 3 - 1) * 4500))

fn throws(pairs: [(Bearing, Power)]) -> List<Throw> {
  pairs.map(((bearing, power)) => Throw { bearing, power })
}

pub fn find(id: Str) -> Puzzle? {
  (patterns + free_boards).first_where(puzzle => puzzle.id == id)
}

pub const patterns: List<Puzzle> = [
  Puzzle {
    id: "first-catch",
    name: "First Catch",
    tip: "Throw across the thread, and the puck swings until the peg catches it.",
    dye: :coral,
    board: Board {
      pegs: [point(0, -500)],
      knot: point(0, 7000),
      puck: point(-7000, -3000),
      thread_length: 12_240,
    },
    picture: Weave { wraps: spelled("A+"), end: point(3100, 900) },
    solution: throws([(0, 60)]),
  },
  Puzzle {
    id: "snail",
    name: "Snail",
    tip: "Each peg that catches the thread makes the next arc tighter.",
    dye: :gold,
    board: Board {
      pegs: [point(-3500, -1300), point(-2000, 1600), point(-5100, 2700)],
      knot: point(-8500, -500),
      puck: point(6500, -6200),
      thread_length: 16_500,
    },
    picture: Weave { wraps: spelled("A+ B+ C+"), end: point(-6900, 1400) },
    solution: throws([(132, 95)]),
  },
  Puzzle {
    id: "twice-round",
    name: "Twice Round",
    tip: "Going past a full turn makes a second wrap. Too hard, and it bounces and unwinds.",
    dye: :mint,
    board: Board {
      pegs: [point(0, 0)],
      knot: point(0, 5000),
      puck: point(3780, -5390),
      thread_length: 11_090,
    },
    picture: Weave { wraps: spelled("A- A-"), end: point(-800, -1650) },
    solution: throws([(268, 95)]),
  },
  Puzzle {
    id: "slalom",
    name: "Slalom",
    tip: "There's spare thread on the puck. Throw away from the thread to let it out.",
    dye: :sky,
    board: Board {
      pegs: [point(-4500, 0), point(0, 0), point(4500, 0)],
      knot: point(-8000, 3000),
      puck: point(-7000, 0),
      thread_length: 20_000,
    },
    picture: Weave { wraps: spelled("A+ B- C+"), end: point(6800, 3000) },
    solution: throws([(352, 60), (172, 90), (76, 35)]),
  },
  Puzzle {
    id: "figure-eight",
    name: "Figure Eight",
    tip: "The same peg can be wrapped again, later in the list.",
    dye: :rose,
    board: Board {
      pegs: [point(-2600, 0), point(2600, 0)],
      knot: point(-2600, 4500),
      puck: point(0, 3500),
      thread_length: 31_000,
    },
    picture: Weave { wraps: spelled("B- A+ B-"), end: point(-2200, -4200) },
    solution: throws([(64, 90), (136, 30), (296, 45), (96, 20)]),
  },
  Puzzle {
    id: "trefoil",
    name: "Trefoil",
    tip: "Cross over your own thread to close each loop.",
    dye: :mint,
    board: Board {
      pegs: triangle,
      knot: point(0, 2100),
      puck: point(-1800, 1200),
      thread_length: 38_000,
    },
    picture: Weave { wraps: spelled("C- A- B-"), end: point(1000, 2100) },
    solution: throws([(12, 55), (264, 80), (12, 75), (148, 45)]),
  },
  Puzzle {
    id: "bow-tie",
    name: "Bow Tie",
    tip: "The two wings turn opposite ways. The hoop is good to bounce off.",
    dye: :coral,
    board: Board {
      pegs: square,
      knot: point(0, 0),
      puck: point(1200, -1800),
      thread_length: 48_000,
    },
    picture: Weave { wraps: spelled("B+ C+ A- D-"), end: point(-700, 800) },
    solution: throws([(28, 35), (144, 95), (52, 95), (240, 60)]),
  },
  Puzzle {
    id: "heart",
    name: "Heart",
    tip: "One of these pegs is wrapped from the other side.",
    dye: :rose,
    board: Board {
      pegs: [
        point(-3200, -5000), point(0, -2400), point(3200, -5000), point(5900, -1400),
        point(-5900, -1400),
      ],
      knot: point(0, 6800),
      puck: point(-2500, 4800),
      thread_length: 43_000,
    },
    picture: Weave { wraps: spelled("E+ A+ B- C+ D+"), end: point(900, 5800) },
    solution: throws([(312, 50), (4, 60), (176, 45), (256, 30), (76, 50)]),
  },
  Puzzle {
    id: "clover",
    name: "Clover",
    tip: "Go round the square one way, and round each peg the other.",
    dye: :mint,
    board: Board {
      pegs: square,
      knot: point(0, 3400),
      puck: point(-1800, 2600),
      thread_length: 48_000,
    },
    picture: Weave { wraps: spelled("D- A- B- C-"), end: point(1000, 3400) },
    solution: throws([(276, 30), (132, 60), (336, 60), (100, 65), (240, 70)]),
  },
  Puzzle {
    id: "star",
    name: "Star",
    tip: "Skip every other peg.",
    dye: :gold,
    board: Board {
      pegs: pentagon,
      knot: point(0, 2900),
      puck: point(-1800, 4600),
      thread_length: 67_000,
    },
    picture: Weave { wraps: spelled("D+ A+ C+ E+ B+"), end: point(900, 2300) },
    solution: throws([(152, 85), (16, 45), (72, 95), (164, 45), (48, 85), (60, 85), (88, 45)]),
  },
  Puzzle {
    id: "windmill",
    name: "Windmill",
    tip: "Come back to the middle peg after each sail.",
    dye: :sky,
    board: Board {
      pegs: wheel,
      knot: point(-1100, -650),
      puck: point(-3500, -2200),
      thread_length: 70_000,
    },
    picture: Weave { wraps: spelled("A+ B+ G- C+ D+ G- E+ F+"), end: point(-2000, -640) },
    solution: throws([
      (328, 45), (80, 75), (252, 60), (76, 50), (200, 60), (20, 50), (52, 65), (228, 95),
    ]),
  },
  Puzzle {
    id: "compass-rose",
    name: "Compass Rose",
    tip: "Skip two pegs each time. A throw along the thread flies straight.",
    dye: :coral,
    board: Board {
      pegs: octagon,
      knot: point(0, 2900),
      puck: point(-2000, 4300),
      thread_length: 120_000,
    },
    picture: Weave { wraps: spelled("F+ A+ D+ G+ B+ E+ H+ C+"), end: point(1000, 2600) },
    solution: throws([
      (108, 55), (288, 100), (4, 25), (28, 45), (156, 50), (256, 85), (220, 90), (60, 30), (68, 75),
      (28, 95), (208, 50), (324, 75), (0, 35), (104, 45), (116, 25),
    ]),
  },
]

pub const free_tip = "There's no picture to match. Weave what you like, and tie it off to keep it."

pub const free_boards: List<Puzzle> = [
  Puzzle {
    id: "free-wheel",
    name: "Wheel",
    tip: free_tip,
    dye: :gold,
    board: Board {
      pegs: wheel,
      knot: point(0, 8000),
      puck: point(-1000, 3000),
      thread_length: 110_000,
    },
  },
  Puzzle {
    id: "free-ring",
    name: "Ring",
    tip: free_tip,
    dye: :rose,
    board: Board {
      pegs: octagon,
      knot: point(0, 0),
      puck: point(-1500, -3000),
      thread_length: 150_000,
    },
  },
  Puzzle {
    id: "free-grid",
    name: "Grid",
    tip: free_tip,
    dye: :sky,
    board: Board {
      pegs: grid,
      knot: point(-7500, 2200),
      puck: point(-7000, -1500),
      thread_length: 130_000,
    },
  },
]
