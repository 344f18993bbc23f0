import ./board { Board }
import ./flight { Throw }
import ./pegs { Wrap }
import ./weave { Weave }
import ./wraps { Verdict, compare }

// The style sheet has a shade of each for the cloth, and another for paper.
pub type Dye = coral | gold | mint | rose | sky

pub data Puzzle {
  // This is in addresses and in saved designs, so it mustn't change.
  key id: Text,
  name: Text,
  tip: Text,
  dye: Dye,
  board: Board,
  // A free board has no picture.
  picture: Weave? = none,
  solution: List<Throw> = [],
}

pub fn Puzzle.judge(self, made: [Wrap]) -> Verdict? {
  claim (result == some(:matched)) == (@picture is some(picture) and picture.wraps == made)

  @picture.map(picture => compare(made, picture.wraps))
}

// The solutions were found by a search, so par allows half as many throws again.
pub fn Puzzle.par(self) -> Int { @solution.size + @solution.size / 2 }

pub const max_stars = 3

pub fn Puzzle.stars(self, throws: Int) -> Int {
  if throws <= @par() { 3 } else if throws <= 2 * @par() { 2 } else { 1 }
}
