// The picture that each challenge's link makes, by the challenge's id. Replaying a link is slow, so
// the gallery works from these. One that's lost can always be made again.
import ./challenge
import ./gallery { Design }
import ./puzzle { Puzzle }
import ./weave { Weave }

pub type Pictures = Map<Text, Weave>

spec fn are_right(pictures: Pictures) -> Bool {
  every id, picture in pictures { challenge.replay(id) == picture }
}

// Finds a board, or a challenge whose picture is here.
pub fn find_puzzle(pictures: Pictures, id: Str) -> Puzzle? {
  claim if are_right(pictures) and result is not none { result == challenge.find_by_replaying(id) }

  challenge.puzzle_with(id, pictures.get(id))
}

// Makes the pictures that these designs lack.
pub fn fill(edit pictures: Pictures, designs: [Design]) {
  claim if are_right(old pictures) {
    are_right(pictures) and every design in designs {
      find_puzzle(pictures, design.puzzle_id) == challenge.find_by_replaying(design.puzzle_id)
    }
  }

  claim before challenge.replay(id) { find_puzzle(old pictures, id) is none }

  for design in designs {
    invariant every known: Text {
      find_puzzle(old pictures, known) is none or pictures.get(known) == (old pictures).get(known)
    }

    id = design.puzzle_id
    if find_puzzle(pictures, id) is none and challenge.replay(id) is some(picture) {
      pictures[id] = picture
    }
  }
}

// Takes the picture from a puzzle that's already been found, if that's a challenge.
pub fn add(edit pictures: Pictures, puzzle: Puzzle) {
  claim if are_right(old pictures) and challenge.find_by_replaying(puzzle.id) == puzzle {
    are_right(pictures) and find_puzzle(pictures, puzzle.id) == puzzle
  }

  if find_puzzle(pictures, puzzle.id) != puzzle and puzzle.picture is some(picture) {
    pictures[puzzle.id] = picture
  }
}

// Drops the pictures that none of these designs needs.
pub fn prune(edit pictures: Pictures, designs: [Design]) {
  claim if are_right(old pictures) { are_right(pictures) }
  claim every design in designs {
    pictures.get(design.puzzle_id) == (old pictures).get(design.puzzle_id)
  }

  pictures.retain((id, _) => designs.any(design => design.puzzle_id == id))
}
