import ./catalog
import ./geometry { point }
import ./wraps { spelled }

const slalom = catalog.patterns[3]

fn design(wraps: Str, throws: Int) -> Design {
  Design {
    puzzle_id: slalom.id,
    throws: List.filled(throws, Throw { bearing: 0, power: 1 }),
    weave: Weave { wraps: spelled(wraps), end: point(0, 5000) },
  }
}

test "stars come from the best match, against a par of four" {
  var gallery = Gallery {}, stars = List<Int>()
  gallery.keep(slalom, design("A+ B+ C+", 1))
  for throws in [9, 8, 5, 4, 20, 20] {
    stars.push(gallery.stars(slalom))
    gallery.keep(slalom, design("A+ B- C+", throws))
  }

  expect stars == [0, 1, 2, 2, 3, 3] and gallery.designs.size == 6
}

test "a match records just its own throws, on just its own pattern" {
  var gallery = Gallery {}
  gallery.fewest_throws["snail"] = 9
  gallery.keep(slalom, design("A+ B- C+", 7))
  gallery.add(design("A+ B- C+", 2))
  expect gallery.fewest_throws.map((id, best) => "{id} {best}") == ["snail 9", "slalom 7"]
}

test "merging keeps both tabs' designs, and the better result" {
  (slow, quick) = (design("A+ B- C+", 9), design("A+ B- C+", 4))
  (own, other) = each((slow, quick), (quick, slow))
  var mine = Gallery {}, theirs = Gallery {}
  mine.keep(slalom, own)
  theirs.keep(slalom, other)
  merged = merge(Gallery {}, mine, theirs)
  expect merged.designs == [other, own] and merged.stars(slalom) == 3
}
