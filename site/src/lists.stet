// The gallery and Your boards are both lists with the newest first, which any tab may change.

// `mine` and `theirs` were both made from `base`. This is theirs, with what was added to mine or
// taken out of it.
pub fn merge<T: Equal + Copy>(base: [T], mine: [T], theirs: [T]) -> List<T> {
  claim every item: T {
    result.has(item)
      == if mine.has(item) == base.has(item) { theirs.has(item) } else { mine.has(item) }
  }

  if mine == base { return theirs }
  if theirs == base { return mine }
  var merged = theirs.filter(item => mine.has(item) or not base.has(item))
  for at, item in mine {
    invariant every other: T {
      merged.has(other)
        == ((theirs.has(other) and (mine.has(other) or not base.has(other)))
          or (mine[..at].has(other) and not base.has(other)))
    }

    if base.has(item) or merged.has(item) { continue }
    merged.insert(place_between(merged, mine[..at], mine[at + 1..]), item)
  }

  merged
}

// The place that's behind all of `newer`, and as far back as it can be while ahead of `older`. So
// what's in neither counts as newer.
fn place_between<T: Equal>(list: [T], newer: [T], older: [T]) -> Size {
  claim result <= list.size

  start = list.find_last_where(item => newer.has(item)).map(at => at + 1) else 0
  list[start..].find_where(item => older.has(item)).map(at => start + at) else list.size
}
