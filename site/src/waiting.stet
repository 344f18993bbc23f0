// A change that the browser can't store waits in its tab, on top of whatever other tabs save.

// `changed` is what this tab has made of `base`, which is what it last knew to be stored.
pub data Waiting<T> { base: T, changed: T }

// Makes one more change, on top of any that's waiting.
pub fn with_change<T: Copy>(waiting: Waiting<T>?, stored: T, change: fn(edit T)) -> Waiting<T> {
  var changed = copy (waiting?.changed else stored)
  change(edit changed)
  Waiting { base: stored, changed }
}

// What's still waiting, now that this is what's stored. `merge` is given the base, this tab's value
// and the stored one.
pub fn left_over<T: Copy + Equal>(
  waiting: Waiting<T>?,
  stored: T,
  merge: pure fn(T, T, T) -> T,
) -> Waiting<T>? {
  // A change stops waiting only once what's stored has all of it that may stand.
  claim if waiting is some(held) and result is none {
    held.changed == stored or merge(held.base, held.changed, stored) == stored
  }

  claim if result is some(left) { left.base == stored and left.changed != stored }

  held = try waiting
  if held.changed == stored { return none }
  if held.base == stored { return held }
  changed = merge(held.base, held.changed, stored)
  if changed == stored { none } else { Waiting { base: stored, changed } }
}
