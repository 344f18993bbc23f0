import ./geometry { point }
import ./weave { Weave }

// Each letter stands for a different throw.
fn throws(letters: Str) -> List<Throw> {
  letters.bytes.map(letter => Throw { bearing: Int(letter), power: 1 })
}

fn design(puzzle_id: Str, letters: Str) -> Design {
  Design { puzzle_id, throws: throws(letters), weave: Weave { wraps: [], end: point(0, 0) } }
}

// Whether Snail's design "abc" takes the place of this draft.
fn replaces(draft: Str, given_up: Str) -> Bool {
  stored = [design("snail", "xy"), design("snail_159-50", "pq")]
  var drafts = Drafts()
  drafts["snail_159-50"] = throws("z")
  update(edit drafts, "snail", [], throws(draft))
  is_reopened = reopen(edit drafts, design("snail", "abc"), stored, throws(given_up))
  expect find(drafts, "snail") == throws(if is_reopened { "abc" } else { draft })
  expect find(drafts, "snail_159-50") == throws("z")
  is_reopened
}

test "a design replaces a draft that it begins with, or that's a stored design of its puzzle" {
  expect replaces(each("", "a", "ab", "abc", "xy"), "")
}

test "a design replaces any other draft only if just that one was given up" {
  draft: Str = each("z", "ax", "bc", "abcd", "x", "xyz", "pq")
  expect replaces(draft, draft)
  expect not replaces(draft, "") and not replaces(draft, "{draft}a")
  expect not replaces("{draft}a", draft)
}

// Snail's draft once two tabs have each changed it from `base`.
fn merged(base: Str, mine: Str, theirs: Str) -> Text {
  versions = [base, mine, theirs].map(letters => {
    var drafts = Drafts()
    update(edit drafts, "snail", [], throws(letters))
    drafts
  })

  find(merge(versions[0], versions[1], versions[2]), "snail")
    .map(throw => u8(throw.bearing))
    .utf8_lossy()
}

test merged {
  "a", "ab", "a"   => "ab"
  "a", "", "a"     => ""
  "a", "a", ""     => ""
  "a", "ab", "ac"  => "ac"
  "a", "", "ac"    => "ac"
  "", "b", "c"     => "c"
  "ab", "abc", "a" => "a"
  "a", "ab", ""    => "ab"
}
