fn verdict(made: Str, wanted: Str) -> Text {
  match compare(spelled(made), spelled(wanted)) {
    :matched => "matched"
    :needs(wrap) => "needs {describe(wrap)}"
    :stray(wrap) => "stray {describe(wrap)}"
  }
}

test "a match takes the same pegs, in the same order and directions" {
  expect verdict("A+ B-", "A+ B-") == "matched"
  expect verdict("A+ B+", "A+ B-") == "stray B clockwise"
  expect verdict("B- A+", "A+ B-") == "stray B counterclockwise"
  expect verdict("A+ A+ B-", "A+ B-") == "stray A clockwise"
  expect verdict("A+ B- C+", "A+ B-") == "stray C clockwise"
  expect verdict("A+", "A+ B-") == "needs B counterclockwise"
  expect verdict("", "A+ B-") == "needs A clockwise"
}

expect spelled("C-") == [Wrap { peg: 2, direction: :counterclockwise }]
expect spell(spelled("A+ C- A+")) == "A+ C- A+"
