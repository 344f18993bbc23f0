// Naming wraps, and comparing a thread's wraps with a picture's.
import ./pegs { Wrap }

// Pegs are lettered in the order that their board lists them. A board that's being made may have
// any number, so AA comes after Z.
pub fn letter(peg: Int) -> Text {
  last = Char(u8('A' + peg % 26))
  if peg < 26 { "{last}" } else { "{letter(peg / 26 - 1)}{last}" }
}

expect [0, 25, 26, 702].map(letter) == ["A", "Z", "AA", "AAA"]

pub fn describe(wrap: Wrap) -> Text { "{letter(wrap.peg)} {wrap.direction.name}" }

// Writes wraps as in "A+ C-", where a plus is clockwise.
pub fn spell(wraps: [Wrap]) -> Text {
  wraps
    .map(wrap => "{letter(wrap.peg)}{if wrap.direction == :clockwise { "+" } else { "-" }}")
    .join(" ")
}

// Reads what `spell` writes. This is for text in the source, so it panics at a mistake.
pub fn spelled(text: Str) -> List<Wrap> {
  text.words().list().map(word => match word.bytes {
    [peg, '+'] => Wrap { peg: peg - 'A', direction: :clockwise }
    [peg, '-'] => Wrap { peg: peg - 'A', direction: :counterclockwise }
    else => panic("a wrap is a letter and a sign")
  })
}

// How many wraps are right, counting from the knot up to the first that isn't.
pub fn count_right(made: [Wrap], wanted: [Wrap]) -> Int {
  claim 0 <= result <= min(made.size, wanted.size) and made[..result] == wanted[..result]
  claim result == min(made.size, wanted.size) or made[result] != wanted[result]

  shorter = min(made.size, wanted.size)
  for i in 0..shorter {
    if made[i] != wanted[i] { return i }
  }

  shorter
}

// A thread that doesn't match either needs another wrap, or has a stray one to be unwound.
pub type Verdict = matched | needs(Wrap) | stray(Wrap)

pub fn compare(made: [Wrap], wanted: [Wrap]) -> Verdict {
  claim (result == :matched) == (made == wanted)
  claim if result is :needs(next) {
    made.size < wanted.size and wanted[..made.size + 1] == made + [next]
  }

  // Nobody is told to unwind a thread that's right so far, or a wrap that they haven't made.
  claim if result is :stray(wrap) {
    made.has(wrap) and (made.size > wanted.size or wanted[..made.size] != made)
  }

  right = count_right(made, wanted)
  if right < made.size { return :stray(made[right]) }
  if right < wanted.size { return :needs(wanted[right]) }
  :matched
}
