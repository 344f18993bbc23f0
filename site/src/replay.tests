// A link or an unfinished thread is only a list of throws, so people who have one rely on those
// throws always making the same thread. The answers here record what the first version made.
//
// If one of these fails, the change has altered their threads. Don't record a new answer: take the
// change back, or give the new behavior to boards with new ids.
import crc
import test_tabs { css, open_blank_tab, open_tab }
import ./board { Board }
import ./catalog
import ./challenge { find_by_replaying }
import ./flight { Throw }
import ./game { Game }
import ./geometry { point }
import ./helpers { puck, tally, throw, wanted, yours }
import ./samples { kite_id }
import ./wraps { spell }

const long_link = "free-ring_232-50_199-79_245-61_55-87_15-89_196-26_77-74_348-48_59-30_340-82"
  + "_108-37_359-99_192-65_120-57_170-98_178-69_193-37_183-57_323-75_185-86"

fn picture_of(link: Str) -> Text? {
  picture = try find_by_replaying(link)?.picture
  "{spell(picture.wraps)} to {picture.end.x} {picture.end.y}"
}

test picture_of {
  "snail_84-41_148-60_101-89_347-100_104-43_353-45" => "C- B- to -2128 -5439"
  "twice-round_296-21_231-25_92-99_100-35_125-79_176-85" => "A- A- to -1324 -482"
  "clover_58-90_191-24_281-98_154-32_151-89_262-63" => "C+ C+ D+ to -800 582"
  "windmill_330-97_60-22_64-58_144-88_172-98_151-87" => "A+ G- D- D- to -2251 2702"
  long_link                                         => "H+ A- B- A- C- to -5828 6230"
}

// Plays 18 games of 20 throws, which between them use every bearing and every power. This is a
// checksum of the board, and of the bends and the wraps after each throw.
fn fingerprint(id: Str) -> u32? {
  board = try find_by_replaying(id)?.board
  var sum = crc.crc32(0, "{board.thread_length}")
  for peg in board.pegs { sum = crc.crc32(sum, " {peg.x},{peg.y}") }
  for first in 0..360 by 20 {
    var game = Game(board)
    for n in first..first + 20 {
      game.throw(Throw { bearing: n * 137 % 360, power: n * 37 % 100 + 1 })
      while game.is_moving() { _ = game.tick() }
      for spot in game.thread.strand.points { sum = crc.crc32(sum, " {spot.x},{spot.y}") }
      sum = crc.crc32(sum, spell(game.thread.wraps()))
    }
  }

  sum
}

const fingerprints: List<(Text, u32)> = [
  ("first-catch", 0xfe30b320),
  ("snail", 0x8deda0cb),
  ("twice-round", 0x391ecdb0),
  ("slalom", 0x1783367e),
  ("figure-eight", 0xba040f18),
  ("trefoil", 0xf30a0e39),
  ("bow-tie", 0xe4fa0ef0),
  ("heart", 0xb0c4e8a6),
  ("clover", 0x7401b4ea),
  ("star", 0x907d5ab0),
  ("windmill", 0x09a0cd42),
  ("compass-rose", 0x913a8f21),
  ("free-wheel", 0x0b964e3c),
  ("free-ring", 0x5d6b8fab),
  ("free-grid", 0xb112b4e9),
  (kite_id, 0xb14fef4d),
]

test "throws make the threads that they always have, on every board" {
  set_time_limit(120s)
  (id, recorded) = each(fingerprints)
  expect fingerprint(id) == recorded
}

test "every board has a fingerprint" {
  puzzle = each(catalog.patterns + catalog.free_boards)
  expect fingerprints.any(((id, _)) => id == puzzle.id)
}

// A puck that starts this close may come exactly onto the knot in mid-flight.
test "throws from just beside the knot make the threads that they always have" {
  set_time_limit(120s)
  var sum = u32(0)
  for gap in 1..=130 {
    board = Board { pegs: [], knot: point(0, 0), puck: point(gap, 0), thread_length: 9000 }
    for bearing in [0, 90, 225, 270] {
      for power in 1..=100 by 3 {
        end = Game(board, throws: [Throw { bearing, power }]).thread.puck()
        sum = crc.crc32(sum, " {end.x},{end.y}")
      }
    }
  }

  expect sum == 0x678cbb3f
}

// The tests above run as native code, and these run the page's JavaScript.
test "an old link sets the same puzzle on the page" with test_tabs {
  tab = open_tab("/play/{long_link}")
  expect wanted(tab) == [
    "H clockwise", "A counterclockwise", "B counterclockwise", "A counterclockwise",
    "C counterclockwise",
  ]
  expect (tab.attribute(css(".arrowhead"), "transform") else "").starts_with(
    "translate(-5828 6230)"
  )
}

test "an old unfinished thread comes back as it was left, and plays on the same way"
    with test_tabs {
  tab = open_blank_tab()
  tab.store(
    :local,
    "drafts",
    `{"windmill": [{"bearing": 330, "power": 97}, {"bearing": 60, "power": 22}, `
      + `{"bearing": 64, "power": 58}, {"bearing": 144, "power": 88}, {"bearing": 172, "power": 98}]}`,
  )
  tab.visit("/play/windmill")
  expect tally(tab)[0] == "5 par 12"
  throw(tab, 151, 87)
  expect puck(tab) == "translate(-2251 2702)"
  expect yours(tab)
    == ["A clockwise", "G counterclockwise", "D counterclockwise", "D counterclockwise"]
}
