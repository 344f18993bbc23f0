// A made board's id spells out the whole board, as in "made~4b697465~0x0p9x-4~0x14~-10x4~80~gold".
// Links, designs and unfinished threads all go by that id, so they need nothing else to be saved,
// and can never come to mean another board.
import codec
import unicode
import ./catalog { free_tip }
import ./faults { find_faults, keeps_the_rules }
import ./geometry { Coordinate, point }
import ./plan { Plan, Spot }
import ./puzzle { Dye, Puzzle }

pub type MadeId = Text where read_id(it) is not none

// This is the only way for a made board to be played.
pub fn find(id: Str) -> Puzzle? {
  claim (result is none) == (read_id(id) is none)
  claim if result is some(puzzle) and read_id(id) is some(plan) {
    puzzle.id == id
      and puzzle.name == plan.name
      and puzzle.dye == plan.dye
      and plan.describes(puzzle.board)
      and puzzle.picture is none
  }

  plan = try read_id(id)
  Puzzle { id, name: plan.name, tip: free_tip, dye: plan.dye, board: plan.board() }
}

pub fn puzzle_of(id: MadeId) -> Puzzle { find(id) else panic("a MadeId is a board's") }

// The color comes last, so that a link that's cut short isn't some other board's.
pub fn write_id(plan: Plan) -> Text {
  // A challenge's throws begin at the first underscore.
  claim not result.has('_')

  name = codec.hex(unicode.trim(plan.name))
  pegs = write_pegs(plan.pegs)
  (knot, puck) = (write_spot(plan.knot), write_spot(plan.puck))
  "made~{name}~{pegs}~{knot}~{puck}~{plan.length}~{plan.dye.name}"
}

pub fn read_id(id: Str) -> Plan? {
  claim if result is some(plan) { keeps_the_rules(plan) and write_id(plan) == id }

  plan = try parse_id(id)

  // A second spelling, such as "080" for 80, would give a board a second unfinished thread.
  if write_id(plan) != id or not find_faults(plan).is_empty() { return none }
  plan
}

fn parse_id(id: Str) -> Plan? {
  ["made", name, pegs, knot, puck, length, dye] = id.split('~').list() else return none
  Plan {
    name: try (try codec.from_hex(name)).utf8(),
    pegs: try parse_pegs(pegs),
    knot: try parse_spot(knot),
    puck: try parse_spot(puck),
    length: try length.to_int(),
    dye: try Dye.from_name(dye),
  }
}

fn write_pegs(pegs: [Spot]) -> Text { pegs.map(write_spot).join("p") }

fn parse_pegs(text: Str) -> List<Spot>? {
  written = text.split('p').list()

  // Every pair of pegs gets compared, so a link with thousands would hang the page.
  if written.size > faults.max_pegs { return none }
  var pegs = List<Spot>()
  for spot in written { pegs.push(try parse_spot(spot)) }
  pegs
}

fn write_spot(spot: Spot) -> Text { "{spot.x}x{spot.y}" }

fn parse_spot(text: Str) -> Spot? {
  (right, some(down)) = text.cut('x') else return none
  point(try Coordinate.of(try right.to_int()), try Coordinate.of(try down.to_int()))
}

// Every board that keeps the rules is found again by its id, so no two boards share one.
pub proof fn an_id_reads_back(plan: Plan) {
  require keeps_the_rules(plan), unicode.trim(plan.name) == plan.name
  claim read_id(write_id(plan)) == plan

  pegs_read_back(plan.pegs)
  a_spot_reads_back(plan.knot)
  a_spot_reads_back(plan.puck)
  name = unicode.trim(plan.name)
  codec.hex_digits_match_bytes(name)
  fields_read_back(
    write_id(plan),
    codec.hex(name),
    write_pegs(plan.pegs),
    write_spot(plan.knot),
    write_spot(plan.puck),
    signed_decimal(plan.length),
    plan.dye.name,
  )
  prove parse_id(write_id(plan)) == plan
}

proof fn fields_read_back(id: [u8], a: [u8], b: [u8], c: [u8], d: [u8], e: [u8], f: [u8]) {
  require not a.has('~'), not b.has('~'), not c.has('~')
  require not d.has('~'), not e.has('~'), not f.has('~')
  require id == "made~" + a + "~" + b + "~" + c + "~" + d + "~" + e + "~" + f
  claim id.parts('~') == ["made".bytes, a, b, c, d, e, f]

  parts_join("made", '~', a)
  parts_join("made~" + a, '~', b)
  parts_join("made~" + a + "~" + b, '~', c)
  parts_join("made~" + a + "~" + b + "~" + c, '~', d)
  parts_join("made~" + a + "~" + b + "~" + c + "~" + d, '~', e)
  parts_join("made~" + a + "~" + b + "~" + c + "~" + d + "~" + e, '~', f)
}

proof fn a_spot_reads_back(spot: Spot) {
  claim parse_spot(write_spot(spot)) == spot
  claim not write_spot(spot).has('p') and not write_spot(spot).has('~')
}

proof fn pegs_read_back(pegs: [Spot]) {
  require 1 <= pegs.size <= 12
  claim not write_pegs(pegs).has('~') and parse_pegs(write_pegs(pegs)) == pegs

  prove every peg in pegs {
    parse_spot(write_spot(peg)) == peg
      and not write_spot(peg).has('p')
      and not write_spot(peg).has('~')
  } by {
    a_spot_reads_back(peg)
  }

  parts = write_pegs(pegs).parts('p')
  prove parts.size == pegs.size and every i in 0..pegs.size { parts[i] == write_spot(pegs[i]) }
}
