// A made board's id spells out the whole board, as in "made~4b697465~0x0p9x-4~0x14~-10x4~80~gold".
// Links, designs and unfinished threads all go by that id, so they need nothing else to be saved,
// and can never come to mean another board.
import codec
import unicode
import ./catalog { free_tip }
import ./faults { find_faults, keeps_the_rules }
import ./geometry { Coordinate, point }
import ./plan { Plan, Spot }
import ./puzzle { Dye, Puzzle }

pub type MadeId = Text where read_id(it) is not none

// This is the only way for a made board to be played.
pub fn find(id: Str) -> Puzzle? {
  plan = try read_id(id)
  Puzzle { id, name: plan.name, tip: free_tip, dye: plan.dye, board: plan.board() }
}

pub fn puzzle_of(id: MadeId) -> Puzzle { find(id) else panic("a MadeId is a board's") }

// The color comes last, so that a link that's cut short isn't some other board's.
pub fn write_id(plan: Plan) -> Text {
  name = codec.hex(unicode.trim(plan.name))
  pegs = plan.pegs.map(write_spot).join("p")
  (knot, puck) = (write_spot(plan.knot), write_spot(plan.puck))
  "made~{name}~{pegs}~{knot}~{puck}~{plan.length}~{plan.dye.name}"
}

pub fn read_id(id: Str) -> Plan? {
  claim if result is some(plan) { keeps_the_rules(plan) and write_id(plan) == id }

  plan = try parse_id(id)

  // A second spelling, such as "080" for 80, would give a board a second unfinished thread.
  if write_id(plan) != id or not find_faults(plan).is_empty() { return none }
  plan
}

fn parse_id(id: Str) -> Plan? {
  ["made", name, pegs, knot, puck, length, dye] = id.split('~').list() else return none
  Plan {
    name: try (try codec.from_hex(name)).utf8(),
    pegs: try parse_pegs(pegs),
    knot: try parse_spot(knot),
    puck: try parse_spot(puck),
    length: try length.to_int(),
    dye: try Dye.from_name(dye),
  }
}

fn parse_pegs(text: Str) -> List<Spot>? {
  written = text.split('p').list()

  // Every pair of pegs gets compared, so a link with thousands would hang the page.
  if written.size > faults.max_pegs { return none }
  var pegs = List<Spot>()
  for spot in written { pegs.push(try parse_spot(spot)) }
  pegs
}

fn write_spot(spot: Spot) -> Text { "{spot.x}x{spot.y}" }

fn parse_spot(text: Str) -> Spot? {
  (right, some(down)) = text.cut('x') else return none
  point(try Coordinate.of(try right.to_int()), try Coordinate.of(try down.to_int()))
}
