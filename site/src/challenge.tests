test "a challenge asks for the design that it was made from" (first: Throw, second: Throw) {
  ring = catalog.free_boards[1]
  weave = Weave.of(Game(ring.board, throws: [first, second]).thread)
  design = Design { puzzle_id: each("free-ring", "free-ring_5-5"), throws: [first, second], weave }
  found = find_by_replaying(id_for(design) else "")
  expect if weave.wraps.is_empty() { found is none } else { found?.picture == weave }
}

test "a damaged link finds nothing" {
  expect find_by_replaying("snail_159-20") is not none
  id = each(
    "",
    "_",
    "snail_",
    "snail_159",
    "snail_159-20_",
    "snail_360-20",
    "snail_159-101",
    "snail_159--20",
    "slug_159-20",
  )
  expect find_by_replaying(id) is none
}

test "the longest link opens, and a longer one is neither made nor opened" {
  snail = catalog.patterns[1]
  throws = [Throw { bearing: 159, power: 20 }] + List.filled(199, Throw { bearing: 135, power: 1 })
  var design = Design { puzzle_id: snail.id, throws, weave: Weave.of(Game(snail.board).thread) }
  id = id_for(design) else ""
  expect find_by_replaying(id)?.solution == throws
  design.throws.push(throws[1])
  expect id_for(design) is none and find_by_replaying("{id}_135-1") is none
}
