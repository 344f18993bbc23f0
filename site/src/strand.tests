import ./geometry { point }

// A strand that goes over the top of the one peg, which is at the origin.
fn over_the_peg() -> Strand {
  var strand = Strand.straight([point(0, 0)], point(-5000, 2000), point(0, -4000))
    else panic("the way is clear")
  expect strand.extend(point(5000, 2000))
  strand
}

test "a strand can't be laid or drawn through a peg" {
  expect Strand.straight([point(0, 0)], point(-5000, 579), point(5000, 579)) is none
  var strand = over_the_peg()
  expect not strand.extend(point(-5000, -2000))
  expect strand == over_the_peg()
}

test "a strand can't jump a peg, even if it would land clear of it" {
  var strand = over_the_peg()
  expect not strand.remove_bend(1)
  expect not strand.add_bend(1, point(4000, 4000))
  expect strand == over_the_peg()
}

test "a strand can be moved across empty cloth" {
  var strand = over_the_peg()
  expect strand.add_bend(1, point(0, -1000))
  expect strand.remove_bend(2)
  expect strand.points == [point(-5000, 2000), point(0, -1000), point(5000, 2000)]
}
