test "a distance is rounded up" {
  expect distance(point(1, 1), point(4, 5)) == 5
  expect distance(point(0, 0), point(1, 1)) == 2
  expect distance(point(7, 7), point(7, 7)) == 0
}

test "going right across the screen, what's below is on the right" {
  expect side(point(0, 0), point(10, 0), point(5, 3)) == 1
  expect side(point(0, 0), point(10, 0), point(5, -3)) == -1
  expect side(point(0, 0), point(10, 0), point(25, 0)) == 0
}

test "a line may touch a circle, but not enter it" {
  (from, to) = (point(0, 0), point(100, 0))
  expect misses(from, to, point(50, 10), 10)
  expect not misses(from, to, point(50, 9), 10)
  expect misses(from, to, point(110, 0), 10)
  expect not misses(from, to, point(109, 0), 10)
  expect not misses(from, from, point(-9, 0), 10)
}

test "the farthest points don't overflow" {
  far = max_coordinate
  expect misses(point(-far, -far), point(far, far), point(far, -far), 1000)
}

test "a triangle surrounds its inside, whichever way it's drawn" {
  (a, b, c) = (point(0, 0), point(10, 0), point(0, 10))
  expect surrounds(a, b, c, point(2, 2)) and surrounds(c, b, a, point(2, 2))
  expect not surrounds(a, b, c, point(5, 5))
  expect not surrounds(a, b, c, point(8, 8))
}
