import ./geometry { point }
import ./wraps { spelled }

test "a thread is cut where it leaves a peg, and no stretch is lost" {
  points = [point(-5000, 0), point(0, -600), point(230, -554), point(5000, 900)]
  expect pieces(points) == ["-5000,0 0,-600 230,-554", "230,-554 5000,900"]
  expect pieces([point(0, 0), point(0, 0)]) == ["0,0 0,0"]
}

test "each extra lap of a peg gets a wider ring" {
  expect coils(spelled("A+ B- B- B- A+ A+")) == [(1, 770), (1, 940), (0, 770)]
  expect coils([]).is_empty()
}
