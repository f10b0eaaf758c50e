data Move { is_turn: Bool, x: i8, y: i8 }

fn Move.motion(self) -> Motion {
  if @is_turn { :half_turn(Point(@x, @y)) } else { :shift(Point(@x, @y)) }
}

expect Motion.shift(Point(2, -1)).apply(Point(5, 5)) == Point(7, 4)
expect Motion.half_turn(Point(2, -1)).apply(Point(5, 5)) == Point(-1, -7)

test "two motions combine into one" (first: Move, second: Move, x: i8, y: i8) {
  combined = first.motion().then(second.motion())
  expect combined.apply(Point(x, y)) == second.motion().apply(first.motion().apply(Point(x, y)))
}

test "the inverse brings a point back" (move: Move, x: i8, y: i8) {
  expect move.motion().inverse().apply(move.motion().apply(Point(x, y))) == Point(x, y)
}

expect "{Motion.shift(Point(2, -1))}" == "shift by (2, -1)"
expect "{Motion.half_turn(Point(1, 0).half())}" == "half turn about (1/2, 0)"
