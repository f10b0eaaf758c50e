import ../test/support/shapes { points }

fn at_rest(text: Str) -> List<Fragment> {
  text.split(';').map(piece => Fragment.at_rest(points(piece)))
}

test "four quarters of a square are joined into it, without the corners between them" {
  quarters = at_rest("0,0 1,0 1,1 0,1; 1,1 2,1 2,2 1,2; 1,0 2,0 2,1 1,1; 0,1 1,1 1,2 0,2")
  [whole] = joined(quarters) else panic("they make one piece")
  expect Set.of(whole.corners) == Set.of(points("0,0 2,0 2,2 0,2"))
}

test "pieces stay apart if together they'd have a dent, or if they only touch" {
  pieces = at_rest(each("0,0 2,0 1,1 0,1; 0,1 1,1 2,2 0,2", "0,0 1,0 0,1; 1,0 2,0 2,1"))
  expect joined(pieces) == pieces
}

test "pieces stay apart if they move differently" {
  var halves = at_rest("0,0 1,0 1,1; 0,0 1,1 0,1")
  halves[0].motion = each(:shift(Point(1, 0)), :half_turn(Point(0, 0)))
  expect joined(halves) == halves
}
