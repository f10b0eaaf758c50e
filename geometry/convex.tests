import ../test/support/model { is_plainly_convex }
import ../test/support/shapes { points }

test "every outline on a few points is judged as the plain model judges it" {
  spots = points("0,0 2,0 4,0 5,3 2,5 -1,3 2,2")
  var outlines: List<List<Point>> = [[]]
  for _ in 0..5 {
    outlines = outlines.flat_map(outline => spots.map(spot => outline + [spot]))
    for outline in outlines { expect is_convex(outline) == is_plainly_convex(outline) }
  }
}

test "a piece of 10,000 corners is checked" {
  expect is_convex(List.filled_by(10_000, at => Point(at, at * at)))
}
