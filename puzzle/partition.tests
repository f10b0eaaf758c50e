import ../geometry/polygon { Polygon }
import ../helpers { random_polygon }
import ../test/model { plainly_tiles }

test "any polygon is cut into at most one convex part more than it has dents" (seed: u32) {
  polygon = random_polygon(seed)
  parts = convex_parts(polygon.corners)
  expect plainly_tiles(polygon, parts) and parts.size <= dents(polygon.corners).size + 1
}

test "one cut does away with two dents where it can" {
  hourglass = Polygon.parse("0,0 4,0 3,2 4,4 0,4 1,2")
  expect convex_parts(hourglass.corners).size == 2
}

test "of the cuts from a dent, the most even one is taken" {
  letter = Polygon.parse("0,0 9,0 9,1 1,1 1,2 0,2")
  expect smallest_area(convex_parts(letter.corners)) == Rational(2)
}
