import ../geometry/polygon { Polygon }
import ../geometry/segment { sides }
import ../test/support/model { plainly_tiles }
import ../test/support/random_shapes { random_polygon }

test "any polygon is cut into at most one convex part more than it has dents" (seed: u32) {
  polygon = random_polygon(seed)
  parts = convex_parts(polygon.corners)
  expect plainly_tiles(polygon, parts) and parts.size <= dents(polygon.corners).size + 1
}

test "any polygon is cut into convex parts along any direction" (seed: u32, x: u8, y: u8) {
  // The numbers are small, so that a cut often runs along a side or into a corner.
  direction = Point(Int(x) % 5 - 2, Int(y) % 3)
  if direction == Point(0, 0) { return }
  polygon = random_polygon(seed)
  parts = convex_parts_along(polygon.corners, direction)
  expect plainly_tiles(polygon, parts)
  for cut in parts.flat_map(part => sides(part)) {
    expect cut.direction().cross(direction).is_zero() or sides(polygon.corners).any(side => {
      turn(side.start, side.end, cut.start) == 0 and turn(side.start, side.end, cut.end) == 0
    })
  }
}

test "a dent that points across the direction is cut both ways" {
  dart = Polygon.parse("0,0 2,1 4,0 2,4")
  expect convex_parts_along(dart.corners, Point(1, 0)).size == 3
  expect convex_parts_along(dart.corners, Point(0, 1)).size == 2
}

test "one cut does away with two dents where it can" {
  hourglass = Polygon.parse("0,0 4,0 3,2 4,4 0,4 1,2")
  expect convex_parts(hourglass.corners).size == 2
}

test "of the cuts from a dent, the most even one is taken" {
  letter = Polygon.parse("0,0 9,0 9,1 1,1 1,2 0,2")
  expect smallest_area(convex_parts(letter.corners)) == Rational(2)
}
