import ../geometry/polygon { Polygon }
import ../test/support/model { plainly_tiles }
import ../test/support/random_shapes { random_polygon }
import ./triangles { triangulate }

test "a shape is gathered into the rectangle, and the rectangle is scattered over it" (seed: u32) {
  shape = random_polygon(seed)
  base = Point(2, seed % 3)
  up = upright_side(base, shape.area())
  rectangle = Polygon([Point(0, 0), base, base.add(up), up])

  stack = Stack(triangulate(shape), base)
  expect plainly_tiles(rectangle, stack.gather(10_000).map(part => part.corners))

  parts = stack.scatter([Fragment.at_rest(rectangle.corners)], 10_000)
  expect plainly_tiles(shape, parts.map(part => part.corners))
}
