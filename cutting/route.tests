import ../geometry/point { turn }
import ../geometry/polygon { Polygon }
import ../test/support/model { plainly_tiles }
import ./steps { Fragment, follow }

type Small = Int where -3 <= it <= 3
data Cell { x: Small, y: Small }

fn Cell.point(self) -> Point { Point(@x, @y) }

fn counterclockwise(a: Point, b: Point, c: Point) -> Triangle {
  Triangle.of(a, b, c) else panic("it turns left")
}

fn carries(steps: [Step], before: Polygon, after: Polygon) -> Bool {
  parts = follow(Fragment.at_rest(before.corners), steps, 100_000)
  plainly_tiles(after, parts.map(part => part.corners))
}

test "a triangle becomes a rectangle on any base, and changes back" (
  a: Cell,
  b: Cell,
  c: Cell,
  way: Cell,
) {
  base = way.point().half()
  if turn(a.point(), b.point(), c.point()) == 0 or base == Point(0, 0) { return }

  shape = Polygon([a.point(), b.point(), c.point()])
  (place, up) = (Point(5, -7), upright_side(base, shape.area()))
  expect up.dot(base).is_zero()
  rectangle = Polygon([place, place.add(base), place.add(base).add(up), place.add(up)])

  route = Route(counterclockwise(shape.corners[0], shape.corners[1], shape.corners[2]), base)
  expect carries(route.forward(place), shape, rectangle)
  expect carries(route.backward(place), rectangle, shape)
}

test "a right triangle needs only its fold to stand on one of its legs" {
  triangle = counterclockwise(Point(0, 0), Point(4, 0), Point(0, 2))
  route = Route(triangle, each(Point(4, 0), Point(-2, 0), Point(0, 2)))
  expect follow(Fragment.at_rest(triangle.corners()), route.forward(Point(0, 0)), 9).size == 2
}

test "the cuts for a tall rectangle grow only in proportion to its height" {
  triangle = counterclockwise(Point(0, 0), Point(700, 300), Point(200, 900))
  route = Route(triangle, Point(5, 0))
  expect follow(Fragment.at_rest(triangle.corners()), route.forward(Point(0, 0)), 1_000) succeeds
}
