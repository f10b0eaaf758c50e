import ../test/support/model { plainly_tiles }
import ../test/support/random_shapes { random_polygon }

fn is_triangulated(polygon: Polygon) -> Bool {
  triangles = triangulate(polygon).map(triangle => triangle.corners())
  triangles.size == polygon.corners.size - 2 and plainly_tiles(polygon, triangles)
}

test "awkward shapes are triangulated" {
  text = each(
    "0,0 1,0 0,1",
    "0,0 2,0 2,1 1,1 1,2 0,2",                          // an L, whose dent is on a diagonal
    "1,0 2,0 2,1 3,1 3,2 2,2 2,3 1,3 1,2 0,2 0,1 1,1",  // a cross
    "0,0 5,0 5,5 1,5 1,2 3,2 3,3 2,3 2,4 4,4 4,1 0,1",  // a spiral
    "0,0 6,0 6,3 5,1 4,3 3,1 2,3 1,1 0,3",              // a saw
  )
  expect is_triangulated(Polygon.parse(text))
}

test "any polygon is triangulated" (seed: u32) { expect is_triangulated(random_polygon(seed)) }

test "a long rhombus is cut along its short diagonal" {
  rhombus = Polygon.parse(each("-9,0 0,-1 9,0 0,1", "-1,0 0,-9 1,0 0,9"))
  for triangle in triangulate(rhombus) {
    expect triangle.corners().count(corner => corner.dot(corner) == Rational(1)) == 2
  }
}

test "no triangle's circle holds a corner of a neighbor" (seed: u32) {
  triangles = triangulate(random_polygon(seed))
  for triangle in triangles {
    for other in triangles {
      if other.corners().count(corner => triangle.corners().has(corner)) == 2 {
        expect not other.corners().any(corner => triangle.encircles(corner))
      }
    }
  }
}
