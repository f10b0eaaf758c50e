import ../helpers { plainly_tiles, random_polygon }

fn is_triangulated(polygon: Polygon) -> Bool {
  triangles = triangulate(polygon).map(triangle => triangle.corners())
  triangles.size == polygon.corners.size - 2 and plainly_tiles(polygon, triangles)
}

test "awkward shapes are triangulated" {
  text = each(
    "0,0 1,0 0,1",
    "0,0 2,0 2,1 1,1 1,2 0,2",                          // an L, whose dent is on a diagonal
    "1,0 2,0 2,1 3,1 3,2 2,2 2,3 1,3 1,2 0,2 0,1 1,1",  // a cross
    "0,0 5,0 5,5 1,5 1,2 3,2 3,3 2,3 2,4 4,4 4,1 0,1",  // a spiral
    "0,0 6,0 6,3 5,1 4,3 3,1 2,3 1,1 0,3",              // a saw
  )
  expect is_triangulated(Polygon.parse(text))
}

test "any polygon is triangulated" (seed: u32) { expect is_triangulated(random_polygon(seed)) }
