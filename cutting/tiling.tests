import ../test/support/model { plainly_tiles }
import ../test/support/shapes { points }

fn tiles_square(text: Str) -> Bool {
  square = Polygon.parse("0,0 2,0 2,2 0,2")
  pieces = text.split(';').map(piece => points(piece))
  expect tiles(square, pieces) == plainly_tiles(square, pieces)
  tiles(square, pieces)
}

test "tilings are accepted, even where a corner meets the middle of a side" {
  expect tiles_square("0,0 2,0 2,2 0,2")
  expect tiles_square("0,0 2,0 2,2; 0,0 1,1 0,2; 1,1 2,2 0,2")
}

test "wrong answers are rejected" {
  text = each(
    "0,0 2,0 2,2",                                // a gap
    "0,0 2,0 2,2; 0,0 2,0 0,2",                   // the right area, with an overlap and a gap
    "0,0 2,0 2,2; 2,0 4,2 2,2",                   // the right area, with an overhang
    "1,0 3,0 3,2 1,2",                            // the wrong place
    "0,0 2,0 2,2 0,2; 0,0 2,0 2,2 0,2",           // two layers
    "0,0 2,0 2,2 0,2; 0,0 1,0 0,1; 0,0 0,1 1,0",  // a clockwise piece that cancels an overlap
    "0,0 2,0 2,2 0,2; 0,0 1,1 2,2",               // a piece with no area
    "0,0 2,0 2,2 0,2;",                           // a piece with no corners
    "0,0 2,0 2,1 1,1 1,2 0,2; 1,1 2,1 2,2 1,2",   // a piece that isn't convex
  )
  expect not tiles_square(text)
}

expect not is_convex(points("0,0 5,3 -1,3 4,0 2,5"))

test "every choice of triangles in a square is judged as the plain model judges it" {
  square = Polygon.parse("0,0 2,0 2,2 0,2")
  triangles = [
    "0,0 2,0 2,2", "0,0 2,2 0,2", "0,0 2,0 0,2", "2,0 2,2 0,2",
    "0,0 2,0 1,1", "2,0 2,2 1,1", "2,2 0,2 1,1", "0,2 0,0 1,1",
  ].map(text => points(text))
  var tilings = 0
  for choice in 0..1 << triangles.size {
    var pieces = List<List<Point>>()
    for at, triangle in triangles {
      if ((choice >> at) & 1) == 1 { pieces.push(triangle) }
    }

    expect tiles(square, pieces) == plainly_tiles(square, pieces)
    if tiles(square, pieces) { tilings += 1 }
  }

  expect tilings == 7
}
