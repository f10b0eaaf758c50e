// Cuts a polygon into triangles.

import ../geometry/point { Point, turn }
import ../geometry/polygon { Polygon, turn_at }
import ../geometry/rational { Rational }

// The corners run counterclockwise.
pub data Triangle { a: Point, b: Point, c: Point }

pub fn Triangle.corners(self) -> List<Point> { [@a, @b, @c] }

pub fn Triangle.area(self) -> Rational { @b.sub(@a).cross(@c.sub(@a)).half() }

// A triangle, by the positions of its corners in the polygon.
type Face = (Int, Int, Int)

// Returns two triangles fewer than the polygon has corners.
pub fn triangulate(polygon: Polygon) -> List<Triangle> {
  corners = polygon.corners
  clip_ears(corners).map(((a, b, c)) => Triangle { a: corners[a], b: corners[b], c: corners[c] })
}

// An ear is a corner that can be cut off along the line between its neighbors.
fn clip_ears(corners: [Point]) -> List<Face> {
  var ring = List.filled_by(corners.size, at => at), faces = List<Face>()

  // If any corner is in the way of a cut, then so is one at which the outline turns inward.
  dents = ring.filter(at => turn_at(corners, at) < 0)

  var at = 0
  while ring.size >= 3 {
    at = next_ear(corners, ring, dents, at)
    faces.push(face_at(ring, at))
    ring.remove(at)

    // Passing over the next corner avoids a fan of thin triangles.
    at += 1
  }

  faces
}

fn next_ear(corners: [Point], ring: [Int], dents: [Int], start: Int) -> Int {
  for step in 0..ring.size {
    at = (start + step) % ring.size
    (a, b, c) = face_at(ring, at)
    triangle = Triangle { a: corners[a], b: corners[b], c: corners[c] }
    if turn(triangle.a, triangle.b, triangle.c) <= 0 { continue }
    if dents.all(
      dent => dent == a or dent == b or dent == c or not triangle.touches(corners[dent])
    ) {
      return at
    }
  }

  panic("every simple polygon has an ear")
}

fn face_at(ring: [Int], at: Int) -> Face {
  (ring[(at - 1).floor_mod(ring.size)], ring[at], ring[(at + 1) % ring.size])
}

// True if the point is inside the triangle or on its outline.
fn Triangle.touches(self, point: Point) -> Bool {
  // Most points are ruled out by these comparisons, which are much cheaper than a turn.
  if point.x.is_below(@a.x) and point.x.is_below(@b.x) and point.x.is_below(@c.x) { return false }
  if @a.x.is_below(point.x) and @b.x.is_below(point.x) and @c.x.is_below(point.x) { return false }
  if point.y.is_below(@a.y) and point.y.is_below(@b.y) and point.y.is_below(@c.y) { return false }
  if @a.y.is_below(point.y) and @b.y.is_below(point.y) and @c.y.is_below(point.y) { return false }

  turn(@a, @b, point) >= 0 and turn(@b, @c, point) >= 0 and turn(@c, @a, point) >= 0
}
