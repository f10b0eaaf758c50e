// Cuts a polygon into triangles.

import ../geometry/point { Point, turn }
import ../geometry/polygon { Polygon, turn_at }
import ../geometry/rational { Rational }

// The corners run counterclockwise.
pub data Triangle { a: Point, b: Point, c: Point }

pub fn Triangle.corners(self) -> List<Point> { [@a, @b, @c] }

pub fn Triangle.area(self) -> Rational { @b.sub(@a).cross(@c.sub(@a)).half() }

// A triangle, by the positions of its corners in the polygon.
type Face = (Int, Int, Int)

// Returns two triangles fewer than the polygon has corners, with the smallest angle as wide as it
// can be. That matters because a thin triangle takes many cuts to reshape.
pub fn triangulate(polygon: Polygon) -> List<Triangle> {
  corners = polygon.corners
  faces = flip_diagonals(corners, clip_ears(corners))
  faces.map(((a, b, c)) => Triangle { a: corners[a], b: corners[b], c: corners[c] })
}

// An ear is a corner that can be cut off along the line between its neighbors.
fn clip_ears(corners: [Point]) -> List<Face> {
  var ring = List.filled_by(corners.size, at => at), faces = List<Face>()

  // If any corner is in the way of a cut, then so is one at which the outline turns inward.
  dents = ring.filter(at => turn_at(corners, at) < 0)

  var at = 0
  while ring.size >= 3 {
    at = next_ear(corners, ring, dents, at)
    faces.push(face_at(ring, at))
    ring.remove(at)

    // Passing over the next corner avoids a fan of thin triangles.
    at += 1
  }

  faces
}

fn next_ear(corners: [Point], ring: [Int], dents: [Int], start: Int) -> Int {
  for step in 0..ring.size {
    at = (start + step) % ring.size
    (a, b, c) = face_at(ring, at)
    triangle = Triangle { a: corners[a], b: corners[b], c: corners[c] }
    if turn(triangle.a, triangle.b, triangle.c) <= 0 { continue }
    if dents.all(
      dent => dent == a or dent == b or dent == c or not triangle.touches(corners[dent])
    ) {
      return at
    }
  }

  panic("every simple polygon has an ear")
}

fn face_at(ring: [Int], at: Int) -> Face {
  (ring[(at - 1).floor_mod(ring.size)], ring[at], ring[(at + 1) % ring.size])
}

// True if the point is inside the triangle or on its outline.
fn Triangle.touches(self, point: Point) -> Bool {
  // Most points are ruled out by these comparisons, which are much cheaper than a turn.
  if point.x.is_below(@a.x) and point.x.is_below(@b.x) and point.x.is_below(@c.x) { return false }
  if @a.x.is_below(point.x) and @b.x.is_below(point.x) and @c.x.is_below(point.x) { return false }
  if point.y.is_below(@a.y) and point.y.is_below(@b.y) and point.y.is_below(@c.y) { return false }
  if @a.y.is_below(point.y) and @b.y.is_below(point.y) and @c.y.is_below(point.y) { return false }

  turn(@a, @b, point) >= 0 and turn(@b, @c, point) >= 0 and turn(@c, @a, point) >= 0
}

// Flips diagonals until no triangle's circle holds a neighbor's far corner, which gives the
// constrained Delaunay triangulation.
fn flip_diagonals(corners: [Point], faces: [Face]) -> List<Face> {
  // For each side of each triangle, the corner to its left.
  var apexes = Map<(Int, Int), Int>()
  for face in faces { add_face(edit apexes, face) }

  var suspects = apexes.keys()
  while suspects.pop() is some((a, b)) {
    left = apexes.get((a, b)) else continue
    right = apexes.get((b, a)) else continue
    triangle = Triangle { a: corners[a], b: corners[b], c: corners[left] }
    if not triangle.encircles(corners[right]) { continue }

    _ = apexes.swap_remove((a, b))
    _ = apexes.swap_remove((b, a))
    add_face(edit apexes, (a, right, left))
    add_face(edit apexes, (b, left, right))
    suspects.extend([(a, right), (right, b), (b, left), (left, a)])
  }

  apexes.filter_map(((a, b), c) => if a < b and a < c { some((a, b, c)) } else { none })
}

fn add_face(edit apexes: Map<(Int, Int), Int>, face: Face) {
  (a, b, c) = face
  apexes[(a, b)] = c
  apexes[(b, c)] = a
  apexes[(c, a)] = b
}

// True if the point is strictly inside the circle through the triangle's corners.
fn Triangle.encircles(self, point: Point) -> Bool {
  (a, b, c) = (@a.sub(point), @b.sub(point), @c.sub(point))
  a.dot(a).mul(b.cross(c)).add(b.dot(b).mul(c.cross(a))).add(c.dot(c).mul(a.cross(b))).sign() > 0
}
