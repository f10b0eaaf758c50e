// Cuts a polygon into triangles.

import ../geometry/plane { leftness, reordered }
import ../geometry/point { Point, turn }
import ../geometry/polygon { Polygon, turn_at }
import ../geometry/rational { Rational }
import ../geometry/vectors

// The corners run counterclockwise.
pub type Triangle { pub readonly a: Point, pub readonly b: Point, pub readonly c: Point }
  claim leftness(@a.spot(), @b.spot(), @c.spot()) > 0

// Returns none unless the corners run counterclockwise.
pub fn Triangle.of(a: Point, b: Point, c: Point) -> Triangle? {
  claim (result is not none) == (leftness(a.spot(), b.spot(), c.spot()) > 0)

  if turn(a, b, c) > 0 { Triangle { a, b, c } } else { none }
}

pub fn Triangle.corners(self) -> List<Point> { [@a, @b, @c] }

pub fn Triangle.area(self) -> Rational {
  claim result.top() > 0

  (one, other) = (@b.sub(@a), @c.sub(@a))
  doubled = one.cross(other)
  proof vectors.sides_turn_alike(one, other, @a, @b, @c)
  proof vectors.cross_has_its_sign(doubled, one, other)
  doubled.half()
}

// A triangle, by the positions of its corners in the polygon.
type Face = (Int, Int, Int)

spec fn is_face(corners: [Point], a: Int, b: Int, c: Int) -> Bool {
  0 <= a < corners.size
    and 0 <= b < corners.size
    and 0 <= c < corners.size
    and leftness(corners[a].spot(), corners[b].spot(), corners[c].spot()) > 0
}

// Returns two triangles fewer than the polygon has corners, with the smallest angle as wide as it
// can be. That matters because a thin triangle takes many cuts to reshape.
pub fn triangulate(polygon: Polygon) -> List<Triangle> {
  claim result.size > 0

  corners = polygon.corners
  faces = flip_diagonals(corners, clip_ears(corners))
  faces.map(((a, b, c)) => Triangle { a: corners[a], b: corners[b], c: corners[c] })
}

// An ear is a corner that can be cut off along the line between its neighbors.
fn clip_ears(corners: [Point]) -> List<Face> {
  require corners.size >= 3
  claim result.size == corners.size - 2
  claim every face in result { is_face(corners, face.0, face.1, face.2) }

  // However the outline winds, twice the corners take only four times the tests.
  claim Triangle.touches.calls.size <= 3 * corners.size * corners.size

  var ring = List.filled_by(corners.size, at => at), faces = List<Face>()

  // If any corner is in the way of a cut, then so is one at which the outline turns inward.
  dents = ring.filter(at => turn_at(corners, at) < 0)

  // The ear at each place in the ring. Only a corner that gets a new neighbor is looked at again,
  // since a winding band has few ears, and a search for one passes most of the ring.
  var ears = List<Face?>()
  for at in 0..ring.size {
    invariant ears.size == at and are_faces(corners, ears)
    invariant Triangle.touches.calls.size <= at * corners.size

    ears.push(ear_at(corners, ring, dents, at))
  }

  var at = 0
  while ring.size >= 3 {
    invariant ears.size == ring.size and are_faces(corners, ears)
    invariant Triangle.touches.calls.size <= (corners.size + 2 * faces.size) * corners.size

    at = next_ear(ears, at)
    faces.push(ears[at] else never)
    ring.remove(at)
    ears.remove(at)

    (before, after) = ((at - 1).floor_mod(ring.size), at % ring.size)
    ears[before] = ear_at(corners, ring, dents, before)
    ears[after] = ear_at(corners, ring, dents, after)

    // Passing over the next corner avoids a fan of thin triangles.
    at += 1
  }

  faces
}

spec fn are_faces(corners: [Point], ears: [Face?]) -> Bool {
  every ear in ears {
    if ear is some(face) { is_face(corners, face.0, face.1, face.2) }
  }
}

// Returns none if the corner at this place in the ring isn't an ear.
fn ear_at(corners: [Point], ring: [Int], dents: [Int], at: Int) -> Face? {
  proved require 0 <= at < ring.size
  proved require every position in ring { 0 <= position < corners.size }
  proved require every position in dents { 0 <= position < corners.size }
  claim if result is some(face) { is_face(corners, face.0, face.1, face.2) }
  claim Triangle.touches.calls.size <= dents.size

  (a, b, c) = face_at(ring, at)
  triangle = try Triangle.of(corners[a], corners[b], corners[c])
  for dent in dents {
    if dent != a and dent != b and dent != c and triangle.touches(corners[dent]) { return none }
  }

  (a, b, c)
}

fn next_ear(ears: [Face?], start: Size) -> Int {
  claim 0 <= result < ears.size and ears[result] is not none

  for step in 0..ears.size {
    at = (start + step) % ears.size
    if ears[at] is not none { return at }
  }

  panic("every simple polygon has an ear")
}

fn face_at(ring: [Int], at: Int) -> Face {
  require 0 <= at < ring.size

  (ring[(at - 1).floor_mod(ring.size)], ring[at], ring[(at + 1) % ring.size])
}

// True if the point is inside the triangle or on its outline.
fn Triangle.touches(self, point: Point) -> Bool {
  // Most points are ruled out by these comparisons, which are much cheaper than a turn.
  if point.x.is_below(@a.x) and point.x.is_below(@b.x) and point.x.is_below(@c.x) { return false }
  if @a.x.is_below(point.x) and @b.x.is_below(point.x) and @c.x.is_below(point.x) { return false }
  if point.y.is_below(@a.y) and point.y.is_below(@b.y) and point.y.is_below(@c.y) { return false }
  if @a.y.is_below(point.y) and @b.y.is_below(point.y) and @c.y.is_below(point.y) { return false }

  turn(@a, @b, point) >= 0 and turn(@b, @c, point) >= 0 and turn(@c, @a, point) >= 0
}

// Flips diagonals until no triangle's circle holds a neighbor's far corner, which gives the
// constrained Delaunay triangulation.
fn flip_diagonals(corners: [Point], faces: [Face]) -> List<Face> {
  proved require faces.size > 0, every face in faces { is_face(corners, face.0, face.1, face.2) }
  claim result.size > 0, every face in result { is_face(corners, face.0, face.1, face.2) }

  var apexes = Apexes()
  for at, face in faces {
    invariant holds_faces(apexes, corners) and (at == 0 or has_first_side(apexes))

    add_face(edit apexes, face, proof_only(corners))
  }

  // A diagonal that's been flipped away never comes back, so this many flips are always enough.
  var flips_left = i128(corners.size) * corners.size
  var suspects = apexes.keys()
  while flips_left > 0 and suspects.pop() is some((a, b)) {
    invariant holds_faces(apexes, corners) and has_first_side(apexes)
    decreases (flips_left, suspects.size)

    left = apexes.get((a, b)) else continue
    right = apexes.get((b, a)) else continue
    triangle = Triangle { a: corners[a], b: corners[b], c: corners[left] }
    if not triangle.encircles(corners[right]) { continue }

    // Only a convex pair can be flipped. One that got this far always is, but that isn't proved.
    if turn(corners[a], corners[right], corners[left]) <= 0 { continue }
    if turn(corners[b], corners[left], corners[right]) <= 0 { continue }

    _ = apexes.swap_remove((a, b))
    _ = apexes.swap_remove((b, a))
    add_face(edit apexes, (a, right, left), proof_only(corners))
    add_face(edit apexes, (b, left, right), proof_only(corners))
    suspects.extend([(a, right), (right, b), (b, left), (left, a)])
    flips_left -= 1
  }

  apexes.filter_map(((a, b), c) => if a < b and a < c { some((a, b, c)) } else { none })
}

// For each side of each triangle, the corner to its left.
type Apexes = Map<(Int, Int), Int>

spec fn holds_faces(apexes: Apexes, corners: [Point]) -> Bool {
  every side, apex in apexes { is_face(corners, side.0, side.1, apex) }
}

// True if some side starts from the earliest corner of its triangle.
spec fn has_first_side(apexes: Apexes) -> Bool {
  any side, apex in apexes { side.0 < side.1 and side.0 < apex }
}

fn add_face(edit apexes: Apexes, face: Face, corners: ProofOnly<[Point]>) {
  proved require holds_faces(apexes, corners), is_face(corners, face.0, face.1, face.2)
  claim holds_faces(apexes, corners) and has_first_side(apexes)

  (a, b, c) = face
  proof reordered(corners[a].spot(), corners[b].spot(), corners[c].spot())
  apexes[(a, b)] = c
  apexes[(b, c)] = a
  apexes[(c, a)] = b
}

// True if the point is strictly inside the circle through the triangle's corners.
fn Triangle.encircles(self, point: Point) -> Bool {
  (a, b, c) = (@a.sub(point), @b.sub(point), @c.sub(point))
  a.dot(a).mul(b.cross(c)).add(b.dot(b).mul(c.cross(a))).add(c.dot(c).mul(a.cross(b))).sign() > 0
}
