// Outlines on a fine grid of whole numbers. The search works on these, since they're as exact as
// fractions, and many times faster.

// A shape is at most this wide, which leaves room to move it about.
pub const extent = 1 << 56

type Coordinate = Int where -(1 << 60) <= it <= 1 << 60

pub data Dot { x: Coordinate, y: Coordinate }

pub Dot is Ordered

pub fn Dot.new(x: i128, y: i128) -> Dot { Dot { x: coordinate(x), y: coordinate(y) } }

fn coordinate(value: i128) -> Coordinate {
  if not (-(1 << 60) <= value <= 1 << 60) { panic("a moved shape stays near the origin") }
  Int(value)
}

pub fn Dot.add(self, other: Dot) -> Dot { Dot(@x + other.x, @y + other.y) }

pub fn Dot.sub(self, other: Dot) -> Dot { Dot(@x - other.x, @y - other.y) }

pub fn Dot.neg(self) -> Dot { Dot { x: -@x, y: -@y } }

// Positive if `other` points to the left of this vector.
pub fn Dot.cross(self, other: Dot) -> i128 {
  claim -(1 << 121) <= result <= 1 << 121

  i128(@x) * other.y - i128(@y) * other.x
}

// `heading` is the shortest step along the edge from one dot to another, so edges that run the same
// way have the same one.
pub data Edge { start: Dot, end: Dot, heading: Dot }

pub fn Edge.new(start: Dot, end: Dot) -> Edge {
  way = end.sub(start)
  steps = way.x.gcd(way.y)
  if steps <= 0 { panic("an edge has length") }
  Edge { start, end, heading: Dot(way.x / steps, way.y / steps) }
}

pub fn Edge.reversed(self) -> Edge { Edge { start: @end, end: @start, heading: @heading.neg() } }

// Positive if the dot is to the left of the edge's line.
pub fn Edge.level(self, dot: Dot) -> i128 { @heading.cross(dot.sub(@start)) }

// A simple outline, counterclockwise, with no straight corners.
pub type Ring = List<Edge>

pub fn ring_through(corners: [Dot]) -> Ring {
  List.filled_by(corners.size, at => Edge(corners[at], corners[(at + 1) % corners.size]))
}

// The edge that ends where this one starts.
pub fn edge_before(ring: [Edge], at: Int) -> Edge {
  require 0 <= at < ring.size

  ring[if at == 0 { ring.size - 1 } else { at - 1 }]
}

// A shift by `offset`, which may come after a half turn about the origin.
pub data Move { turns: Bool, offset: Dot }

// The move that takes one dot to another.
pub fn Move.between(start: Dot, end: Dot, turns: Bool) -> Move {
  Move { turns, offset: if turns { end.add(start) } else { end.sub(start) } }
}

pub fn Move.apply(self, dot: Dot) -> Dot { @offset.add(@aim(dot)) }

// Where a vector points after the move.
pub fn Move.aim(self, vector: Dot) -> Dot {
  if @turns { vector.neg() } else { vector }
}

pub fn Move.carry(self, ring: [Edge]) -> Ring {
  ring.map(edge => {
    Edge { start: @apply(edge.start), end: @apply(edge.end), heading: @aim(edge.heading) }
  })
}

pub fn Move.then(self, next: Move) -> Move {
  Move { turns: @turns != next.turns, offset: next.apply(@offset) }
}

pub fn Move.inverse(self) -> Move { Move { turns: @turns, offset: @aim(@offset.neg()) } }
