// The exact plane that claims speak of. Nothing here is built, and it shares nothing with the code.

part proofs/plane

// The point (x / scale, y / scale). Every point with rational coordinates is a Spot, in many ways.
pub spec data Spot { x: Int, y: Int, scale: Int } where scale > 0

// Positive if `b` is further right than `a`, and zero if it's straight above or below it.
pub spec fn run(a: Spot, b: Spot) -> Int {
  opaque
  b.x * a.scale - a.x * b.scale
}

// Positive if `b` is higher than `a`.
pub spec fn rise(a: Spot, b: Spot) -> Int {
  opaque
  b.y * a.scale - a.y * b.scale
}

pub spec fn coincide(a: Spot, b: Spot) -> Bool { run(a, b) == 0 and rise(a, b) == 0 }

// The order from left to right, and upward among spots that tie.
pub spec fn precedes(a: Spot, b: Spot) -> Bool {
  run(a, b) > 0 or run(a, b) == 0 and rise(a, b) > 0
}

// Positive if `c` is to the left of the line from `a` to `b`, and zero if it's on it. It's twice
// the triangle's area, times the three scales.
pub spec fn leftness(a: Spot, b: Spot, c: Spot) -> Int {
  opaque
  a.scale * (b.x * c.y - b.y * c.x)
    + b.scale * (c.x * a.y - c.y * a.x)
    + c.scale * (a.x * b.y - a.y * b.x)
}

// True if the spot is in line with `a` and `b`, and between them or at one of them.
pub spec fn lies_on(a: Spot, b: Spot, spot: Spot) -> Bool {
  opaque
  leftness(a, b, spot) == 0
    and run(spot, a) * run(spot, b) <= 0
    and rise(spot, a) * rise(spot, b) <= 0
}

// Counts a side that passes straight below a spot: 1 if it runs to the right, and -1 to the left.
// A side has its left end and not its right, so a path through a corner is counted once.
pub spec fn crossing(a: Spot, b: Spot, spot: Spot) -> Int {
  opaque
  if run(spot, a) <= 0 < run(spot, b) and leftness(a, b, spot) > 0 { return 1 }
  if run(spot, b) <= 0 < run(spot, a) and leftness(a, b, spot) < 0 { return -1 }
  0
}
