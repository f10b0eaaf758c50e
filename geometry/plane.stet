// The exact plane that claims speak of. Nothing here is built, and it shares nothing with the code.

// The point (x / scale, y / scale). Every point with rational coordinates is a Spot, in many ways.
pub spec data Spot { x: Int, y: Int, scale: Int } where scale > 0

// Positive if `b` is further right than `a`, and zero if it's straight above or below it.
pub spec fn run(a: Spot, b: Spot) -> Int { b.x * a.scale - a.x * b.scale }

// Positive if `b` is higher than `a`.
pub spec fn rise(a: Spot, b: Spot) -> Int { b.y * a.scale - a.y * b.scale }

// The order from left to right, and upward among spots that tie.
pub spec fn precedes(a: Spot, b: Spot) -> Bool {
  run(a, b) > 0 or run(a, b) == 0 and rise(a, b) > 0
}

// Positive if `c` is to the left of the line from `a` to `b`, and zero if it's on it. It's twice
// the triangle's area, times the three scales.
pub spec fn leftness(a: Spot, b: Spot, c: Spot) -> Int {
  a.scale * (b.x * c.y - b.y * c.x)
    + b.scale * (c.x * a.y - c.y * a.x)
    + c.scale * (a.x * b.y - a.y * b.x)
}

pub proof fn keeps_sign(number: Int, factor: Int, product: Int) {
  require factor > 0, product == number * factor
  claim (product > 0) == (number > 0) and (product < 0) == (number < 0)
}
