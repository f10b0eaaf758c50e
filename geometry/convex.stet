// Convex outlines, and which spots are inside them.

part proofs/convex

import ./outline { winding }
import ./plane { Spot, leftness }
import ./point { Point, turn }

// Any three corners, taken in order, make a counterclockwise triangle. So the outline is convex,
// has area, and goes round only once.
pub spec fn is_strictly_convex(corners: [Point]) -> Bool {
  corners.size >= 3 and every k in 0..corners.size {
    every j in 0..k {
      every i in 0..j {
        leftness(corners[i].spot(), corners[j].spot(), corners[k].spot()) > 0
      }
    }
  }
}

// Positive if the spot is on the inner side of the side that starts at this corner.
pub spec fn depth(corners: [Point], at: Int, spot: Spot) -> Int {
  require 0 <= at < corners.size

  leftness(corners[at].spot(), corners[if at + 1 < corners.size { at + 1 } else { 0 }].spot(), spot)
}

// True if the spot is inside a convex piece, and not on its edge.
pub spec fn surrounds(piece: [Point], spot: Spot) -> Bool {
  every at in 0..piece.size { depth(piece, at, spot) > 0 }
}

// True if the spot is inside a convex piece, or on its edge.
pub spec fn covers(piece: [Point], spot: Spot) -> Bool {
  every at in 0..piece.size { depth(piece, at, spot) >= 0 }
}

// Three turns for each corner are enough, so a piece may have thousands of corners.
pub fn is_convex(corners: [Point]) -> Bool {
  claim result == is_strictly_convex(corners)

  if corners.size < 3 { return false }
  for at in 2..corners.size {
    invariant every k in 2..at { extends_fan(corners, k) }

    if turn(corners[0], corners[1], corners[at]) <= 0
        or turn(corners[0], corners[at - 1], corners[at]) <= 0
        or turn(corners[at - 2], corners[at - 1], corners[at]) <= 0 {
      return false
    }
  }

  proof fan_is_convex(corners)
  true
}

// A convex piece winds round the spots inside it, and round none outside it.
pub proof fn winds_round_its_inside(piece: [Point], spot: Spot) {
  require is_strictly_convex(piece)
  claim winding(piece, spot) >= if surrounds(piece, spot) { 1 } else { 0 }
  claim winding(piece, spot) == 0 or covers(piece, spot)

  fan_winds(piece, piece.size, spot)
}
