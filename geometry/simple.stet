// Whether an outline crosses or touches itself.

part proofs/simple

import ./plane { Spot, coincide, order_carries, precedes }
import ./point { Point }
import ./segment { Segment, after, side_at, sides }

pub spec fn is_simple_outline(corners: [Point]) -> Bool {
  corners.size >= 3 and every i in 0..corners.size {
    every j in 0..corners.size { i == j or not clash(corners, i, j) }
  }
}

// True if two sides share a spot, other than the corner that joins them if they're neighbors.
pub spec fn clash(corners: [Point], i: Int, j: Int) -> Bool {
  opaque

  require 0 <= i < corners.size, 0 <= j < corners.size

  any spot: Spot {
    side_at(corners, i).has(spot)
      and side_at(corners, j).has(spot)
      and not (j == after(i, corners.size) and coincide(spot, corners[j].spot()))
      and not (i == after(j, corners.size) and coincide(spot, corners[i].spot()))
  }
}

// True if these are two different sides of the outline, and they clash.
pub spec fn are_clashing_sides(corners: [Point], one: Segment, other: Segment) -> Bool {
  any i in 0..corners.size {
    any j in 0..corners.size {
      i != j
        and one == side_at(corners, i)
        and other == side_at(corners, j)
        and clash(corners, i, j)
    }
  }
}

// Sweeps from left to right, so that a side is only compared with those that start before it ends.
pub fn find_clash(corners: [Point]) -> (Segment, Segment)? {
  proved require corners.size >= 3
  claim (result is none) == is_simple_outline(corners)
  claim if result is some((one, other)) {
    are_clashing_sides(corners, one, other) and any spot: Spot { one.has(spot) and other.has(spot) }
  }

  outline = sides(corners)
  spans = outline.map(side => side.rightward())
  order = sorted_by_start(spans, 0, spans.size)
  for rank, first in order {
    // The sides that the sweep has passed clash with none that come later.
    invariant every r in 0..rank {
      every s in r + 1..order.size { not clash(corners, order[r], order[s]) }
    }

    for later in rank + 1..order.size {
      invariant every s in rank + 1..later { not clash(corners, first, order[s]) }

      second = order[later]
      if spans[first].end.is_before(spans[second].start) {
        prove every s in later..order.size { not clash(corners, first, order[s]) } by {
          order_carries(
            spans[first].end.spot(),
            spans[second].start.spot(),
            spans[order[s]].start.spot(),
          )
          apart_in_order(corners, first, order[s], spans[first], spans[order[s]])
        }

        break
      }

      if sides_clash(outline, first, second, proof_only(corners)) {
        return (outline[first], outline[second])
      }
    }
  }

  proof all_pairs_are_seen(corners, order)
  none
}

// Returns the positions in `low..high`, in the order in which their spans start. It's a merge sort,
// since std's sorts are only proved for a comparison that needs no memory.
fn sorted_by_start(spans: [Segment], low: Int, high: Int) -> List<Int> {
  require 0 <= low <= high <= spans.size
  claim every at in result { low <= at < high }
  claim every at in low..high { result.has(at) }
  claim is_in_order(spans, result)
  decreases high - low

  if high - low <= 1 {
    return if low < high { [low] } else { [] }
  }

  middle = low + (high - low) / 2
  (left, right) = (sorted_by_start(spans, low, middle), sorted_by_start(spans, middle, high))
  var merged = List<Int>(), i = 0, j = 0
  while i < left.size or j < right.size {
    invariant 0 <= i <= left.size and 0 <= j <= right.size
    invariant (every k in 0..i { merged.has(left[k]) }) and every k in 0..j { merged.has(right[k]) }
    invariant every at in merged {
      every k in i..left.size { comes_first(spans, at, left[k]) }
    }

    invariant every at in merged {
      every k in j..right.size { comes_first(spans, at, right[k]) }
    }

    decreases left.size - i + right.size - j

    if j == right.size
        or i < left.size and not spans[right[j]].start.is_before(spans[left[i]].start) {
      prove every k in j..right.size { comes_first(spans, left[i], right[k]) } by {
        order_carries(
          spans[right[k]].start.spot(),
          spans[right[j]].start.spot(),
          spans[left[i]].start.spot(),
        )
      }

      merged.push(left[i])
      i += 1
    } else {
      prove every k in i..left.size { comes_first(spans, right[j], left[k]) } by {
        order_carries(
          spans[left[k]].start.spot(),
          spans[right[j]].start.spot(),
          spans[left[i]].start.spot(),
        )
      }

      merged.push(right[j])
      j += 1
    }
  }

  merged
}

// Neighboring sides always share a corner, so they only clash if one runs back along the other.
fn sides_clash(outline: [Segment], i: Int, j: Int, corners: ProofOnly<[Point]>) -> Bool {
  require 0 <= i < outline.size, 0 <= j < outline.size
  proved require outline.size == corners.size and outline.size >= 3 and i != j
  proved require every at, side in outline { side == side_at(corners, at) }
  claim result == clash(corners, i, j)

  if j == (i + 1) % outline.size { return outline[i].is_doubled_by(outline[j]) }
  if i == (j + 1) % outline.size { return outline[j].is_doubled_by(outline[i]) }
  outline[i].meets(outline[j])
}
