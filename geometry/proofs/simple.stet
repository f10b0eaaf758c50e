// Why the sweep misses no pair of sides.

part of simple

// True if these are two different spans, and the second doesn't start before the first.
spec fn comes_first(spans: [Segment], i: Int, j: Int) -> Bool {
  0 <= i < spans.size
    and 0 <= j < spans.size
    and i != j
    and not precedes(spans[j].start.spot(), spans[i].start.spot())
}

spec fn is_in_order(spans: [Segment], order: [Int]) -> Bool {
  every s in 0..order.size {
    every r in 0..s { comes_first(spans, order[r], order[s]) }
  }
}

proof fn apart_in_order(corners: [Point], i: Int, j: Int, first: Segment, second: Segment) {
  require 0 <= i < corners.size, first.is_span_of(side_at(corners, i))
  require 0 <= j < corners.size, second.is_span_of(side_at(corners, j))
  require precedes(first.end.spot(), second.start.spot())
  claim not clash(corners, i, j)

  (one, other) = (side_at(corners, i), side_at(corners, j))
  prove every spot: Spot { not (one.has(spot) and other.has(spot)) } by {
    stays_in_span(first, one, spot)
    stays_in_span(second, other, spot)
    order_carries(first.end.spot(), spot, second.start.spot())
  }
}

proof fn stays_in_span(span: Segment, side: Segment, spot: Spot) {
  require span.is_span_of(side)

  spec (low, high) = (span.start.spot(), span.end.spot())
  claim if side.has(spot) { not precedes(spot, low) and not precedes(high, spot) }

  segment.lies_in_order(side.start.spot(), side.end.spot(), spot)
  order_carries(spot, low, high)
  order_carries(low, high, spot)
}

proof fn all_pairs_are_seen(corners: [Point], order: [Int]) {
  require corners.size >= 3, every at in order { 0 <= at < corners.size }
  require every at in 0..corners.size { order.has(at) }
  require every r in 0..order.size {
    every s in r + 1..order.size { not clash(corners, order[r], order[s]) }
  }

  claim is_simple_outline(corners)
}
