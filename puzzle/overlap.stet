// Lays one ring over another, to find where they overlap and what's left of each.

import ./budget { Budget }
import ./grid { Dot, Edge, Ring, edge_before }

// A ring that lies in both, and the rings that are left of each without it.
pub data Overlap { common: Ring, first: List<Ring>, second: List<Ring> }

// Returns each separate stretch in which two rings overlap. It leaves out those that the search
// can't use, because a corner would be off the grid or a remainder would have a hole. It stops
// early if the budget runs out.
pub fn overlaps(first: [Edge], second: [Edge], edit budget: Budget) -> List<Overlap> {
  ones = cut_by(first, second) else return []
  others = cut_by(second, first) else return []
  if not budget.pay_for_border(ones.size, others.size) { return [] }

  var border = ones.filter(edge => others.has(edge) or runs_inside(edge, others))
  border.append(others.filter(edge => runs_inside(edge, ones)))
  (trace(border) else []).filter_map(common => {
    if not budget.pay_for_stretch(first.size + second.size, ones.size + others.size) { return none }
    some(Overlap {
      common: straightened(common),
      first: try without(ones, common),
      second: try without(others, common),
    })
  })
}

// Divides each edge wherever the other ring crosses or touches it.
fn cut_by(ring: [Edge], other: [Edge]) -> List<Edge>? {
  var parts = List<Edge>(), stops = List<Dot>()
  for edge in ring {
    stops.clear()
    for wall in other {
      (before, after) = (edge.level(wall.start), edge.level(wall.end))
      if before == 0 {
        if (edge.start < wall.start) == (wall.start < edge.end) { stops.push(wall.start) }
      } else if are_opposite(before, after)
          and are_opposite(wall.level(edge.start), wall.level(edge.end)) {
        stops.push(try crossing(edge, wall))
      }
    }

    stops.push(edge.end)
    stops.sort()
    if edge.end < edge.start { stops.reverse() }

    var start = edge.start
    for end in stops {
      if end != start { parts.push(Edge { start, end, heading: edge.heading }) }
      start = end
    }
  }

  parts
}

fn are_opposite(one: i128, other: i128) -> Bool { one < 0 < other or other < 0 < one }

// Returns none if the edges cross between dots.
fn crossing(edge: Edge, wall: Edge) -> Dot? {
  (distance, climb) = (wall.level(edge.start), edge.heading.cross(wall.heading))
  if climb == 0 or distance % climb != 0 { return none }
  steps = try Int.of(distance / climb)
  edge.start.add(Dot(i128(edge.heading.x) * steps, i128(edge.heading.y) * steps))
}

// True if the edge is strictly inside a ring, where each has been cut by the other. It counts the
// ring's edges below the middle, in doubled coordinates.
fn runs_inside(edge: Edge, ring: [Edge]) -> Bool {
  middle = edge.start.add(edge.end)
  var is_inside = false
  for wall in ring {
    if wall == edge or wall.start == edge.end and wall.end == edge.start { return false }
    if (2 * wall.start.x <= middle.x) == (2 * wall.end.x <= middle.x) { continue }
    is_left = wall.heading.cross(middle.sub(wall.start.add(wall.start))) > 0
    if is_left == (wall.heading.x > 0) { is_inside = not is_inside }
  }

  is_inside
}

// An edge that a ring shares with the part that's taken goes, and the part's others turn round.
fn without(ring: [Edge], taken: [Edge]) -> List<Ring>? {
  var border = ring.filter(edge => not taken.has(edge))
  for edge in taken {
    if not ring.has(edge) { border.push(edge.reversed()) }
  }

  (try trace(border)).map(path => straightened(path))
}

// Links edges into closed paths. Returns none if they surround a hole.
fn trace(take edges: List<Edge>) -> List<List<Edge>>? {
  var paths = List<List<Edge>>(), tags = edges.map(edge => tag(edge.start))
  while edges.pop() is some(first) {
    decreases edges.size

    // A path can only come back to a dot that had a second way out.
    var path: List<Edge> = [first], last = first, forks = List<Dot>()
    _ = tags.pop()
    while last.end != first.start {
      decreases edges.size

      if forks.has(last.end) { return none }
      (at, is_fork) = next_edge(edges, tags, last)
      if is_fork { forks.push(last.end) }
      last = edges.swap_remove(at)
      _ = tags.swap_remove(at)
      path.push(last)
    }

    leftmost = try path.find_min_by(edge => edge.start)
    if edge_before(path, leftmost).heading.cross(path[leftmost].heading) <= 0 { return none }
    paths.push(path)
  }

  paths
}

// A hash of one byte. A list of these is searched many times faster than a list of dots.
fn tag(dot: Dot) -> u8 {
  hash = u64.wrap(dot.x) *% 0x9e37_79b9_7f4a_7c15 +% u64.wrap(dot.y) *% 0xc2b2_ae3d_27d4_eb4f
  u8(hash >> 56)
}

// Returns the edge that follows `last`, and whether there was a choice. Where two rings touch at a
// corner, the sharpest left turn stays on the same one. `tags` are those of the edges' starts.
fn next_edge(edges: [Edge], tags: [u8], last: Edge) -> (Int, Bool) {
  require tags.size == edges.size
  claim 0 <= result.0 < edges.size

  var best: (Int, Dot)? = none, is_fork = false, from = 0
  while tags[from..].find(tag(last.end)) is some(skipped) {
    decreases tags.size - from

    at = from + skipped
    from = at + 1
    edge = edges[at]
    if edge.start != last.end { continue }
    if best is some((_, rival)) {
      is_fork = true
      (hand, rival_hand) = (last.heading.cross(edge.heading), last.heading.cross(rival))
      is_sharper = if hand.sign() == rival_hand.sign() {
        rival.cross(edge.heading) > 0
      } else {
        hand > rival_hand
      }

      if not is_sharper { continue }
    }

    best = (at, edge.heading)
  }

  ((best else panic("as many edges leave a dot as arrive at it")).0, is_fork)
}

// Joins the edges of a closed path that run straight on, and starts from its leftmost corner.
pub fn straightened(path: [Edge]) -> Ring {
  leftmost = path.find_min_by(edge => edge.start) else return []
  var ring = List<Edge>()
  for step in 0..path.size {
    edge = path[(leftmost + step) % path.size]
    if edit ring.last() is some(last) and last.heading == edge.heading {
      last.end = edge.end
    } else {
      ring.push(edge)
    }
  }

  ring
}
