// Joins neighboring pieces that move together.

import ../cutting/steps { Fragment }
import ../geometry/point { Point }
import ../geometry/polygon { starting_at, turn_at, without_straight_corners }
import ../geometry/segment { Segment, sides }

// Joins fragments until no two with the same motion together form a convex piece. Two that do have
// a whole side in common, so each fragment only has to look up its own sides.
pub fn joined(fragments: [Fragment]) -> List<Fragment> {
  claim result.size <= fragments.size

  var kept = Map<Int, Fragment>(), owners = Map<Segment, Int>()
  for id, fragment in fragments {
    var grown = fragment
    while find_partner(grown, kept, owners) is some((partner, corners)) {
      invariant kept.size <= id
      decreases kept.size

      _ = kept.swap_remove(partner)
      grown.corners = corners
    }

    for side in sides(grown.corners) { owners[side] = id }
    kept[id] = grown
  }

  kept.values()
}

// Returns a kept fragment that this one can be joined to, and the corners of the two together.
fn find_partner(
  fragment: Fragment,
  kept: Map<Int, Fragment>,
  owners: Map<Segment, Int>,
) -> (Int, List<Point>)? {
  claim if result is some((partner, _)) { kept.has(partner) }

  for side in sides(fragment.corners) {
    partner = owners.get(Segment { start: side.end, end: side.start }) else continue

    // The owner is gone if it has been joined to another since.
    neighbor = kept.get(partner) else continue
    if neighbor.motion != fragment.motion { continue }

    near = path_from(side.end, fragment.corners)
    union = near + path_from(side.start, neighbor.corners)
    if union.size > near.size and turn_at(union, 0) >= 0 and turn_at(union, near.size) >= 0 {
      return (partner, without_straight_corners(union))
    }
  }

  none
}

// The corners from `start` round the piece, without the one that comes just before it.
fn path_from(start: Point, corners: [Point]) -> List<Point> {
  at = corners.find(start) else panic("a side's ends are corners of its piece")
  var path = starting_at(corners, at)
  _ = path.pop()
  path
}
