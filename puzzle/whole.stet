// The cut for a shape that only has to be shifted or turned.

import ../cutting/steps { Fragment }
import ../geometry/motion { Motion }
import ../geometry/polygon { Polygon, from_leftmost }
import ./partition { convex_parts }

// Returns none unless one motion carries the whole of `first` onto `second`.
pub fn carried_whole(first: Polygon, second: Polygon) -> List<Fragment>? {
  claim if result is some(fragments) { fragments.size <= second.corners.size - 2 }

  motion = try carrying_motion(first, second)
  convex_parts(second.corners).map(corners => Fragment { corners, motion })
}

fn carrying_motion(first: Polygon, second: Polygon) -> Motion? {
  // A half turn makes the rightmost corner the leftmost.
  (leftmost, goal) = (first.corners[0], second.corners[0])
  var rightmost = leftmost
  for corner in first.corners {
    if rightmost.is_before(corner) { rightmost = corner }
  }

  for motion in [Motion.shift(goal.sub(leftmost)), Motion.half_turn(goal.add(rightmost).half())] {
    if from_leftmost(first.corners.map(corner => motion.apply(corner))) == second.corners {
      return motion
    }
  }

  none
}
