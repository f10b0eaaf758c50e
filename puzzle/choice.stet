// Chooses the puzzle cut from the cuts that are found.

import ../cutting/overlay { fewest_fragments, pieces_needed }
import ../cutting/steps { Fragment, NoRoom }
import ../geometry/polygon { Polygon }
import ./budget { Budget }
import ./joining { joined }
import ./layers { layered }
import ./pieces { keep_better, undone }
import ./pythagoras { squares_into_one }
import ./search { searched }
import ./slices { sliced }
import ./whole { carried_whole }

// If nothing else is found, the ordinary cut may make this many pieces however low the limit is,
// since joining can bring them under it.
const least_room = 10_000

// Joining seldom leaves fewer than one piece in this many.
const joining_gain = 3

// Returns the pieces in their places in `second`. The two areas have to be equal.
pub fn puzzle_fragments(
  first: Polygon,
  second: Polygon,
  room: Size,
  budget: Budget,
) -> List<Fragment> fails NoRoom {
  claim if succeeds {
    result.size <= room and result.size <= pieces_needed(first, second)
  }

  claim if pieces_needed(first, second) <= room { succeeds }

  fragments = best_without_limit(first, second, budget)
    else joined(fewest_fragments(first, second, max(room, least_room)))
  if fragments.size > room { fail NoRoom {} }
  fragments
}

// Finds the puzzle cut without looking at the limit. Returns none if no method finds a cut, which
// leaves only the ordinary one.
fn best_without_limit(first: Polygon, second: Polygon, budget: Budget) -> List<Fragment>? {
  claim if result is some(cut) { cut.size <= pieces_needed(first, second) }

  if carried_whole(first, second) is some(whole) { return joined(whole) }

  var best = best_of_methods(first, second, budget)
  count = try best?.size
  ordinary = fewest_fragments(first, second, joining_gain * count) catch NoRoom(_) { return best }
  keep_better(edit best, joined(ordinary))
  best
}

// The best cut that any method but the ordinary cut finds. Their order can change the answer, since
// the earlier cut wins a tie, and the best one so far bounds the search.
fn best_of_methods(first: Polygon, second: Polygon, budget: Budget) -> List<Fragment>? {
  var best: List<Fragment>? = none
  try_both_ways(edit best, first, second, layered)
  try_both_ways(edit best, first, second, squares_into_one)
  if searched(first.corners, second.corners, best?.size, budget) is some(cut) {
    keep_better(edit best, joined(cut))
  }

  // Slices come last so that they can only improve on the search's cut. If they came first, they'd
  // tighten its bound, and it would spend its budget on other drafts and could find another cut.
  try_both_ways(edit best, first, second, sliced)
  best
}

// A method asks different things of its two shapes, so it's also run backward.
fn try_both_ways(
  edit best: List<Fragment>?,
  first: Polygon,
  second: Polygon,
  method: fn(Polygon, Polygon) -> List<Fragment>?,
) {
  if method(first, second) is some(cut) { keep_better(edit best, joined(cut)) }
  if method(second, first) is some(cut) { keep_better(edit best, joined(undone(cut))) }
}
