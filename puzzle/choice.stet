// Chooses the puzzle cut from the cuts that are found.

import ../cutting/overlay { fewest_fragments, pieces_needed }
import ../cutting/steps { Fragment, NoRoom }
import ../geometry/polygon { Polygon }
import ./budget { Budget }
import ./joining { joined }
import ./layers { layered }
import ./pieces { keep_better, undone }
import ./pythagoras { squares_into_one }
import ./search { searched }
import ./slices { sliced }
import ./whole { carried_whole }

// If nothing else is found, the ordinary cut may make this many pieces however low the limit is,
// since joining can bring them under it.
const least_room = 10_000

// Joining seldom leaves fewer than one piece in this many.
const joining_gain = 3

// Returns the pieces in their places in `second`. The two areas have to be equal.
pub fn puzzle_fragments(
  first: Polygon,
  second: Polygon,
  room: Size,
  budget: Budget,
) -> List<Fragment> fails NoRoom {
  claim if succeeds {
    result.size <= room and result.size <= pieces_needed(first, second)
  }

  claim if pieces_needed(first, second) <= room { succeeds }

  fragments = own_cut(first, second, budget)
    else joined(fewest_fragments(first, second, max(room, least_room)))
  if fragments.size > room { fail NoRoom {} }
  fragments
}

// Returns none if there's nothing but the ordinary cut to go on. The limit plays no part in this.
fn own_cut(first: Polygon, second: Polygon, budget: Budget) -> List<Fragment>? {
  claim if result is some(cut) { cut.size <= pieces_needed(first, second) }

  if carried_whole(first, second) is some(whole) { return joined(whole) }

  var best = found_cut(first, second, budget)
  count = try best?.size
  ordinary = fewest_fragments(first, second, joining_gain * count) catch NoRoom(_) { return best }
  keep_better(edit best, joined(ordinary))
  best
}

// The best cut that the shapes' geometry suggests, if any.
fn found_cut(first: Polygon, second: Polygon, budget: Budget) -> List<Fragment>? {
  var best: List<Fragment>? = none
  if layered(first, second) is some(cut) { keep_better(edit best, joined(cut)) }
  if layered(second, first) is some(cut) { keep_better(edit best, joined(undone(cut))) }
  if squares_into_one(first, second) is some(cut) { keep_better(edit best, joined(cut)) }
  if squares_into_one(second, first) is some(cut) { keep_better(edit best, joined(undone(cut))) }
  if searched(first.corners, second.corners, best?.size, budget) is some(cut) {
    keep_better(edit best, joined(cut))
  }

  if sliced(first, second) is some(cut) { keep_better(edit best, joined(cut)) }
  if sliced(second, first) is some(cut) { keep_better(edit best, joined(undone(cut))) }
  best
}
