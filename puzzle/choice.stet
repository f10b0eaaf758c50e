// Chooses the puzzle cut from the cuts that are found.

import ../cutting/overlay { fewest_fragments }
import ../cutting/steps { Fragment, NoRoom }
import ../geometry/polygon { Polygon }
import ./joining { joined }
import ./whole { carried_whole }

// However low the limit is, the ordinary cut may make this many pieces, since joining can bring
// them under it.
const least_room = 10_000

// Returns the pieces in their places in `second`. The two areas have to be equal.
pub fn puzzle_fragments(first: Polygon, second: Polygon, room: Size) -> List<Fragment>
    fails NoRoom {
  claim if succeeds { result.size <= room }

  fragments =
    joined(carried_whole(first, second) else fewest_fragments(first, second, max(room, least_room)))

  if fragments.size > room { fail NoRoom {} }
  fragments
}
