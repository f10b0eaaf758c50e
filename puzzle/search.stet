// Searches for a cut as a person might: lay one shape over the other, keep what overlaps as a
// piece, and go on with what's left of each.

import ../cutting/steps { Fragment }
import ../geometry/point { Point }
import ./budget { Budget }
import ./draft { Draft }
import ./frame { Frame }
import ./joining { joined }
import ./pieces { keep_better }

// Effort is counted in pairs of edges that are compared, and not in time, so that every machine
// finds the same cut. This much takes most figures about a second.
pub const full_effort = 6_000_000

// Effort leaves out the crossings, which make a pair of zigzags hundreds of times slower. So the
// search also stops after this many of a Budget's steps, which take two or three seconds.
const most_steps = 80_000_000

// Beyond either of these, the effort would run out before any draft was finished.
const most_corners = 120
const most_pieces = 100

// The first piece decides the most, so many more moves are tried for it.
const first_attempts = 1_000

// A narrow search goes deeper for the same effort. A wider one gets any effort that it leaves.
const later_attempts = [24, 100]

const queue_size = 200

// A draft only guesses at its pieces, so this many finished ones are made convex and compared.
const finalists = 8

data Queued { draft: Draft, difficulty: F64 }

type Search {
  area: F64,
  // Drafts that would take more pieces than this are dropped.
  bound: Int,
  effort: Size,
  budget: Budget = Budget(most_steps),
  // The drafts that have each number of pieces, with the easiest last.
  queues: Map<Int, List<Queued>> = Map(),
  // The best rank that's been seen with each key.
  seen: Map<u64, (Int, F64)> = Map(),
  // The best drafts with nothing left, best first.
  finished: List<Draft> = [],
}

// Returns the best cut that it finds. `known` is how many pieces some other cut takes.
pub fn searched(first: [Point], second: [Point], known: Int?, effort: Size) -> List<Fragment>? {
  if first.size + second.size > most_corners { return none }
  frame = try Frame.around(first, second)
  start = Draft(frame.first, frame.second)
  var search = Search {
    area: start.area_left(),
    bound: min(known else most_pieces, most_pieces),
    effort,
  }

  for attempts in later_attempts { search.run(start, attempts) }

  var best: List<Fragment>? = none
  for draft in search.finished {
    cut = draft.laid.flat_map(laid => frame.fragments(laid.ring, laid.move))
    keep_better(edit best, joined(cut))
  }

  best
}

// Taking the easiest draft of each size in turn finishes some soon, and then looks for better.
fn Search.run(edit self, start: Draft, attempts: Size) {
  @seen.clear()
  @extend(start, first_attempts)
  while not @is_spent() and @queues.any((_, queue) => queue.size > 0) {
    decreases @effort

    @spend(1)
    for pieces in 1..most_pieces {
      edit queue = @queues.get(pieces) else continue
      next = queue.pop() else continue
      @extend(next.draft, attempts)
    }
  }
}

// Tries the most promising few of the moves that could come next.
fn Search.extend(edit self, draft: Draft, count: Size) {
  claim @effort <= old @effort

  if @is_spent() or draft.fewest_pieces() > @bound { return }
  attempts = draft.attempts(edit @budget)
  @spend(4 * attempts.size)

  // Half of the steps are kept for finishing the drafts that this makes.
  kept = @budget.steps / 2
  for attempt in attempts.first_items(count) {
    if @is_spent() or @budget.steps < kept { return }
    (source, target) = draft.parts_in(attempt)
    @spend(20 + i128(source.ring.size) * target.ring.size)
    for next in take draft.after(attempt, edit @budget) { @offer(next) }
  }
}

fn Search.is_spent(self) -> Bool { @effort == 0 or @budget.steps == 0 }

fn Search.spend(edit self, work: i128) {
  require work >= 0
  claim @effort == max(old @effort - work, 0)

  @effort = Int(max(@effort - work, 0))
}

fn Search.offer(edit self, take draft: Draft) {
  claim @effort == old @effort

  if draft.fewest_pieces() > @bound { return }
  rank = draft.rank()
  if draft.sources.is_empty() {
    @bound = draft.pieces
    if @finished.any(other => other.rank() == rank) { return }
    @finished.insert(@finished.partition_point(other => other.rank() < rank), draft)
    @finished.truncate(finalists)
    return
  }

  key = draft.key()
  if @seen.get(key) is some(known) and known <= rank { return }
  @seen[key] = rank

  difficulty = draft.difficulty(@area)
  edit queue = @queues.get_or_insert(draft.pieces, [])
  at = queue.partition_point(other => other.difficulty > difficulty)
  queue.insert(at, Queued { draft, difficulty })
  if queue.size > queue_size { queue.remove(0) }
}
