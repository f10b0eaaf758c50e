// Searches for a cut as a person might: lay one shape over the other, keep what overlaps as a
// piece, and go on with what's left of each.

import ../cutting/steps { Fragment }
import ../geometry/point { Point }
import ./budget { Budget }
import ./draft { Draft }
import ./frame { Frame }
import ./joining { joined }
import ./pieces { keep_better }

// Beyond either of these, the budget would run out before any draft was finished.
const most_corners_together = 120
const most_draft_pieces = 100

// The first piece decides the most, so many more moves are tried for it.
const first_attempts = 1_000

// A narrow search goes deeper for the same price. A wider one gets any budget that it leaves.
const later_attempts = [24, 100]

const queue_size = 200

// A draft only guesses at its pieces, so this many finished ones are made convex and compared.
const finalists = 8

data Queued { draft: Draft, difficulty: F64 }

type Search {
  area: F64,
  // Drafts that would take more pieces than this are dropped.
  bound: Int,
  budget: Budget,
  // The drafts that have each number of pieces, with the easiest last.
  queues: Map<Int, List<Queued>> = Map(),
  // The best rank that's been seen with each key.
  seen: Map<u64, (Int, F64)> = Map(),
  // The best drafts with nothing left, best first.
  finished: List<Draft> = [],
}

// Returns the best cut that it finds. `known` is how many pieces some other cut takes.
pub fn searched(first: [Point], second: [Point], known: Int?, budget: Budget) -> List<Fragment>? {
  if first.size + second.size > most_corners_together { return none }
  frame = try Frame.around(first, second)
  start = Draft(frame.first, frame.second)
  var search = Search {
    area: start.area_left(),
    bound: min(known else most_draft_pieces, most_draft_pieces),
    budget,
  }

  for attempts in later_attempts { search.run(start, attempts) }

  var best: List<Fragment>? = none
  for draft in search.finished {
    cut = draft.laid.flat_map(laid => frame.fragments(laid.ring, laid.move))
    keep_better(edit best, joined(cut))
  }

  best
}

// Taking the easiest draft of each size in turn finishes some soon, and then looks for better.
fn Search.run(edit self, start: Draft, attempts: Size) {
  @seen.clear()
  @extend(start, first_attempts)
  while not @budget.is_spent() and @queues.any((_, queue) => queue.size > 0) {
    decreases @budget.effort

    @budget.pay_for_round()
    for pieces in 1..most_draft_pieces {
      edit queue = @queues.get(pieces) else continue
      next = queue.pop() else continue
      @extend(next.draft, attempts)
    }
  }
}

// Tries the most promising few of the moves that could come next.
fn Search.extend(edit self, draft: Draft, count: Size) {
  claim @budget.effort <= old @budget.effort

  if @budget.is_spent() or draft.fewest_pieces() > @bound { return }
  attempts = draft.attempts(edit @budget)
  @budget.pay_for_ranking(attempts.size)

  reserve = @budget.reserve()
  for attempt in attempts.first_items(count) {
    if @budget.is_spent() or @budget.steps < reserve { return }
    (source, target) = draft.parts_in(attempt)
    @budget.pay_for_attempt(source.ring.size, target.ring.size)
    for next in take draft.after(attempt, edit @budget) { @offer(next) }
  }
}

fn Search.offer(edit self, take draft: Draft) {
  claim @budget.effort == old @budget.effort

  if draft.fewest_pieces() > @bound { return }
  rank = draft.rank()
  if draft.sources.is_empty() {
    @bound = draft.pieces
    if @finished.any(other => other.rank() == rank) { return }
    @finished.insert(@finished.partition_point(other => other.rank() < rank), draft)
    @finished.truncate(finalists)
    return
  }

  key = draft.key()
  if @seen.get(key) is some(known) and known <= rank { return }
  @seen[key] = rank

  difficulty = draft.difficulty(@area)
  edit queue = @queues.get_or_insert(draft.pieces, [])
  at = queue.partition_point(other => other.difficulty > difficulty)
  queue.insert(at, Queued { draft, difficulty })
  if queue.size > queue_size { queue.remove(0) }
}
