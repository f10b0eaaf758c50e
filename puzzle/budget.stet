// Keeps the search within the puzzle cut's five seconds, by putting a price on all that it does. No
// clock is read, so every machine stops at the same point and finds the same cut. For that reason,
// changing any number here can change some answers.
//
// The puzzle cut's other methods need no budget. They take about a second at most, by the limits at
// the top of layers.stet and slices.stet.

// The search ends as soon as either allowance is used up.
pub type Budget {
  // Counts the moves that are tried, by the corners of their rings. Most figures run out of this
  // first, after about a second.
  pub readonly effort: Size,
  // Counts the work inside each move, which is hundreds of times more if the rings cross often, as
  // zigzags do. This holds those to two or three seconds.
  pub readonly steps: Size,
}

const full_effort = 6_000_000
const full_steps = 80_000_000

// Prices in effort, whose unit is one pair of corners, from the two rings of an attempt.

// A round of the search's queues. It's never free, so the search always ends.
const round_price = 1

// Sorting one move by its votes.
const ranked_move_price = 4

// What any attempt costs, however few corners it has.
const attempt_price = 20

// Prices in steps, which were measured. A step takes about as long as comparing two edges.

// The votes of one pair of corners, for up to four moves.
const corner_pair_price = 12

// Tracing one edge, when the border of an overlap is found.
const border_edge_price = 10

// Tracing one edge again, for the remainders that one stretch of the overlap leaves.
const remainder_edge_price = 3

// Tracing looks through all the edges for each next one, but it skips this many in a step.
const skipped_edges_per_step = 1_000

// A draft pairs up the dents of its remainders, and gets through this many pairs of corners in one.
const dent_pairs_per_step = 32

// A draft stops trying moves when the steps that it started with have shrunk by this factor. The
// rest are for finishing the drafts that it has made.
const reserve_divisor = 2

// Tests pass less of either allowance, for a shorter search.
pub fn Budget.new(effort: Size = full_effort, steps: Size = full_steps) -> Budget {
  Budget { effort, steps }
}

pub fn Budget.is_spent(self) -> Bool { @effort == 0 or @steps == 0 }

// The steps that a draft has to leave, if it starts to try its moves now.
pub fn Budget.reserve(self) -> Size { @steps / reserve_divisor }

// Work that costs effort goes ahead even if it uses up the last of it.

pub fn Budget.pay_for_round(edit self) {
  claim @effort == max(old @effort - round_price, 0)

  _ = deduct(edit @effort, round_price)
}

pub fn Budget.pay_for_ranking(edit self, moves: Size) {
  claim @effort <= old @effort

  _ = deduct(edit @effort, ranked_move_price * moves)
}

pub fn Budget.pay_for_attempt(edit self, source_corners: Size, target_corners: Size) {
  claim @effort <= old @effort

  _ = deduct(edit @effort, attempt_price + i128(source_corners) * target_corners)
}

// Work that costs steps could take seconds by itself. So it's paid for first, and has to be left
// undone if the call returns false.

pub fn Budget.pay_for_votes(edit self, source_corners: Size, target_corners: Size) -> Bool {
  deduct(edit @steps, corner_pair_price * i128(source_corners) * target_corners)
}

// Each ring's edges are counted once the other has cut them, since two zigzags can cross thousands
// of times. Every edge of one is compared with every edge of the other.
pub fn Budget.pay_for_border(edit self, first_edges: Size, second_edges: Size) -> Bool {
  comparing = i128(first_edges) * second_edges
  deduct(edit @steps, comparing + border_edge_price * (i128(first_edges) + second_edges))
}

type SizeSum = Int where 0 <= it <= 2 << 56

// These are the corners of both rings, and the edges of both once they're cut.
pub fn Budget.pay_for_stretch(edit self, corners: SizeSum, edges: SizeSum) -> Bool {
  tracing = remainder_edge_price * edges + i128(edges) * edges / skipped_edges_per_step
  deduct(edit @steps, tracing + i128(corners) * corners / dent_pairs_per_step)
}

// Returns false if the price was more than the allowance, which is then used up.
fn deduct(edit allowance: Size, price: i128) -> Bool {
  require price >= 0
  claim result == (price <= old allowance) and allowance == max(old allowance - price, 0)

  is_enough = price <= allowance
  allowance = Int(max(allowance - price, 0))
  is_enough
}
