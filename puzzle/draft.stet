// A cut that's partly made: what has been laid, and what's left of each shape.

import ./budget { Budget }
import ./grid { Dot, Edge, Move, Ring, edge_before }
import ./overlap { overlaps, straightened }

// A stretch of a shape that's still to be laid. Its ring is in a standard position, from which
// `home` takes it to its place. So one part fits another exactly if their rings are equal.
pub data Part { ring: Ring, home: Move, area: F64, pieces: Size, hash: u64 }

fn Part.new(ring: [Edge], home: Move) -> Part {
  corners = ring.map(edge => edge.start)
  shift = Move.between(corners.min() else panic("a ring has corners"), Dot(0, 0), turns: false)
  turn = Move.between(corners.max() else panic("a ring has corners"), Dot(0, 0), turns: true)
  (shifted, turned) = (straightened(shift.carry(ring)), straightened(turn.carry(ring)))
  (standard, move) = if hash_of(turned) < hash_of(shifted) {
    (turned, turn)
  } else {
    (shifted, shift)
  }

  Part {
    home: move.inverse().then(home),
    area: area_of(standard),
    pieces: piece_count(standard),
    hash: hash_of(standard),
    ring: standard,
  }
}

fn hash_of(ring: [Edge]) -> u64 {
  var hash: u64 = 0
  for edge in ring {
    hash = mixed(mixed(hash, u64.wrap(edge.end.x)), u64.wrap(edge.end.y))
  }

  hash
}

fn mixed(hash: u64, word: u64) -> u64 {
  product = (hash ^ word) *% 0x9e37_79b9_7f4a_7c15
  (product ^ (product >> 32)) +% 1
}

// Floats only rank the drafts, and give the same answers on every machine.
fn area_of(ring: [Edge]) -> F64 {
  var doubled = 0.0
  for edge in ring {
    doubled += F64(edge.start.x) * F64(edge.end.y) - F64(edge.start.y) * F64(edge.end.x)
  }

  doubled / 2.0
}

// Guesses how many convex pieces a ring takes. A cut does away with one dent, or with two if each
// lies between the other's sides, carried on.
fn piece_count(ring: [Edge]) -> Size {
  var waiting = List<(Edge, Edge)>(), count = 1
  for at, after in ring {
    before = edge_before(ring, at)
    if before.heading.cross(after.heading) > 0 { continue }
    partner = waiting.find_where(((into, out)) => {
      min(before.level(out.start), after.level(out.start)) >= 0
        and min(into.level(after.start), out.level(after.start)) >= 0
    })

    if partner is some(found) {
      waiting.remove(found)
    } else {
      waiting.push((before, after))
      count += 1
    }
  }

  count
}

// A ring in the second shape, and the move that brings it there from the first.
pub data Laid { ring: Ring, move: Move }

// `pieces` and `smallest` are guesses at what the laid rings give once they're made convex.
pub type Draft {
  pub readonly sources: List<Frozen<Part>>,
  pub readonly targets: List<Frozen<Part>>,
  pub readonly laid: List<Frozen<Laid>> = [],
  pub readonly pieces: Size = 0,
  pub readonly smallest: F64 = F64.infinity(),
}

pub fn Draft.new(first: [Edge], second: [Edge]) -> Draft {
  rest = Move { turns: false, offset: Dot(0, 0) }
  Draft { sources: [Frozen.of(Part(first, rest))], targets: [Frozen.of(Part(second, rest))] }
}

// Lays a source part over a target part by a move between their standard positions.
pub data Attempt { source: Int, target: Int, move: Move }

pub fn Draft.parts_in(self, attempt: Attempt) -> (Frozen<Part>, Frozen<Part>) {
  claim 0 <= attempt.source < @sources.size and 0 <= attempt.target < @targets.size

  source = @sources.get(attempt.source) else panic("an attempt comes from its draft")
  (source, @targets.get(attempt.target) else panic("an attempt comes from its draft"))
}

// Returns a draft for each stretch in which the two parts then overlap.
pub fn Draft.after(self, attempt: Attempt, edit budget: Budget) -> List<Draft> {
  (source, target) = @parts_in(attempt)
  source_home = attempt.move.inverse().then(source.home)
  overlaps(attempt.move.carry(source.ring), target.ring, edit budget).map(overlap => {
    var next = copy self
    next.sources.remove(attempt.source)
    next.targets.remove(attempt.target)
    next.lay(overlap.common, source_home, target.home)
    next.sources.append(overlap.first.map(ring => Frozen.of(Part(ring, source_home))))
    next.targets.append(overlap.second.map(ring => Frozen.of(Part(ring, target.home))))
    next.lay_exact_fits()
    next
  })
}

fn Draft.lay(edit self, ring: [Edge], source_home: Move, target_home: Move) {
  count = piece_count(ring)
  @pieces = total([@pieces, count])
  @smallest = min(@smallest, area_of(ring) / F64(count))
  move = source_home.inverse().then(target_home)
  @laid.push(Frozen.of(Laid { ring: target_home.carry(ring), move }))
}

fn Draft.lay_exact_fits(edit self) {
  for source in replace(edit @sources, []) {
    if @targets.find_where(target => target.ring == source.ring) is some(at) {
      target = @targets.remove(at)
      @lay(source.ring, source.home, target.home)
    } else {
      @sources.push(source)
    }
  }
}

// Of two drafts with the same parts left, the one with the lower rank is better.
pub fn Draft.rank(self) -> (Int, F64) { (@pieces, -@smallest) }

// No way of finishing the draft is likely to take fewer pieces in all than this.
pub fn Draft.fewest_pieces(self) -> Int {
  if @sources.is_empty() { return @pieces }
  sources = total(@sources.map(part => part.pieces))
  targets = total(@targets.map(part => part.pieces))
  @pieces + max(2, max(sources, targets))
}

fn total(counts: [Size]) -> Size {
  var sum: Size = 0
  for count in counts {
    sum = Size.of(sum + count) else panic("a draft's corners fit in memory")
  }

  sum
}

// Drafts that have the same parts left have the same key, wherever those lie.
pub fn Draft.key(self) -> u64 {
  var key: u64 = 0
  for part in @sources { key = key +% part.hash }
  for part in @targets { key = key +% mixed(part.hash, 1) }
  key
}

// How hard the rest looks. Corners count for most, since each has to end up in a piece.
pub fn Draft.difficulty(self, whole_area: F64) -> F64 {
  F64(corner_count(@sources) + corner_count(@targets)) + 2.0 * @area_left() / whole_area
}

fn corner_count(parts: [Frozen<Part>]) -> Size { total(parts.map(part => part.ring.size)) }

pub fn Draft.area_left(self) -> F64 {
  var area = 0.0
  for part in @sources { area += part.area }
  area
}

// Returns the moves that bring two corners together, or the middles of two edges. Those that make
// the most corners and edges meet come first. It returns nothing if the budget runs out.
pub fn Draft.attempts(self, edit budget: Budget) -> List<Attempt> {
  if not budget.pay_for_votes(corner_count(@sources), corner_count(@targets)) { return [] }

  var votes = Map<Attempt, i128>()
  for source, one in @sources {
    for target, other in @targets {
      for (move, weight) in meetings(one.ring, other.ring) {
        votes.get_or_insert(Attempt { source, target, move }, 0) += weight
      }
    }
  }

  var ranked = votes.entry_list()
  ranked.sort_with((a, b) => a.value > b.value)
  ranked.map(entry => entry.key)
}

// Two middles that meet count for one, and two corners for two, and more for each edge that they
// lay along another.
fn meetings(ring: [Edge], other: [Edge]) -> List<(Move, u8)> {
  var found = List<(Move, u8)>()
  for turns in [false, true] {
    for at, edge in ring {
      for other_at, wall in other {
        move = Move.between(edge.start, wall.start, turns)
        (before, wall_before) = (edge_before(ring, at), edge_before(other, other_at))
        var weight: u8 = 2
        if move.aim(edge.heading) == wall.heading { weight += 4 }
        if move.aim(before.heading) == wall_before.heading { weight += 4 }
        found.push((move, weight))

        doubled = move.offset.add(Move.between(edge.end, wall.end, turns).offset)
        if doubled.x % 2 == 0 and doubled.y % 2 == 0 {
          found.push((Move { turns, offset: Dot(doubled.x / 2, doubled.y / 2) }, 1))
        }
      }
    }
  }

  found
}
