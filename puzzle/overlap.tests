import random
import ../geometry/point { Point }
import ../geometry/polygon { Polygon }
import ../test/support/model { plainly_tiles }
import ../test/support/random_shapes { random_outline }
import ./grid { Move, ring_through }
import ./partition { convex_parts }

fn ring(corners: [(Int, Int)]) -> Ring { ring_through(corners.map(((x, y)) => Dot(x, y))) }

fn polygon(edges: [Edge]) -> Polygon {
  Polygon(edges.map(edge => Point(edge.start.x, edge.start.y)))
}

// The grid is fine enough for any two edges in a box of 5 by 5 to cross on it.
fn random_ring(edit rng: random.Rng) -> Ring {
  tries = rng.below(20)
  cells = random_outline(edit rng, grid: 5, tries)
  corners = Polygon(cells.map(((x, y)) => Point(x, y))).corners
  ring(
    corners.map(
      corner => (on_grid(corner.x.numerator.to_int()), on_grid(corner.y.numerator.to_int()))
    )
  )
}

fn on_grid(cells: Int?) -> Int { (cells else panic("it's small")) * 144_403_552_893_600 }

fn all_overlaps(first: [Edge], second: [Edge]) -> List<Overlap> {
  var budget = Budget(steps: 1_000_000_000)
  overlaps(first, second, edit budget)
}

fn fills(whole: [Edge], rings: [Ring]) -> Bool {
  rings.all(each => polygon(each).corners.size == each.size)
    and plainly_tiles(polygon(whole), rings.flat_map(each => convex_parts(polygon(each).corners)))
}

test "an overlap and what's left make up each ring" (seed: u32) {
  var rng = random.new(seed)
  (first, other) = (random_ring(edit rng), random_ring(edit rng))
  (start, end) = (other[rng.below(other.size)].start, first[rng.below(first.size)].start)
  second = Move.between(start, end, turns: rng.below(2) == 0).carry(other)
  for overlap in all_overlaps(first, second) {
    expect fills(first, overlap.first + [overlap.common])
    expect fills(second, overlap.second + [overlap.common])
  }
}

test "a bar across both arms of a U overlaps it twice" {
  letter = ring([(0, 0), (3, 0), (3, 3), (2, 3), (2, 1), (1, 1), (1, 3), (0, 3)])
  found = all_overlaps(letter, ring([(0, 2), (3, 2), (3, 3), (0, 3)]))
  expect found.map(overlap => overlap.common[0].start).sorted() == [Dot(0, 2), Dot(2, 2)]
}

test "a budget that runs out loses overlaps, and doesn't change the others" {
  letter = ring([(0, 0), (3, 0), (3, 3), (2, 3), (2, 1), (1, 1), (1, 3), (0, 3)])
  bar = ring([(0, 2), (3, 2), (3, 3), (0, 3)])
  var counts = Set<Int>()
  for steps in 0..1_000 by 10 {
    var budget = Budget(steps: steps)
    found = overlaps(letter, bar, edit budget)
    expect found == all_overlaps(letter, bar).first_items(found.size)
    expect found.size == 2 or budget.steps == 0
    counts.add(found.size)
  }

  expect counts.keys() == [0, 1, 2]
}

test "remainders that touch at a corner are separate rings" {
  triangle = ring([(0, 0), (4, 0), (2, 4)])
  [overlap] =
    all_overlaps(ring([(0, 0), (4, 0), (4, 4), (0, 4)]), triangle) else panic("there's one")
  expect overlap.common == triangle and overlap.first.size == 2 and overlap.second.is_empty()
}

test "an overlap is left out if it leaves a hole, crosses between dots, or has no area" {
  other = each(
    ring([(1, 1), (3, 1), (1, 3)]),
    ring([(0, 0), (3, 1), (1, 3)]),
    ring([(0, 0), (7, 0), (0, 1)]),
    ring([(4, 0), (8, 0), (4, 4)]),
  )
  expect all_overlaps(ring([(0, 0), (4, 0), (4, 4), (0, 4)]), other).is_empty()
}

test "an overlap is left out if it leaves a hole that touches the outline at a corner" {
  corners: List<(Int, Int)> = [(2, 0), (3, 2), (1, 2)]
  first = each(0..3)
  triangle = ring(corners[first..] + corners[..first])
  expect all_overlaps(ring([(0, 0), (4, 0), (4, 4), (0, 4)]), triangle).is_empty()
}
