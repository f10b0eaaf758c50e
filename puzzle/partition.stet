// Cuts an outline into few convex parts. An outline here is simple, runs counterclockwise, and has
// no straight corners. A dent is a corner at which it turns inward.

import ../geometry/point { Point, turn }
import ../geometry/polygon { smallest_area, starting_at, turn_at, without_straight_corners }
import ../geometry/rational { Rational }

// Comparing all the cuts of an outline takes cubic time, so a longer one just gets the first.
const most_compared_corners = 24

// Returns at most one part more than the outline has dents, since each cut does away with one.
pub fn convex_parts(outline: [Point]) -> List<List<Point>> {
  claim result.size <= outline.size - 2

  parts = split_up(outline, part => best_split(part))
  if parts.size > outline.size - 2 { panic("an outline has three corners that aren't dents") }
  parts
}

// Makes every cut parallel to `direction`, so a dent may take two.
pub fn convex_parts_along(outline: [Point], direction: Point) -> List<List<Point>> {
  split_up(outline, part => split_along(part, direction))
}

// Splits the outline, and then its parts, for as long as `halves` finds a cut.
fn split_up(
  outline: [Point],
  halves: fn([Point]) -> (List<Point>, List<Point>)?,
) -> List<List<Point>> {
  var parts = List<List<Point>>(), pending: List<List<Point>> = [outline]
  for _ in 0..2 * outline.size {
    part = pending.pop() else break
    if halves(part) is some((one, other)) { pending.append([one, other]) } else { parts.push(part) }
  }

  if not pending.is_empty() { panic("an outline has fewer parts than corners") }
  parts
}

fn dents(outline: [Point]) -> List<Int> {
  claim every at in result { 0 <= at < outline.size }

  List.filled_by(outline.size, at => at).filter(at => turn_at(outline, at) < 0)
}

// Returns the two parts that have the fewest dents left, and then the most even areas.
fn best_split(outline: [Point]) -> (List<Point>, List<Point>)? {
  if outline.size > most_compared_corners {
    ring = try from_middle_dent(outline)
    return split(ring, ring[0].sub(ring[ring.size - 1]))
  }

  var best: ((List<Point>, List<Point>), Int, Rational)? = none
  for at in dents(outline) {
    ring = starting_at(outline, at)
    for direction in ways_out_of_dent(ring) {
      (one, other) = split(ring, direction)
      left = dents(one).size + dents(other).size
      smaller = smallest_area([one, other])
      if best is some((_, fewest, largest))
          and (left > fewest or left == fewest and not largest.is_below(smaller)) {
        continue
      }

      best = ((one, other), left, smaller)
    }
  }

  (try best).0
}

// Cuts from a dent along `direction`, or against it if that doesn't lead inside.
fn split_along(outline: [Point], direction: Point) -> (List<Point>, List<Point>)? {
  ring = try from_middle_dent(outline)
  [dent, next, .., previous] = ring else panic("an outline has three corners")
  ahead = dent.add(direction)
  leads_inside = turn(previous, dent, ahead) > 0 or turn(dent, next, ahead) > 0
  split(ring, if leads_inside { direction } else { direction.neg() })
}

// A cut from the middle tends to halve the work that's left.
fn from_middle_dent(outline: [Point]) -> List<Point>? {
  all = dents(outline)
  starting_at(outline, try all.get(all.size / 2))
}

// The cuts that leave no dent at the first corner: those that carry on one of its sides, and those
// between them that aim at another corner.
fn ways_out_of_dent(ring: [Point]) -> List<Point> {
  [dent, next, .., previous] = ring else panic("an outline has three corners")
  aims = ring.filter(corner => turn(previous, dent, corner) > 0 and turn(dent, next, corner) > 0)
  aims.map(corner => corner.sub(dent)) + [dent.sub(previous), dent.sub(next)]
}

// Cuts from the first corner until the cut meets the outline. `direction` has to lead inside.
fn split(ring: [Point], direction: Point) -> (List<Point>, List<Point>) {
  start = ring.first() else panic("an outline has corners")
  ahead = start.add(direction)
  hands = ring.map(corner => turn(start, ahead, corner))

  var nearest: (Int, Point, Rational)? = none
  for at in 1..ring.size {
    next = (at + 1) % ring.size
    if hands[at] != 0 and hands[at].sign() != -hands[next].sign() { continue }
    end = meeting(start, direction, ring[at], ring[next]) else ring[at]
    distance = end.sub(start).dot(direction)
    if distance.sign() <= 0 { continue }
    if nearest is some((_, _, shortest)) and not distance.is_below(shortest) { continue }
    nearest = (at, end, distance)
  }

  (side, end, _) = nearest else panic("a cut that leads inside meets the outline")
  (
    without_straight_corners(ring[..side + 1] + [end]),
    without_straight_corners([start, end] + ring[side + 1..]),
  )
}

// Where the line through `a` and `b` meets the line along `direction` through `start`. Returns none
// if they're parallel.
fn meeting(start: Point, direction: Point, a: Point, b: Point) -> Point? {
  side = b.sub(a)
  climb = side.cross(direction)
  if climb.is_zero() { return none }
  a.add(side.times(start.sub(a).cross(direction).div(climb)))
}
