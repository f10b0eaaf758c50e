// Draws pairs of shapes with up to 100 corners, and holds each puzzle cut to its five seconds. Give
// it a number to try that many pairs.

import dissect { Point, Polygon, Rational }
import random
import ./support/shapes { band, comb, quarter_turn, with_area }
import ./support/timing { cut_in_time }

const usual_pairs = 10

// Both edges go up and down at random, and never meet.
fn saw(edit rng: random.Rng, bends: Size, height: Int) -> Polygon {
  var lower = List<Point>(), upper = List<Point>()
  for at in 0..bends {
    lower.push(Point(at, -(at % 2) * (1 + rng.below(height))))
    upper.push(Point(at, 1 + at % 2 * (1 + rng.below(height))))
  }

  Polygon(lower + upper.reversed())
}

fn jagged(edit rng: random.Rng, corners: Size) -> Polygon {
  height = 2 + rng.below(40)
  match rng.below(3) {
    0 => band(corners / 2, height, 1 + rng.below(height))
    1 => comb(corners / 4, height)
    else => saw(edit rng, corners / 2, height)
  }
}

// The kinds of pair take turns, so that a few pairs have them all.
fn draw_pair(seed: Size) -> (Polygon, Polygon) {
  var rng = random.new(u64(seed))
  corners = 12 + rng.below(if seed % 5 == 0 { 49 } else { 89 })
  first = jagged(edit rng, corners)
  width = 1 + rng.below(corners)
  second = match seed % 5 {
    0 | 1 => quarter_turn(first)
    2 => quarter_turn(with_area(jagged(edit rng, 8 + rng.below(40)), first.area(), along: :y))
    3 => dissect.rectangle_for(first, Rational(width))
    else =>
      with_area(Polygon([Point(0, 0), Point(2 * width, 0), Point(1, 1)]), first.area(), along: :y)
  }

  if rng.below(2) == 0 { (first, second) } else { (second, first) }
}

fn main() {
  for seed in 0..(Env.args().first()?.to_int() else usual_pairs) {
    (first, second) = draw_pair(seed)
    name = "pair {seed}, of {first.corners.size} and {second.corners.size} corners"
    _ = cut_in_time(name, first, second)
  }
}
