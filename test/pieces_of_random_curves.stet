// Draws rounded shapes of up to 100 corners. Whatever their corners, symmetry or dents, the pieces
// that they take to become a rectangle have to be in proportion to the corners.

import dissect { Polygon, Rational, rectangle_for }
import random
import ./support/shapes { curve }
import ./support/timing { check_circle, cut_in_time }

const draws = 8

// An oval, an egg, a peanut or a flower, at any tilt.
fn rounded_shape(edit rng: random.Rng, corners: Size) -> Polygon {
  (lobes, depth) = (F64(rng.below(6)), 0.1 + rng.float() / 5.0)
  (stretch, tilt) = (1.0 + rng.float() / 2.0, 6.0 * rng.float())
  curve(corners, angle => {
    radius = 1.0 + depth * (lobes * angle).cos()
    (stretch * radius * (angle + tilt).cos(), radius * (angle + tilt).sin())
  })
}

fn main() {
  for seed in 0..draws {
    var rng = random.new(u64(seed))

    // Each draw has its own range of sizes.
    (corners, width) = (13 + 11 * seed + rng.below(11), 1 + rng.below(3))
    check_circle(corners, width, most: 5 * corners)

    shape = rounded_shape(edit rng, corners)
    rectangle = rectangle_for(shape, Rational(width))
    (first, second) = if seed % 2 == 0 { (shape, rectangle) } else { (rectangle, shape) }
    cut_in_time("shape {seed}, of {corners} corners", first, second).check_at_most(8 * corners)
  }
}
