import ../geometry/polygon { Polygon }
import ../test/support/model { plainly_tiles }
import ../test/support/shapes { points }

// The parts tile `after`, and their motions, run backward, make them tile `before`.
fn rearranges(before: Str, steps: [Step], after: Str) -> Bool {
  shape = Polygon.parse(before)
  parts = follow(Fragment.at_rest(shape.corners), steps, 100)
  sources = parts.map(part => part.corners.map(corner => part.motion.inverse().apply(corner)))
  plainly_tiles(shape, sources)
    and plainly_tiles(Polygon.parse(after), parts.map(part => part.corners))
}

fn fold_at_height_one() -> Step { :fold(Gauge(Point(0, 1), Point(-1, 0)), Point(1, 1)) }

fn wrap_to_width_one() -> Step { :wrap(Gauge(Point(0, 0), Point(0, 1)), Point(1, 0)) }

test "a fold turns only what's above its line" {
  expect rearranges("0,0 2,0 0,2", [fold_at_height_one()], "0,0 2,0 2,1 0,1")
  expect rearranges("0,0 2,0 0,1", [fold_at_height_one()], "0,0 2,0 0,1")
  expect rearranges("0,1 1,1 0,2", [fold_at_height_one()], "2,1 1,1 2,0")
}

test "a wrap straightens a parallelogram that leans either way" {
  leaning = each("0,0 1,0 7/2,1 5/2,1", "0,0 1,0 -2,1 -3,1", "4,0 5,0 5,1 4,1")
  expect rearranges(leaning, [wrap_to_width_one()], "0,0 1,0 1,1 0,1")
}

test "motions add up over several steps" {
  steps = [Step.move(:shift(Point(-5, -5))), fold_at_height_one(), :move(:half_turn(Point(0, 0)))]
  expect rearranges("5,5 7,5 5,7", steps, "0,0 -2,0 -2,-1 0,-1")
}

test "a step fails exactly when its parts don't fit" {
  leaning = Fragment.at_rest(points("0,0 1,0 4,1 3,1"))
  expect follow(leaning, [wrap_to_width_one()], 4).size == 4
  expect follow(leaning, [wrap_to_width_one()], 3) fails NoRoom {}
  expect follow(Fragment.at_rest(points("0,0 2,0 0,2")), [fold_at_height_one()], 1) fails NoRoom {}
}

test "a sliver that would take 10^30 slices fails at once" {
  sliver = Fragment.at_rest(points("0,0 1,0 1{"0".repeat(30)},1"))
  expect follow(sliver, [wrap_to_width_one()], 1_000_000_000) fails NoRoom {}
}
