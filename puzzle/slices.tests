import ../test/support/model { plainly_tiles }
import ../test/support/random_shapes { random_polygon }
import ../test/support/shapes { with_area }
import ./pieces { undone }

const goals: List<Text> = ["0,0 4,0 1,3", "0,0 5,0 3,2 1,2", "0,0 2,1 1,3 -1,2", "0,0 3,0 3,2 0,2"]

test "any shape is sliced into any kind of block" (seed: u32) {
  first = random_polygon(seed)
  if is_block(first.corners) { return }
  second = with_area(Polygon.parse(goals[Int(seed) % goals.size]), first.area(), along: :x)
  cut = sliced(first, second) else panic("neither shape is thin")
  expect plainly_tiles(second, cut.map(fragment => fragment.corners))
  expect plainly_tiles(first, undone(cut).map(fragment => fragment.corners))
}

test "slicing is given up if it would take thousands of pieces" {
  letter = Polygon.parse("0,0 2,0 2,1 1,1 1,2 0,2")
  expect sliced(letter, Polygon.parse("0,0 3000,0 3000,0.001 0,0.001")) is none
}
