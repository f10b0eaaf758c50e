import ../test/support/shapes { points }

const leaning = Parallelogram { corner: Point(1, 1), along: Point(4, 0), up: Point(2, 2) }

test "its center and its counterclockwise corners are the same on either base" {
  shape = each(leaning, leaning.on_other_side())
  expect shape.center() == Point(4, 2)
  expect Parallelogram.around(Point(4, 2), shape.along, shape.up) == shape
  expect [points("1,1 5,1 7,3 3,3"), points("5,1 7,3 3,3 1,1")].has(shape.corners())
}

test "its gauge rises from 0 on the base to 1 on the top" {
  gauge = leaning.gauge()
  expect leaning.corners().map(corner => "{gauge.level(corner)}") == ["0", "0", "1", "1"]
}
