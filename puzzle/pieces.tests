import ../test/support/shapes { points }

// A bar that's 6 long, cut at these places.
fn bar(ends: [Int]) -> List<Fragment> {
  List.filled_by(ends.size - 1, at => {
    Fragment.at_rest(points("{ends[at]},0 {ends[at + 1]},0 {ends[at + 1]},1 {ends[at]},1"))
  })
}

test "fewer pieces are better, and then a larger smallest piece" {
  var best: List<Fragment>? = none
  cuts: List<List<Int>> = [[0, 2, 4, 6], [0, 1, 6], [0, 2, 6], [0, 5, 6], [0, 4, 6], [0, 2, 4, 6]]
  for ends in cuts { keep_better(edit best, bar(ends)) }
  expect best == bar([0, 2, 6])
}
