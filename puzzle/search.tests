import ../test/support/shapes { points }

test "the search stops when either allowance runs out" {
  (letter, bar) = (points("0,0 2,0 2,1 1,1 1,2 0,2"), points("0,0 3,0 3,1 0,1"))
  expect searched(letter, bar, none, Budget(effort: 10_000))?.size == 2
  expect searched(letter, bar, none, each(Budget(effort: 1), Budget(steps: 1))) is none
}
