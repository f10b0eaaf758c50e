// The prices decide where the search stops, so these tests hold each of them still.

test "rounds, rankings and attempts cost effort" {
  var budget = Budget(effort: 1_000, steps: 5)
  budget.pay_for_round()
  expect budget.effort == 999
  budget.pay_for_ranking(moves: 10)
  expect budget.effort == 959
  budget.pay_for_attempt(3, 5)
  expect budget == Budget(effort: 924, steps: 5)
}

test "votes, borders and stretches cost steps" {
  var budget = Budget(effort: 5, steps: 10_000)
  expect budget.pay_for_votes(3, 5) and budget.steps == 9_820
  expect budget.pay_for_border(6, 7) and budget.steps == 9_648
  expect budget.pay_for_stretch(corners: 80, edges: 1_000)
  expect budget == Budget(effort: 5, steps: 5_448) and budget.reserve() == 2_724
}
