// Figures that cross often, and that the search still has to find few pieces for.

import dissect { Rational, rectangle_for }
import ./support/shapes { band, comb, quarter_turn, spiral }
import ./support/timing { cut_in_time }

fn main() {
  (steep, long) = (band(10, 9, 3), band(50, 1, 1))
  cut_in_time("steep band", steep, rectangle_for(steep, Rational(5))).check_at_most(28)
  cut_in_time("long band", long, rectangle_for(long, Rational(49))).check_at_most(50)

  // Its first moves alone would use up the budget.
  cut_in_time("spiral", quarter_turn(spiral(24)), spiral(24)).check_at_most(31)

  // The budget runs out on these, so their counts depend on where the search stops.
  (tall, toothed) = (band(16, 15, 5), comb(15, 29))
  cut_in_time("tall band", tall, rectangle_for(tall, Rational(9))).check_exactly(43)
  cut_in_time("comb", toothed, rectangle_for(toothed, Rational(20))).check_exactly(46)
}
