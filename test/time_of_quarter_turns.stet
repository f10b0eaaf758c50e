// A zigzag or a comb crosses its own quarter turn hundreds of times, which makes the search slow.

import dissect { Polygon }
import ./support/shapes { band, comb, quarter_turn }
import ./support/timing { Cuts, cut_in_time }

fn count_turned(name: Str, shape: Polygon) -> Cuts { cut_in_time(name, shape, quarter_turn(shape)) }

fn main() {
  small = count_turned("band 10, 9, 3", band(10, 9, 3))
  small.check_at_most(1_384)
  if small.ordinary != 1_384 { panic("the ordinary cut takes 1,384 pieces") }

  count_turned("band 16, 15, 5", band(16, 15, 5)).check_at_most(4_728)
  count_turned("band 20, 20, 10", band(20, 20, 10)).check_at_most(5_682)
  count_turned("comb", comb(15, 29)).check_at_most(3_166)

  // This one may be refused for the limit.
  _ = count_turned("band 30, 30, 15", band(30, 30, 15))
}
