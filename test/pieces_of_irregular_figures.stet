// Figures that no promise covers, and that are too slow for a plain test. Each has to take few
// pieces, of which no two could be joined, and the same ones under the lowest limit.

import dissect { Polygon }
import ./support/model { has_joinable_pair }
import ./support/shapes { with_area }
import ./support/timing { cut_in_time }

fn check_figure(name: Str, outline: Str, goal: Str, most: Int) {
  first = Polygon.parse(outline)
  second = with_area(Polygon.parse(goal), first.area(), along: :y)
  cuts = cut_in_time(name, first, second)
  cuts.check_at_most(most)

  pieces = cuts.puzzle else panic("the {name} is refused")
  if has_joinable_pair(pieces) { panic("two pieces of the {name} could be joined") }
  if dissect.puzzle_cut(first, second, max_pieces: pieces.size) != pieces {
    panic("the limit changes the pieces of the {name}")
  }
}

fn main() {
  check_figure("star", "2,0 5,2 8,0 7,4 10,6 6,6 5,10 4,6 0,6 3,4", "0,0 6,0 6,1 0,1", most: 7)
  check_figure(
    "diamond",
    "2,0 3,0 3,1 4,1 4,2 5,2 5,3 4,3 4,4 3,4 3,5 2,5 2,4 1,4 1,3 0,3 0,2 1,2 1,1 2,1",
    "0,0 3,2 1,5 -2,3",
    most: 8,
  )

  blot =
    "0,0 3,1 5,-1 8,1 11,0 10,3 13,5 10,7 12,10 8,9 7,13 5,10 2,12 2,8 -1,9 0,6 -3,5 0,4 -2,2 1,2"
  check_figure("blot", blot, "0,0 10,0 10,1 0,1", most: 25)
  check_figure("heptagon", "0,0 5,-1 9,2 8,6 5,8 1,7 -2,3", "0,0 7,0 7,1 0,1", most: 17)
}
