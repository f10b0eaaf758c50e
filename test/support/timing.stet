// Holds a puzzle cut to its five seconds, for the scripts.

import dissect { Polygon, Rational, TooManyPieces, rectangle_for }
import tasks
import ./model { plainly_dissects }
import ./shapes { circle }

// `stet test` builds a script to run up to four times slower than `stet build` does.
const patience = 20s

// The pieces that each cut takes, or none if it's refused for the default limit.
pub data Counts { ordinary: Size?, puzzle: Size? }

// Fails if the puzzle cut takes too much longer than the ordinary cut, and panics if it's wrong.
pub fn count_in_time(name: Str, first: Polygon, second: Polygon) -> Counts {
  start = Clock.monotonic()
  ordinary = some(dissect.cut(first, second).size) catch TooManyPieces(_) { none }
  middle = Clock.monotonic()
  found = tasks.isolated(limits: tasks.Limits { cpu: :total(middle - start + patience) }, () => {
    some(dissect.puzzle_cut(first, second)) catch TooManyPieces(_) { none }
  })

  answer = if found is some(pieces) { "{pieces.size} pieces" } else { "refused" }
  Console.print("{name}: {answer} in {Clock.monotonic() - middle}")
  if found is some(pieces) and not plainly_dissects(pieces, first, second) {
    panic("the plain model rejects the {name}")
  }

  counts = Counts { ordinary, puzzle: found?.size }
  if ordinary is some(most) { counts.check_at_most(most) }
  counts
}

pub fn Counts.check_at_most(self, most: Int) {
  if not (@puzzle is some(count) and count <= most) {
    panic("it should take at most {most} pieces")
  }
}

pub fn Counts.check_exactly(self, count: Size) {
  if @puzzle != count { panic("it should take {count} pieces") }
}

// Cuts a circle to and from its rectangle of this width.
pub fn check_circle(corners: Size, width: Int, most: Int) {
  shape = circle(corners)
  rectangle = rectangle_for(shape, Rational(width))
  count_in_time("circle of {corners} to width {width}", shape, rectangle).check_at_most(most)
  count_in_time("circle of {corners} from width {width}", rectangle, shape).check_at_most(most)
}
