// Holds a puzzle cut to its five seconds, for the scripts.

import dissect { Piece, Polygon, Rational, TooManyPieces, rectangle_for }
import tasks
import ./model { plainly_dissects }
import ./shapes { circle }

// `stet test` builds a script to run up to four times slower than `stet build` does. So this is a
// little stricter than five seconds. The slowest pair has taken from 4 to 9 s, by the machine.
const patience = 15s

// How many pieces the ordinary cut takes, and the puzzle cut's pieces. Either is none if it's
// refused for the default limit.
pub data Cuts { ordinary: Size?, puzzle: List<Piece>? }

// Fails if the puzzle cut takes too much longer than the ordinary cut, and panics if it's wrong.
pub fn cut_in_time(name: Str, first: Polygon, second: Polygon) -> Cuts {
  start = Clock.monotonic()
  ordinary = some(dissect.cut(first, second).size) catch TooManyPieces(_) { none }
  middle = Clock.monotonic()
  found = tasks.isolated(limits: tasks.Limits { cpu: :total(middle - start + patience) }, () => {
    some(dissect.puzzle_cut(first, second)) catch TooManyPieces(_) { none }
  })

  answer = if found is some(pieces) { "{pieces.size} pieces" } else { "refused" }
  Console.print("{name}: {answer} in {Clock.monotonic() - middle}")
  if found is some(pieces) and not plainly_dissects(pieces, first, second) {
    panic("the plain model rejects the {name}")
  }

  cuts = Cuts { ordinary, puzzle: found }
  if ordinary is some(most) { cuts.check_at_most(most) }
  cuts
}

pub fn Cuts.check_at_most(self, most: Int) {
  if not (@puzzle is some(pieces) and pieces.size <= most) {
    panic("it should take at most {most} pieces")
  }
}

pub fn Cuts.check_exactly(self, count: Size) {
  if @puzzle?.size != count { panic("it should take {count} pieces") }
}

// Cuts a circle to and from its rectangle of this width.
pub fn check_circle(corners: Size, width: Int, most: Int) {
  shape = circle(corners)
  rectangle = rectangle_for(shape, Rational(width))
  cut_in_time("circle of {corners} to width {width}", shape, rectangle).check_at_most(most)
  cut_in_time("circle of {corners} from width {width}", rectangle, shape).check_at_most(most)
}
