// The two ways in which a piece may move.

part proofs/motion

import ./point { Point }
import ./ratio { Ratio, equality_carries, sums_agree }
import ./rational { Rational }

// `shift` slides every point by a vector, and `half_turn` turns the plane by 180° about a center.
pub type Motion = shift(Point) | half_turn(Point)

pub Motion is Shown {
  fn text(self) -> Text {
    match self {
      :shift(offset) => "shift by {offset}"
      :half_turn(center) => "half turn about {center}"
    }
  }
}

// True if this motion takes `start` exactly to `end`.
pub spec fn Motion.carries(self, start: Point, end: Point) -> Bool {
  match self {
    :shift(offset) => end.x.is_exactly(start.x.ratio().plus(offset.x.ratio()))
      and end.y.is_exactly(start.y.ratio().plus(offset.y.ratio()))
    :half_turn(center) => end.x.is_exactly(exact_opposite(start.x, center.x))
      and end.y.is_exactly(exact_opposite(start.y, center.y))
  }
}

pub fn Motion.apply(self, point: Point) -> Point {
  claim @carries(point, result)

  match self {
    :shift(offset) => point.add(offset)
    :half_turn(center) => Point { x: opposite(point.x, center.x), y: opposite(point.y, center.y) }
  }
}

// The number that's as far beyond `center` as `number` is before it.
pub spec fn exact_opposite(number: Rational, center: Rational) -> Ratio {
  center.ratio().plus(center.ratio().minus(number.ratio()))
}

fn opposite(number: Rational, center: Rational) -> Rational {
  claim result.is_exactly(exact_opposite(number, center))

  gap = center.sub(number)
  proof sums_agree(
    center.ratio(),
    gap.ratio(),
    center.ratio(),
    center.ratio().minus(number.ratio()),
  )
  center.add(gap)
}

// Returns the motion that undoes this one.
pub fn Motion.inverse(self) -> Motion {
  claim every point: Point { result.apply(@apply(point)) == point } by {
    // Each case has its own lemma, which holds for one coordinate at a time.
    cases self
    if self is :shift(offset) {
      shift_is_undone(point.x, offset.x)
      shift_is_undone(point.y, offset.y)
    }

    if self is :half_turn(center) {
      turn_is_undone(point.x, center.x)
      turn_is_undone(point.y, center.y)
    }
  }

  match self {
    :shift(offset) => :shift(offset.neg())
    :half_turn(_) => self
  }
}

// Returns the one motion that has the effect of this one followed by `next`.
pub fn Motion.then(self, next: Motion) -> Motion {
  claim every point: Point { result.apply(point) == next.apply(@apply(point)) } by {
    // Each pair of cases has its own lemma.
    cases self, next
    if self is :shift(a) and next is :shift(b) {
      shift_then_shift(point.x, a.x, b.x)
      shift_then_shift(point.y, a.y, b.y)
    }

    if self is :shift(a) and next is :half_turn(b) {
      shift_then_turn(point.x, a.x, b.x)
      shift_then_turn(point.y, a.y, b.y)
    }

    if self is :half_turn(a) and next is :shift(b) {
      turn_then_shift(point.x, a.x, b.x)
      turn_then_shift(point.y, a.y, b.y)
    }

    if self is :half_turn(a) and next is :half_turn(b) {
      turn_then_turn(point.x, a.x, b.x)
      turn_then_turn(point.y, a.y, b.y)
    }
  }

  match (self, next) {
    (:shift(first), :shift(second)) => :shift(first.add(second))
    (:shift(offset), :half_turn(center)) => :half_turn(center.sub(offset.half()))
    (:half_turn(center), :shift(offset)) => :half_turn(center.add(offset.half()))
    (:half_turn(first), :half_turn(second)) => :shift(second.add(second).sub(first.add(first)))
  }
}
