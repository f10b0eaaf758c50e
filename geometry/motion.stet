// The two ways in which a piece may move.

import ./point { Point }

// `shift` slides every point by a vector, and `half_turn` turns the plane by 180° about a center.
pub type Motion = shift(Point) | half_turn(Point)

pub Motion is Shown {
  fn text(self) -> Text {
    match self {
      :shift(offset) => "shift by {offset}"
      :half_turn(center) => "half turn about {center}"
    }
  }
}

pub fn Motion.apply(self, point: Point) -> Point {
  match self {
    :shift(offset) => point.add(offset)
    :half_turn(center) => center.add(center).sub(point)
  }
}

// Returns the motion that undoes this one.
pub fn Motion.inverse(self) -> Motion {
  match self {
    :shift(offset) => :shift(offset.neg())
    :half_turn(_) => self
  }
}

// Returns the one motion that has the effect of this one followed by `next`.
pub fn Motion.then(self, next: Motion) -> Motion {
  match (self, next) {
    (:shift(first), :shift(second)) => :shift(first.add(second))
    (:shift(offset), :half_turn(center)) => :half_turn(center.sub(offset.half()))
    (:half_turn(center), :shift(offset)) => :half_turn(center.add(offset.half()))
    (:half_turn(first), :half_turn(second)) => :shift(second.add(second).sub(first.add(first)))
  }
}
