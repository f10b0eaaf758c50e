// Line segments, and whether two of them meet.

import ./point { Point, turn }

pub data Segment { start: Point, end: Point }

pub Segment is Shown {
  fn text(self) -> LogLine { "from ({@start.x}, {@start.y}) to ({@end.x}, {@end.y})" }
}

// Returns the sides of a closed outline, the last of which leads back to the first corner.
pub fn sides(corners: [Point]) -> List<Segment> {
  List.filled_by(corners.size, at => Segment {
    start: corners[at],
    end: corners[(at + 1) % corners.size],
  })
}

pub fn Segment.direction(self) -> Point { @end.sub(@start) }

// Returns the same segment with its ends in the order of `Point.is_before`.
pub fn Segment.rightward(self) -> Segment {
  if @end.is_before(@start) { Segment { start: @end, end: @start } } else { self }
}

// True if two segments share a point, even if it's only an end.
pub fn Segment.meets(self, other: Segment) -> Bool {
  // The first four tests settle segments that are in line. They're also much cheaper than the rest.
  not @is_wholly_before(other)
    and not other.is_wholly_before(self)
    and not @is_wholly_below(other)
    and not other.is_wholly_below(self)
    and @reaches_line_of(other)
    and other.reaches_line_of(self)
}

fn Segment.is_wholly_before(self, other: Segment) -> Bool {
  @start.is_before(other.start)
    and @start.is_before(other.end)
    and @end.is_before(other.start)
    and @end.is_before(other.end)
}

fn Segment.is_wholly_below(self, other: Segment) -> Bool {
  @start.y.is_below(other.start.y)
    and @start.y.is_below(other.end.y)
    and @end.y.is_below(other.start.y)
    and @end.y.is_below(other.end.y)
}

fn Segment.reaches_line_of(self, other: Segment) -> Bool {
  turn(other.start, other.end, @start) * turn(other.start, other.end, @end) <= 0
}
