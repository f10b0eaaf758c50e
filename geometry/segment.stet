// Line segments, and whether two of them meet.

part proofs/segment

import ./plane { Spot, coincide, leftness, lies_on, precedes, rise, run }
import ./point { Point, turn }
import ./rational { in_full }

pub data Segment { start: Point, end: Point }

pub Segment is Shown {
  fn text(self) -> LogLine {
    "from ({in_full(@start.x)}, {in_full(@start.y)}) to ({in_full(@end.x)}, {in_full(@end.y)})"
  }
}

// Returns the sides of a closed outline, the last of which leads back to the first corner.
pub fn sides(corners: [Point]) -> List<Segment> {
  claim result.size == corners.size
  claim every at, side in result { side == side_at(corners, at) }

  List.filled_by(corners.size, at => Segment {
    start: corners[at],
    end: corners[if at + 1 < corners.size { at + 1 } else { 0 }],
  })
}

pub spec fn side_at(corners: [Point], at: Int) -> Segment {
  require 0 <= at < corners.size

  Segment { start: corners[at], end: corners[after(at, corners.size)] }
}

// The next position round a ring.
pub spec fn after(at: Int, size: Int) -> Int {
  if at + 1 < size { at + 1 } else { 0 }
}

pub spec fn Segment.has(self, spot: Spot) -> Bool { lies_on(@start.spot(), @end.spot(), spot) }

pub fn Segment.direction(self) -> Point { @end.sub(@start) }

// Returns the same segment with its ends in the order of `Point.is_before`.
pub fn Segment.rightward(self) -> Segment {
  claim result.is_span_of(self)

  if @end.is_before(@start) { Segment { start: @end, end: @start } } else { self }
}

pub spec fn Segment.is_span_of(self, side: Segment) -> Bool {
  self
    == if precedes(side.end.spot(), side.start.spot()) {
      Segment { start: side.end, end: side.start }
    } else {
      side
    }
}

// True if two segments share a point, even if it's only an end.
pub fn Segment.meets(self, other: Segment) -> Bool {
  claim result == any spot: Spot { @has(spot) and other.has(spot) }

  proof meeting_is_decided(self, other)

  // The first four tests settle segments that are in line. They're also much cheaper than the rest.
  not @is_wholly_before(other)
    and not other.is_wholly_before(self)
    and not @is_wholly_below(other)
    and not other.is_wholly_below(self)
    and @reaches_line_of(other)
    and other.reaches_line_of(self)
}

// True if a segment that starts at this one's end shares more than that point with it.
pub fn Segment.is_doubled_by(self, next: Segment) -> Bool {
  proved require next.start == @end
  claim result == any spot: Spot {
    @has(spot) and next.has(spot) and not coincide(spot, @end.spot())
  }

  proof doubling_is_decided(@start.spot(), @end.spot(), next.end.spot())
  (@start.is_before(@end) and next.end.is_before(@end)
      or @end.is_before(@start) and @end.is_before(next.end))
    and turn(@start, @end, next.end) == 0
}

fn Segment.is_wholly_before(self, other: Segment) -> Bool {
  claim result == all_precede(@start.spot(), @end.spot(), other.start.spot(), other.end.spot())

  @start.is_before(other.start)
    and @start.is_before(other.end)
    and @end.is_before(other.start)
    and @end.is_before(other.end)
}

fn Segment.is_wholly_below(self, other: Segment) -> Bool {
  claim result == all_below(@start.spot(), @end.spot(), other.start.spot(), other.end.spot())

  proof {
    @start.compares_by_place(other.start)
    @start.compares_by_place(other.end)
    @end.compares_by_place(other.start)
    @end.compares_by_place(other.end)
  }

  @start.y.is_below(other.start.y)
    and @start.y.is_below(other.end.y)
    and @end.y.is_below(other.start.y)
    and @end.y.is_below(other.end.y)
}

fn Segment.reaches_line_of(self, other: Segment) -> Bool {
  claim result == reaches(@start.spot(), @end.spot(), other.start.spot(), other.end.spot())

  start_side = turn(other.start, other.end, @start)
  start_side == 0 or start_side != turn(other.start, other.end, @end)
}
