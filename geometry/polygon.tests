fn area_of(text: Str) -> Text { "{Polygon.parse(text).area()}" }

test area_of {
  "0,0 4,0 0,3"             => "6"
  "0,0 0,3 4,0"             => "6"
  "0,0 2,0 2,1 1,1 1,2 0,2" => "3"
  "-1/3,0 0,0 0,0.2"        => "1/30"
}

test "one shape is one value, however it's written" {
  square = Polygon.parse("0,0 2,0 2,2 0,2")
  expect square.corners == [Point(0, 0), Point(2, 0), Point(2, 2), Point(0, 2)]
  text = each("2,2 2,0 0,0 0,2", "0,0 2,0 2,2 0,2 0,0", "1,0 2,0 2,0 2,1 2,2\n0,2 0,0")
  expect Polygon.parse(text) == square
}

test "too few corners are refused" {
  expect Polygon.parse(each("", "1,1", "1,1 1,1 1,1", "0,0 1,1 0,0")) fails :too_few_corners
}

test "an outline that crosses or touches itself is refused" {
  text = each(
    "0,0 2,2 2,0 0,2",          // a bow tie
    "0,0 1,1 2,2",              // flat
    "0,0 4,0 4,4 2,0 0,4",      // a corner on a side
    "0,0 2,0 1,1 2,2 0,2 1,1",  // a corner that's visited twice
    "0,0 2,0 3,0 2,0 2,2",      // a spike
    "0,0 1,0 0,1 0,0 1,0 0,1",  // twice round
  )
  expect Polygon.parse(text) fails :sides_meet(_, _)
}

test "a refusal says where the fault is" {
  message = "{Polygon.parse("0,0 2,2 2,0 0,2").area()}" catch e { "{e}" }
  expect message
    == "the polygon isn't simple: its side from (0, 0) to (2, 2) meets its side from (2, 0) to (0, 2)"
  expect Polygon.parse("0,0 1;0 0,1") fails :not_a_point("1;0")
}

// Unless an end of one side lies on the other, this solves `a + s (b - a) = c + t (d - c)`.
fn share_a_point(a: (Int, Int), b: (Int, Int), c: (Int, Int), d: (Int, Int)) -> Bool {
  if lies_on(a, c, d) or lies_on(b, c, d) or lies_on(c, a, b) or lies_on(d, a, b) { return true }
  bottom = (b.0 - a.0) * (d.1 - c.1) - (b.1 - a.1) * (d.0 - c.0)
  s = ((c.0 - a.0) * (d.1 - c.1) - (c.1 - a.1) * (d.0 - c.0)) * bottom.sign()
  t = ((c.0 - a.0) * (b.1 - a.1) - (c.1 - a.1) * (b.0 - a.0)) * bottom.sign()
  0 < s < bottom.abs() and 0 < t < bottom.abs()
}

fn lies_on(p: (Int, Int), a: (Int, Int), b: (Int, Int)) -> Bool {
  (p.0 - a.0) * (b.1 - a.1) == (p.1 - a.1) * (b.0 - a.0)
    and min(a.0, b.0) <= p.0 <= max(a.0, b.0)
    and min(a.1, b.1) <= p.1 <= max(a.1, b.1)
}

// A plain model, in whole numbers, which compares every pair of sides.
fn is_simple(corners: [(Int, Int)]) -> Bool {
  count = corners.size
  for i in 0..count {
    (a, b, next) = (corners[i], corners[(i + 1) % count], corners[(i + 2) % count])
    if lies_on(next, a, b) or lies_on(a, b, next) { return false }
    for j in i + 2..i + count - 1 {
      if share_a_point(a, b, corners[j % count], corners[(j + 1) % count]) { return false }
    }
  }

  true
}

test "every outline of 3 to 5 corners on a small grid is judged as a plain model judges it" {
  count = each(3, 4, 5)
  for code in 0..9.pow(count) {
    cells = List.filled_by(count, at => code / 9.pow(at) % 9)
    if List.filled_by(count, at => cells[at] == cells[(at + 1) % count]).has(true) { continue }

    corners = cells.map(cell => (cell % 3, cell / 3))
    outline = corners.map(((x, y)) => Point(x, y))
    if is_simple(corners) {
      expect Polygon.new(outline).area().sign() == 1
    } else {
      expect Polygon.new(outline) fails :sides_meet(_, _)
    }
  }
}
