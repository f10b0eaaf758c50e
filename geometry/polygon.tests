import random
import ../test/support/model { Cell, is_simple, plain_area }
import ../test/support/random_shapes { random_outline, random_skew }
import ./segment { sides }

fn area_of(text: Str) -> Text { "{Polygon.parse(text).area()}" }

test area_of {
  "0,0 4,0 0,3"             => "6"
  "0,0 0,3 4,0"             => "6"
  "0,0 2,0 2,1 1,1 1,2 0,2" => "3"
  "-1/3,0 0,0 0,0.2"        => "1/30"
}

test "one shape is one value, however it's written" {
  square = Polygon.parse("0,0 2,0 2,2 0,2")
  expect square.corners == [Point(0, 0), Point(2, 0), Point(2, 2), Point(0, 2)]
  text = each("2,2 2,0 0,0 0,2", "0,0 2,0 2,2 0,2 0,0", "1,0 2,0 2,0 2,1 2,2\n0,2 0,0")
  expect Polygon.parse(text) == square
}

test "too few corners are refused" {
  expect Polygon.parse(each("", "1,1", "1,1 1,1 1,1", "0,0 1,1 0,0")) fails :too_few_corners
}

test "an outline that crosses or touches itself is refused" {
  text = each(
    "0,0 2,2 2,0 0,2",          // a bow tie
    "0,0 1,1 2,2",              // flat
    "0,0 4,0 4,4 2,0 0,4",      // a corner on a side
    "0,0 2,0 1,1 2,2 0,2 1,1",  // a corner that's visited twice
    "0,0 2,0 3,0 2,0 2,2",      // a spike
    "0,0 1,0 0,1 0,0 1,0 0,1",  // twice round
  )
  expect Polygon.parse(text) fails :sides_meet(_, _)
}

test "a refusal says where the fault is" {
  message = "{Polygon.parse("0,0 2,2 2,0 0,2").area()}" catch e { "{e}" }
  expect message
    == "the polygon isn't simple: its side from (0, 0) to (2, 2) meets its side from (2, 0) to (0, 2)"
  expect Polygon.parse("0,0 1;0 0,1") fails :not_a_point("1;0")
}

test "a word that isn't a point is quoted, and cut short after 1,000 letters" {
  word = "x".repeat(1_000)
  (extra, ending) = each(("", ""), ("x", "..."))
  message = "{Polygon.parse("0,0 {word}{extra} 0,1").area()}" catch e { "{e}" }
  expect message == "\"{word}{ending}\" isn't a point, such as 3,-1/2 or 0.25,4"
}

test "every outline of 3 to 5 corners on a small grid is judged as a plain model judges it" {
  count = each(3, 4, 5)
  for code in 0..9.pow(count) {
    cells = List.filled_by(count, at => code / 9.pow(at) % 9)
    if List.filled_by(count, at => cells[at] == cells[(at + 1) % count]).has(true) { continue }

    corners = cells.map(cell => (cell % 3, cell / 3))
    outline = corners.map(((x, y)) => Point(x, y))
    if is_simple(corners) {
      expect Polygon.new(outline).area().sign() == 1
    } else {
      expect Polygon.new(outline) fails :sides_meet(_, _)
    }
  }
}

// A simple outline with dozens of corners, many of them in line if the grid is small.
fn large_outline(edit rng: random.Rng) -> List<Cell> {
  grid = 5 + rng.below(20)
  random_outline(edit rng, grid, tries: 400)
}

test "a large outline with one corner moved is judged as the plain model judges it" (seed: u32) {
  var rng = random.new(seed)
  simple = large_outline(edit rng)
  skew = random_skew(edit rng)
  for _ in 0..8 {
    var cells = copy simple
    at = rng.below(cells.size)
    cells[at] = (cells[at].0 + rng.below(5) - 2, cells[at].1 + rng.below(5) - 2)
    outline = skew.place(cells)
    if is_simple(cells) {
      expect Polygon.new(outline).area() == plain_area(outline).abs()
    } else {
      expect Polygon.new(outline) fails :sides_meet(_, _)
    }
  }
}

test "a large simple outline is accepted, and gives one value however it's written" (seed: u32) {
  var rng = random.new(seed)
  cells = large_outline(edit rng)
  outline = random_skew(edit rng).place(cells)
  polygon = Polygon.new(outline)
  expect polygon.area() == plain_area(outline).abs()
  expect plain_area(polygon.corners) == polygon.area()
  for at, corner in polygon.corners {
    expect outline.has(corner) and turn_at(polygon.corners, at) != 0
    expect not corner.is_before(polygon.corners[0])
  }

  // This repeats some corners, and puts others in along the sides.
  var padded = List<Point>()
  for side in sides(outline) {
    for third in 0..=rng.below(4) {
      padded.push(side.start.add(side.direction().times(Rational(third, 3))))
    }
  }

  start = rng.below(padded.size)
  rewritten = padded[start..] + padded[..=start]
  expect Polygon.new(rewritten) == polygon and Polygon.new(rewritten.reversed()) == polygon
}
