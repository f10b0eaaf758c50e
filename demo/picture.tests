import dissect { Polygon }

test "each piece is drawn in both shapes, at one scale" {
  pieces = dissect.cut(Polygon.parse("0,0 4,0 1,2"), Polygon.parse("5,0 7,0 7,2 5,2"))
  svg = draw(pieces).text()
  expect svg.count("<polygon") == 2 * pieces.size
  expect svg.contains(`viewBox="0 0 680 240"`)

  // The triangle's tip is at the top, and the square ends at the right margin.
  expect svg.contains("120.00,20.00") and svg.contains("660.00,220.00")
}
