fn right_triangle(leg: Int) -> Triangle {
  Triangle.of(Point(0, 0), Point(leg, 0), Point(0, leg)) else panic("it turns left")
}

test "the base for a large triangle and a small one is between their sizes" {
  base = most_promising([right_triangle(1), right_triangle(10_000)])
  squared = base.dot(base)
  expect Rational(30 * 30).is_below(squared) and squared.is_below(Rational(300 * 300))
}
