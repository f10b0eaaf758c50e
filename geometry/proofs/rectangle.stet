// An upright rectangle's corners, and its area.

part of rectangle

proof fn corners_are_fixed(one: [Point], other: [Point], width: Rational, height: Rational) {
  require is_upright(one, width, height), is_upright(other, width, height)
  claim one == other

  one[0].x.equals_by_value(other[0].x)
  one[0].y.equals_by_value(other[0].y)
  one[1].y.equals_by_value(other[1].y)
  one[3].x.equals_by_value(other[3].x)
}

proof fn area_is_product(corners: [Point], width: Rational, height: Rational) {
  spec area = width.ratio().times(height.ratio())

  require is_upright(corners, width, height), width.top() > 0, height.top() > 0

  claim exact_signed_area(corners).equals(area) and exact_signed_area(corners).top > 0

  // The two sides that touch (0, 0) add nothing, and each of the others adds the area.
  add_side(corners, 0, 0, 0, area.bottom)
  add_side(corners, 1, 0, area.top, area.bottom)
  add_side(corners, 2, area.top, area.top, area.bottom)
  add_side(corners, 3, 2 * area.top, 0, area.bottom)
  ratio.signs_agree(exact_signed_area(corners), area)
}

proof fn add_side(corners: [Point], at: Int, so_far: Int, top: Int, bottom: Int) {
  require corners.size == 4,
    0 <= at < 4,
    shoelace(corners, at).equals(Ratio { top: so_far, bottom })
  require determinant(corners[at], corners[(at + 1) % 4]).equals(Ratio { top, bottom })
  claim shoelace(corners, at + 1).equals(Ratio { top: so_far + top, bottom })
}
