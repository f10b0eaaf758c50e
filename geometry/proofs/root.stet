// Why a fraction's root is made of the roots of its top and its bottom.

part of root

proof fn roots_split(root: Rational, square: Rational) {
  require is_root(root, square.ratio())
  claim is_whole_root(root.top(), square.top()) and is_whole_root(root.bottom(), square.bottom())

  product = root.ratio().times(root.ratio())
  squares_stay_coprime(root.top(), root.bottom())
  lowest_terms_are_unique(square.top(), square.bottom(), product.top, product.bottom)
}

proof fn roots_join(root: Rational, top: Int, bottom: Int, square: Ratio) {
  spec given = Ratio { top, bottom }

  require top > 0, bottom > 0, root.is_exactly(given)
  require is_whole_root(top, square.top), is_whole_root(bottom, square.bottom)

  claim root.top() > 0 and is_root(root, square)

  ratio.signs_agree(root.ratio(), given)
  ratio.products_agree(root.ratio(), root.ratio(), given, given)
}

proof fn no_square_between(low: Int, number: Int, root: Int) {
  require low >= 0, low * low < number < (low + 1) * (low + 1)
  claim not is_whole_root(root, number)

  size = max(root, -root)
  prove size * size == root * root
  if size <= low {
    prove size * size <= low * low
  } else {
    prove size * size >= (low + 1) * (low + 1)
  }
}

pub proof fn root_carries(root: Rational, square: Ratio, same: Ratio) {
  require square.equals(same)
  claim is_root(root, square) == is_root(root, same)

  product = root.ratio().times(root.ratio())
  if product.equals(square) { ratio.equality_carries(product, square, same) }
  if product.equals(same) { ratio.equality_carries(product, same, square) }
}
