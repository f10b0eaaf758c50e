// Why a fraction's root is made of the roots of its top and its bottom.

part of root

proof fn roots_split(root: Rational, square: Rational) {
  require is_root(root, square.ratio())
  claim is_whole_root(root.top(), square.top()) and is_whole_root(root.bottom(), square.bottom())

  product = root.ratio().times(root.ratio())
  squares_stay_coprime(root.top(), root.bottom())
  lowest_terms_are_unique(square.top(), square.bottom(), product.top, product.bottom)
}

proof fn roots_join(root: Rational, top: Int, bottom: Int, square: Ratio) {
  spec given = Ratio { top, bottom }

  require top > 0, bottom > 0, root.is_exactly(given)
  require is_whole_root(top, square.top), is_whole_root(bottom, square.bottom)

  claim root.top() > 0 and is_root(root, square)
}
