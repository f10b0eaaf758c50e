// Schoolbook fractions, which are never reduced. Claims use them to say what exact arithmetic is.

pub spec data Ratio { top: Int, bottom: Int }

pub spec fn Ratio.equals(self, other: Ratio) -> Bool {
  @bottom != 0 and other.bottom != 0 and @top * other.bottom == other.top * @bottom
}

pub spec fn Ratio.plus(self, other: Ratio) -> Ratio {
  Ratio { top: @top * other.bottom + other.top * @bottom, bottom: @bottom * other.bottom }
}

pub spec fn Ratio.minus(self, other: Ratio) -> Ratio {
  Ratio { top: @top * other.bottom - other.top * @bottom, bottom: @bottom * other.bottom }
}

pub spec fn Ratio.times(self, other: Ratio) -> Ratio {
  Ratio { top: @top * other.top, bottom: @bottom * other.bottom }
}

pub spec fn Ratio.over(self, other: Ratio) -> Ratio {
  Ratio { top: @top * other.bottom, bottom: @bottom * other.top }
}

pub spec fn Ratio.half(self) -> Ratio { Ratio { top: @top, bottom: 2 * @bottom } }

pub spec fn Ratio.abs(self) -> Ratio {
  Ratio { top: max(@top, -@top), bottom: max(@bottom, -@bottom) }
}

pub proof fn signs_agree(a: Ratio, b: Ratio) {
  require a.equals(b), a.bottom > 0, b.bottom > 0
  claim a.top.sign() == b.top.sign()
}

pub proof fn equality_carries(a: Ratio, b: Ratio, c: Ratio) {
  require a.equals(b), b.equals(c)
  claim a.equals(c)
}

// Equal operands give equal answers, so reducing along the way changes nothing.
pub proof fn sums_agree(a: Ratio, b: Ratio, same_a: Ratio, same_b: Ratio) {
  require a.equals(same_a), b.equals(same_b)
  claim a.plus(b).equals(same_a.plus(same_b))
  claim a.minus(b).equals(same_a.minus(same_b))
}

pub proof fn tops_add(a: Ratio, b: Ratio, a_top: Int, b_top: Int, bottom: Int) {
  require a.equals(Ratio { top: a_top, bottom }), b.equals(Ratio { top: b_top, bottom })
  claim a.plus(b).equals(Ratio { top: a_top + b_top, bottom })
  claim a.minus(b).equals(Ratio { top: a_top - b_top, bottom })
}

pub proof fn products_agree(a: Ratio, b: Ratio, same_a: Ratio, same_b: Ratio) {
  require a.equals(same_a), b.equals(same_b)
  claim a.times(b).equals(same_a.times(same_b))
}

pub proof fn product_distributes(a: Ratio, b: Ratio, c: Ratio, factor: Ratio) {
  require a.bottom > 0, b.bottom > 0, c.bottom > 0, factor.bottom > 0

  spec (joined, spread) =
    (a.times(b.plus(c.times(factor))), a.times(b).plus(a.times(c).times(factor)))
  claim joined.equals(spread)

  is_widened(joined, spread, a.bottom)
}

pub proof fn differences_regroup(a: Ratio, b: Ratio, c: Ratio, d: Ratio, factor: Ratio) {
  require a.bottom > 0, b.bottom > 0, c.bottom > 0, d.bottom > 0, factor.bottom > 0

  spec spread = a.plus(b.times(factor)).minus(c.plus(d.times(factor)))
  spec joined = a.minus(c).plus(b.minus(d).times(factor))
  claim spread.equals(joined)

  is_widened(joined, spread, factor.bottom)
}

proof fn is_widened(a: Ratio, wide: Ratio, factor: Int) {
  require a.bottom > 0, factor > 0, wide.top == a.top * factor, wide.bottom == a.bottom * factor
  claim a.equals(wide) and wide.equals(a)
}
