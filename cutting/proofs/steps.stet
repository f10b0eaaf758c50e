// Why `follow` can give up as soon as it's out of room.

part of steps

import ../../geometry/plane

proof fn parts_only_grow(fragment: Fragment, steps: [Step], done: Int) {
  require 0 <= done <= steps.size
  claim followed(fragment, steps[..done]).size <= followed(fragment, steps).size

  if done < steps.size {
    front = steps[..steps.size - 1]
    parts_only_grow(fragment, front, done)
    step_joins_nothing(steps[steps.size - 1], followed(fragment, front))
  }
}

proof fn step_joins_nothing(step: Step, fragments: [Fragment]) {
  claim fragments.flat_map(part => step.parts(part)).size >= fragments.size

  if fragments.size > 0 { step_joins_nothing(step, fragments[..fragments.size - 1]) }
}

// How many strips between whole levels a piece lies across.
spec fn strip_count(measured: Measured) -> Int {
  opaque
  measured.high.top().ceil_div(measured.high.bottom())
    - measured.low.top().floor_div(measured.low.bottom())
}

proof fn level_is_below_top(measured: Measured, first: Rational, strips: Int, level: Rational) {
  spec (low, high) = (measured.low, measured.high)

  require first.top() * low.bottom() <= low.top() < (first.top() + 1) * low.bottom()
  require level.top() == (first.top() + strips) * level.bottom()

  claim (level.top() * high.bottom() < high.top() * level.bottom())
    == (strips < strip_count(measured))

  prove first.top() == low.top().floor_div(low.bottom())
  plane.keeps_sign(
    high.top() - (first.top() + strips) * high.bottom(),
    level.bottom(),
    high.top() * level.bottom() - level.top() * high.bottom(),
  )
}
