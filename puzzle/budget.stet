// Bounds the search's time, without a clock, so that every machine finds the same cut.

// A step takes about as long as it does to compare two edges.
pub type Budget { pub readonly steps: Size }

pub fn Budget.new(steps: Size) -> Budget { Budget { steps } }

// Work is paid for before it's done. This returns false if it costs too much, which ends the
// search.
pub fn Budget.pay(edit self, steps: i128) -> Bool {
  require steps >= 0
  claim result == (steps <= old @steps) and @steps == max(old @steps - steps, 0)

  is_enough = steps <= @steps
  @steps = Int(max(@steps - steps, 0))
  is_enough
}
