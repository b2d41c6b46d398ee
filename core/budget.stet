// Counts work against the caller's `max_steps`.
//
// Anything that can be done more than once for the same piece of the input has to be paid for, in
// proportion to its size. An argument is such a piece, since it's handled wherever it's used.

import ./problems { Fault }

pub type Budget { limit: Int?, steps: Int }

pub fn Budget.new(limit: Int?) -> Budget { Budget { limit, steps: 0 } }

pub fn Budget.spend(edit self, steps: Int) fails Fault {
  @steps += steps
  if @limit is some(limit) and @steps > limit { fail Fault.too_many_steps(limit) }
}
