// What an approach's sign says, and how a wait after a backing out runs down.

// This is two seconds.
const ticks_to_wait = 20

pub type TicksLeft = Int where 1 <= it <= ticks_to_wait

// Only the officer ends a halt, but a wait ends by itself.
pub type Signal = halt | wait(TicksLeft) | go

// Returns the signal once one of the approach's vehicles has been picked in a gridlock. A halt
// stays, since nobody may cross a line that the officer has halted.
pub fn Signal.after_pick(self) -> Signal {
  if self is :halt { :halt } else { :wait(ticks_to_wait) }
}

// `has_reversed` says whether one of the approach's vehicles was reversing at any time in the tick.
pub fn Signal.after_tick(self, has_reversed: Bool) -> Signal {
  :wait(left) = self else return self
  if has_reversed { return :wait(ticks_to_wait) }
  if left > 1 { :wait(left - 1) } else { :go }
}
