// What an approach's sign says, and how a wait after a backing out runs down.

// This is two seconds.
const ticks_to_wait = 20

pub type TicksLeft = Int where 1 <= it <= ticks_to_wait

// Only the officer ends a halt, but a wait ends by itself.
pub type Signal = halt | wait(TicksLeft) | go

// Returns the signal once one of the approach's vehicles has been picked in a gridlock. A halt
// stays, since nobody may cross a line that the officer has halted.
pub fn Signal.after_pick(self) -> Signal {
  if self is :halt { :halt } else { :wait(ticks_to_wait) }
}

// `has_reversed` says whether one of the approach's vehicles was reversing at any time in the tick.
pub fn Signal.after_tick(self, has_reversed: Bool) -> Signal {
  claim follows(self, has_reversed, result)

  :wait(left) = self else return self
  if has_reversed { return :wait(ticks_to_wait) }
  if left > 1 { :wait(left - 1) } else { :go }
}

// How a tick may change a signal.
pub spec fn follows(was: Signal, has_reversed: Bool, now: Signal) -> Bool {
  match was {
    :halt | :go => now == was
    :wait(_) if has_reversed => now is :wait(20)
    :wait(1) => now is :go
    :wait(left) => now is :wait(rest) and rest == left - 1
  }
}

// Those steps add up. A wait that has just begun, or begun afresh, ends at the 20th tick in a row
// with no reversing, and never before. `signals` has one more entry for each tick.
pub proof fn waits_two_seconds(signals: [Signal], has_reversed: [Bool], now: Size) {
  require signals.size == has_reversed.size + 1, now < signals.size, signals[0] is :wait(20)
  require every i in 0..has_reversed.size { follows(signals[i], has_reversed[i], signals[i + 1]) }
  require every i in 0..now { signals[i] is not :go }
  claim (signals[now] is :go) == (now >= 20 and every i in now - 20..now { not has_reversed[i] })

  // Until then, it has run down by just the ticks since the last one with any reversing.
  claim signals[now] is not :halt
  claim if signals[now] is :wait(left) {
    start = now - (20 - left)
    start >= 0
      and (start == 0 or has_reversed[start - 1])
      and every i in start..now { not has_reversed[i] }
  }

  if now > 0 { waits_two_seconds(signals, has_reversed, now - 1) }
}
