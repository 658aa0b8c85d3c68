// What an approach's sign says, and how a key, a pick and the passing of time change it.

// An approach waits this long after its reversing ends, so that the others can use the room.
const ticks_to_wait = 20

// A key that was meant to end a wait may come this much too late, and still not halt the approach.
const grace_ticks = 5

pub type TicksLeft = Int where 1 <= it <= ticks_to_wait
pub type GraceLeft = Int where 0 <= it <= grace_ticks

// Only the officer ends a halt, but a wait ends by itself. Then it has some ticks of grace, in
// which the approach's key is taken to have been meant for the wait.
pub type Signal = halt | wait(TicksLeft) | go(grace: GraceLeft)

// Says whether the approach's key halts it. Otherwise the key beckons it, which ends any grace.
pub fn Signal.halts_at_key(self) -> Bool { self == :go(grace: 0) }

// Returns the signal once one of the approach's vehicles has been picked in a gridlock. A halt
// stays, since nobody may cross a line that the officer has halted.
pub fn Signal.after_pick(self) -> Signal {
  if self is :halt { :halt } else { :wait(ticks_to_wait) }
}

// `has_reversed` says whether one of the approach's vehicles was reversing at any time in the tick.
pub fn Signal.after_tick(self, has_reversed: Bool) -> Signal {
  claim follows(self, has_reversed, result)

  match self {
    :halt | :go(0) => self
    :go(grace) => :go(grace - 1)
    :wait(_) if has_reversed => :wait(ticks_to_wait)
    :wait(left) => if left > 1 { :wait(left - 1) } else { :go(grace_ticks) }
  }
}

// How a tick may change a signal.
pub spec fn follows(was: Signal, has_reversed: Bool, now: Signal) -> Bool {
  match was {
    :halt => now == was
    :go(grace) => now is :go(rest) and rest == max(grace - 1, 0)
    :wait(_) if has_reversed => now is :wait(20)
    :wait(1) => now is :go(5)
    :wait(left) => now is :wait(rest) and rest == left - 1
  }
}

// Those steps add up. A wait that has just begun, or begun afresh, ends at the 20th tick in a row
// with no reversing, and never before. `signals` has one more entry for each tick.
pub proof fn waits_two_seconds(signals: [Signal], has_reversed: [Bool], now: Size) {
  require signals.size == has_reversed.size + 1, now < signals.size, signals[0] is :wait(20)
  require every i in 0..has_reversed.size { follows(signals[i], has_reversed[i], signals[i + 1]) }
  require every i in 0..now { signals[i] is not :go(_) }
  claim (signals[now] is :go(_)) == (now >= 20 and every i in now - 20..now { not has_reversed[i] })

  // Until then, it has run down by just the ticks since the last one with any reversing.
  claim signals[now] is not :halt
  claim if signals[now] is :wait(left) {
    start = now - (20 - left)
    start >= 0
      and (start == 0 or has_reversed[start - 1])
      and every i in start..now { not has_reversed[i] }
  }

  if now > 0 { waits_two_seconds(signals, has_reversed, now - 1) }
}
