// Finds closed chains in who blocks whom. In a list `blockers`, item i is the one that blocks i.

// Each member is blocked by the next, and the last by the first. None is listed twice.
pub spec fn is_closed(blockers: [Size?], chain: [Size]) -> Bool {
  chain.size > 0 and is_open_chain(blockers, chain) and blockers[chain[chain.size - 1]] == chain[0]
}

spec fn is_open_chain(blockers: [Size?], chain: [Size]) -> Bool {
  (every member in chain { member < blockers.size })
    and (every i in 1..chain.size { blockers[chain[i - 1]] == chain[i] })
    and every i in 0..chain.size {
      every j in 0..i { chain[i] != chain[j] }
    }
}

// Returns the closed chain that `start` is in, beginning with it.
pub fn through(blockers: [Size?], start: Size) -> List<Size>? {
  require start < blockers.size
  claim if result is some(chain) { is_closed(blockers, chain) and chain[0] == start }
  claim if result is none {
    every other: List<Size> { not (is_closed(blockers, other) and other[0] == start) }
  }

  var chain: List<Size> = [start]
  loop {
    // The walk so far is a chain from `start`, and any closed chain from there begins the same way.
    invariant chain.size > 0 and chain[0] == start and is_open_chain(blockers, chain)
    invariant every other: List<Size> {
      if is_closed(blockers, other) and other[0] == start {
        chain.size <= other.size and every i in 0..chain.size { chain[i] == other[i] }
      }
    }

    next = try blockers[chain[chain.size - 1]]
    if next == start { return chain }
    if chain.has(next) { return none }
    if next >= blockers.size { panic("only those in the list can block anyone") }
    chain.push(next)
  }
}

// Returns a closed chain if there is one. It begins with `preferred` if that's in one.
pub fn find(blockers: [Size?], preferred: Size?) -> List<Size>? {
  claim if result is some(chain) { is_closed(blockers, chain) }
  claim if result is none {
    every other: List<Size> { not is_closed(blockers, other) }
  }

  if preferred is some(start) and through(blockers, start) is some(chain) { return chain }
  for start in 0..blockers.size {
    invariant every other: List<Size> {
      if is_closed(blockers, other) { other[0] >= start }
    }

    if through(blockers, start) is some(chain) { return chain }
  }

  none
}

expect find([], none) is none
expect find([1, 2, none], none) is none

// 0 is blocked by the chain, but isn't part of it.
expect find([1, 2, 3, 1], 0) == [1, 2, 3]
expect find([1, 0, 3, 4, 2], none) == [0, 1]
expect find([1, 0, 3, 4, 2], 3) == [3, 4, 2]
