// Lemmas about the traffic as a whole.
part of traffic

// The closed chains in `waits` are just the gridlocks, so `is_held` neither hides one nor lets a
// queue into one.
proof fn Traffic.closed_is_gridlock(self, waits: [Size?]) {
  require @are_waits(waits)
  claim every chain: List<Size> { chains.is_closed(waits, chain) == @is_gridlock(chain) }

  prove every driven in @street.vehicles { driven.is_queued() == course.is_in_queue(driven) }

  prove every chain: List<Size> {
    if chains.is_closed(waits, chain) { @is_gridlock(chain) }
  } by {
    @none_is_queued(waits, chain)
  }
}

// Leaving out some links loses just the gridlocks that have one of them.
proof fn Traffic.closed_among(
  self,
  waits: [Size?],
  links: Set<Link>,
  kept: [Size?],
  chain: [Size],
) {
  require @are_waits(waits), @are_waits_among(kept, waits, links)
  require chains.is_closed(waits, chain) == @is_gridlock(chain)
  claim chains.is_closed(kept, chain) == (@is_gridlock(chain) and @is_made_of(chain, links))

  if chains.is_closed(kept, chain) { prove chains.is_closed(waits, chain) }
}

// Of the queued vehicles in a chain, the one that's furthest back would have nobody to wait on it.
proof fn Traffic.none_is_queued(self, waits: [Size?], chain: [Size]) {
  require @are_waits(waits), chains.is_closed(waits, chain)
  claim every i in 0..chain.size { not @street.vehicles[chain[i]].is_queued() }

  vehicles = @street.vehicles
  prove every driven in vehicles {
    if driven.is_queued() { course.lead(driven) >= 0 }
  }

  depths = chain.map(member => if vehicles[member].is_queued() {
    course.lead(vehicles[member])
  } else {
    -1
  })

  last = position_of_max(depths)
  waiting = if last == 0 { chain.size - 1 } else { last - 1 }
  course.waits_on_queue(vehicles[chain[waiting]], vehicles[chain[last]], @street.cow)

  prove waits[chain[last]] == chain[if last == chain.size - 1 { 0 } else { last + 1 }]
  prove not @is_held(vehicles[chain[last]])
}

spec fn position_of_max(numbers: [Int]) -> Int {
  require numbers.size > 0
  claim 0 <= result < numbers.size and every i in 0..numbers.size { numbers[i] <= numbers[result] }

  last = numbers.size - 1
  if last == 0 { return 0 }
  earlier = position_of_max(numbers[..last])
  if numbers[earlier] >= numbers[last] { earlier } else { last }
}
