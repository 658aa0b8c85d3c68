// Why a search through the list of blockers finds just the closed chains that are on the road.
part of traffic

// The closed chains in `blockers` are just those on the road, so `is_held` neither hides one nor
// lets a queue into one.
proof fn Traffic.closed_in_list_and_on_road(self, blockers: [Size?]) {
  require @are_blockers(blockers)
  claim every chain: List<Size> { chains.is_closed(blockers, chain) == @is_closed_chain(chain) }

  prove every driven in @street.vehicles { driven.is_queued() == course.is_in_queue(driven) }

  prove every chain: List<Size> {
    if chains.is_closed(blockers, chain) { @is_closed_chain(chain) }
  } by {
    @none_is_queued(blockers, chain)
  }
}

// Leaving out some links loses just the chains that have one of them.
proof fn Traffic.closed_among(
  self,
  blockers: [Size?],
  links: Set<Link>,
  kept: [Size?],
  chain: [Size],
) {
  require @are_blockers(blockers), @are_blockers_among(kept, blockers, links)
  require chains.is_closed(blockers, chain) == @is_closed_chain(chain)
  claim chains.is_closed(kept, chain) == (@is_closed_chain(chain) and @is_made_of(chain, links))

  if chains.is_closed(kept, chain) { prove chains.is_closed(blockers, chain) }
}

// Of the queued vehicles in a chain, the one that's furthest back would be blocking nobody.
proof fn Traffic.none_is_queued(self, blockers: [Size?], chain: [Size]) {
  require @are_blockers(blockers), chains.is_closed(blockers, chain)
  claim every i in 0..chain.size { not @street.vehicles[chain[i]].is_queued() }

  vehicles = @street.vehicles
  prove every driven in vehicles {
    if driven.is_queued() { course.lead(driven) >= 0 }
  }

  depths = chain.map(member => if vehicles[member].is_queued() {
    course.lead(vehicles[member])
  } else {
    -1
  })

  last = position_of_max(depths)
  previous = if last == 0 { chain.size - 1 } else { last - 1 }
  course.blocked_by_queue(vehicles[chain[previous]], vehicles[chain[last]], @street.cow)

  prove blockers[chain[last]] == chain[if last == chain.size - 1 { 0 } else { last + 1 }]
  prove not @is_held(vehicles[chain[last]])
}

spec fn position_of_max(numbers: [Int]) -> Int {
  require numbers.size > 0
  claim 0 <= result < numbers.size and every i in 0..numbers.size { numbers[i] <= numbers[result] }

  last = numbers.size - 1
  if last == 0 { return 0 }
  earlier = position_of_max(numbers[..last])
  if numbers[earlier] >= numbers[last] { earlier } else { last }
}
