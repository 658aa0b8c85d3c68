// Finds who is blocked by whom, and the closed chains that they make. Nothing here moves a vehicle.
part of traffic

// One vehicle blocked by another. These are ids, since positions shift as vehicles leave.
pub data Link { blocked: Int, blocker: Int }

// Returns the position of the vehicle that's on the cell that this one needs next.
pub fn Traffic.blocker(self, driven: Vehicle) -> Size? {
  if @is_held(driven) { return none }
  @street.occupant(try driven.driver.route.first())
}

fn Traffic.blockers(self) -> List<Size?> {
  claim @are_blockers(result)

  @street.vehicles.map(driven => @blocker(driven))
}

spec fn Traffic.are_blockers(self, blockers: [Size?]) -> Bool {
  blockers.size == @street.vehicles.size and every a in 0..blockers.size {
    every b in 0..blockers.size {
      (blockers[a] == b) == (@needs_cell_of(a, b) and not @is_held(@street.vehicles[a]))
    }
  }
}

// The vehicle at position `a` has left its queue, and the one at `b` is on the cell that it needs.
// Someone who's still in a queue can make way by rolling back, and so is never in a gridlock.
pub spec fn Traffic.is_blocked_by(self, a: Size, b: Size) -> Bool {
  @needs_cell_of(a, b) and not course.is_in_queue(@street.vehicles[a])
}

spec fn Traffic.needs_cell_of(self, a: Size, b: Size) -> Bool {
  vehicles = @street.vehicles
  a < vehicles.size
    and b < vehicles.size
    and vehicles[a].driver.route.size > 0
    and vehicles[b].cells.has(vehicles[a].driver.route[0])
}

// Each is blocked by the next, and the last by the first. It's a gridlock only once it has lasted.
pub spec fn Traffic.is_closed_chain(self, chain: [Size]) -> Bool {
  chain.size > 0
    and (every i in 1..chain.size { @is_blocked_by(chain[i - 1], chain[i]) })
    and @is_blocked_by(chain[chain.size - 1], chain[0])
    and every i in 0..chain.size {
      every j in 0..i { chain[i] != chain[j] }
    }
}

// Names the link from the vehicle at position `a` to its blocker at `b`.
pub fn Traffic.link(self, a: Size, b: Size) -> Link {
  require a < @street.vehicles.size, b < @street.vehicles.size
  claim result.blocked == @street.vehicles[a].driver.id
  claim result.blocker == @street.vehicles[b].driver.id

  Link { blocked: @street.vehicles[a].driver.id, blocker: @street.vehicles[b].driver.id }
}

pub spec fn Traffic.has_link(self, link: Link) -> Bool {
  any a in 0..@street.vehicles.size {
    any b in 0..@street.vehicles.size { @is_blocked_by(a, b) and link == @link(a, b) }
  }
}

// Lists who is blocked by whom, for those who have left their queues. No signal changes that.
pub fn Traffic.links(self) -> List<Link> {
  claim every link: Link { result.has(link) == @has_link(link) }

  var links = List<Link>()
  for index, driven in @street.vehicles {
    invariant every link in links { @has_link(link) }
    invariant every a in 0..index {
      every b in 0..@street.vehicles.size {
        if @is_blocked_by(a, b) { links.has(@link(a, b)) }
      }
    }

    if not driven.is_queued() and @blocker(driven) is some(other) {
      links.push(@link(index, other))
    }
  }

  links
}

// These are just the links from the chain's members to their blockers.
pub spec fn Traffic.are_links_of(self, links: [Link], chain: [Size]) -> Bool {
  every link: Link {
    links.has(link) == any a in chain {
      any b in 0..@street.vehicles.size { @is_blocked_by(a, b) and link == @link(a, b) }
    }
  }
}

// Each member's link to its blocker is one of these.
spec fn Traffic.is_made_of(self, chain: [Size], links: Set<Link>) -> Bool {
  every a in chain {
    every b: Size {
      if @is_blocked_by(a, b) { links.has(@link(a, b)) }
    }
  }
}

// Returns the positions of a closed chain of vehicles that's made of these links, if there is one.
// If the vehicle with `first_id` is in such a chain, it's that chain, beginning with that vehicle.
pub fn Traffic.closed_chain(self, links: Set<Link>, first_id: Int?) -> List<Size>? {
  claim if result is some(chain) { @is_closed_chain(chain) }
  claim if result is some(chain) { @is_made_of(chain, links) }
  claim if result is none {
    every chain: List<Size> {
      if @is_closed_chain(chain) { not @is_made_of(chain, links) }
    }
  }

  blockers = @blockers()
  proof @closed_in_list_and_on_road(blockers)
  kept = @blockers_among(blockers, links)
  prove every chain: List<Size> {
    chains.is_closed(kept, chain) == (@is_closed_chain(chain) and @is_made_of(chain, links))
  } by {
    @closed_among(blockers, links, kept, chain)
  }

  preferred = @street.vehicles.find_where(driven => driven.driver.id == first_id)
  chains.find(kept, preferred)
}

// Leaves out each blocker whose link isn't one of these.
fn Traffic.blockers_among(self, blockers: [Size?], links: Set<Link>) -> List<Size?> {
  require blockers.size == @street.vehicles.size
  claim @are_blockers_among(result, blockers, links)

  List.filled_by(blockers.size, index => {
    other = try blockers[index]
    if links.has(@link(index, other)) { other } else { none }
  })
}

spec fn Traffic.are_blockers_among(
  self,
  kept: [Size?],
  blockers: [Size?],
  links: Set<Link>,
) -> Bool {
  kept.size == blockers.size == @street.vehicles.size and every a in 0..kept.size {
    every b in 0..kept.size {
      (kept[a] == b) == (blockers[a] == b and links.has(@link(a, b)))
    }
  }
}
