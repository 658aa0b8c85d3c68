// What it means for a chain to have lasted, and why one that stays closed is declared.
part of app

// The watch has just the links that hold now. Those that it had before are older by these ticks.
spec fn App.has_looked(self, before: App, ticks: Int) -> Bool {
  (every link: Link {
    @gridlock.watch.ages.has(link) == @game.traffic.has_link(link)
  }) and @gridlock.watch.has_aged(before.gridlock.watch, ticks)
}

// This chain is closed, and each of its links has held for at least this many ticks.
spec fn App.has_lasted(self, chain: [Size], ticks: Int) -> Bool {
  @game.traffic.is_closed_chain(chain) and every a in chain {
    every b: Size {
      if @game.traffic.is_blocked_by(a, b) {
        @gridlock.watch.has_held(@game.traffic.link(a, b), ticks)
      }
    }
  }
}

spec fn App.chains_have_aged(self, before: App) -> Bool {
  every chain: List<Size> {
    every ticks: Size {
      if before.has_lasted(chain, ticks) { @has_lasted(chain, ticks + 1) }
    }
  }
}

// Each vehicle that was in this chain is still blocked by the same next one.
spec fn App.keeps_links(self, before: App, chain: [Size]) -> Bool {
  was = before.game.traffic
  every a in chain {
    every b: Size {
      if was.is_blocked_by(a, b) { @game.traffic.has_link(was.link(a, b)) }
    }
  }
}

// It's less than five ticks since the gridlock that was shown undid itself.
spec fn App.is_delayed(self) -> Bool {
  @gridlock.undone_at is some(tick) and @game.ticks - tick < 5
}

// If nobody in the junction has stirred in a tick, each chain has the same links, a tick older.
proof fn App.still_chains_age(self, before: App) {
  require @game.traffic.keeps_places(before.game.traffic), @has_looked(before, 1)
  claim @chains_have_aged(before)

  prove every chain: List<Size> {
    every ticks: Size {
      if before.has_lasted(chain, ticks) { @has_lasted(chain, ticks + 1) }
    }
  } by {
    @game.traffic.keeps_closed_chain(before.game.traffic, chain)
  }
}

// A chain is unbroken just when the watch still has its links, as it does if nobody has stirred.
proof fn App.keeps_watched_links(self, before: App, chain: [Size], links: [Link]) {
  require before.game.traffic.are_links_of(links, chain)
  require chain.is_empty() or before.game.traffic.is_closed_chain(chain)
  require every link: Link {
    @gridlock.watch.ages.has(link) == @game.traffic.has_link(link)
  }

  claim @keeps_links(before, chain) == every link in links { @gridlock.watch.ages.has(link) }
  claim if @game.traffic.keeps_places(before.game.traffic) { @keeps_links(before, chain) }

  was = before.game.traffic
  if @game.traffic.keeps_places(was) and not chain.is_empty() {
    @game.traffic.keeps_closed_chain(was, chain)
  }
}
