// What it means for a chain to have lasted, and why one that stays closed is called.
part of app

// The watch has just the links that hold now. Those that it had before are older by these ticks.
spec fn App.has_looked(self, before: App, ticks: Int) -> Bool {
  (every link: Link { @watch.ages.has(link) == @game.traffic.has_link(link) })
    and @watch.has_aged(before.watch, ticks)
}

// This chain is closed, and each of its links has held for at least this many ticks.
spec fn App.has_lasted(self, chain: [Size], ticks: Int) -> Bool {
  @game.traffic.is_gridlock(chain) and every a in chain {
    every b: Size {
      if @game.traffic.is_waiting_on(a, b) { @watch.has_held(@game.traffic.link(a, b), ticks) }
    }
  }
}

spec fn App.chains_have_aged(self, before: App) -> Bool {
  every chain: List<Size> {
    every ticks: Size {
      if before.has_lasted(chain, ticks) { @has_lasted(chain, ticks + 1) }
    }
  }
}

// If nobody in the junction has stirred in a tick, each chain has the same links, a tick older.
proof fn App.still_chains_age(self, before: App) {
  require @game.traffic.keeps_places(before.game.traffic), @has_looked(before, 1)
  claim @chains_have_aged(before)

  prove every chain: List<Size> {
    every ticks: Size {
      if before.has_lasted(chain, ticks) { @has_lasted(chain, ticks + 1) }
    }
  } by {
    @game.traffic.keeps_gridlock(before.game.traffic, chain)
  }
}
