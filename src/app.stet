// The state of the interface, and what the player can do to it.
part proofs/declaring

import ./game { Game }
import ./grid { Side }
import ./gridlock { Gridlock }
import ./traffic { Link, Traffic }

pub type Phase = instructions | playing | paused | over

pub data App {
  phase: Phase = :instructions,
  seed: Int,
  game: Game,
  gridlock: Gridlock = Gridlock(),
  best_score: Int = 0,
}

pub fn App.new(seed: Int) -> App { App { seed, game: Game(seed) } }

// Starts another rush hour, and keeps only the best score.
pub fn App.restart(edit self, seed: Int) {
  claim @best_score == old @best_score
  claim @gridlock.undone_at is none and @game.traffic.is_all_halted()

  self = App { ..App(seed), phase: :playing, best_score: @best_score }
}

pub fn App.tick(edit self) {
  // The best score never falls, and only a finished rush raises it.
  claim @best_score
    == if @game.is_over() { max(old @best_score, @game.score()) } else { old @best_score }

  // The watch follows the rush's own clock, and misses no chain.
  claim @has_looked(old self, if (old @game).is_over() { 0 } else { 1 })
  claim every chain: List<Size> {
    @has_lasted(chain, 0) == @game.traffic.is_closed_chain(chain)
  }

  // The digits' delay starts just when a tick breaks the gridlock that was shown.
  claim @gridlock.undone_at
    == if @keeps_links(old self, (old self).chain()) {
      old @gridlock.undone_at
    } else {
      @game.ticks
    }

  // Neither timing a chain nor the delay can leave the player stuck. With everyone halted and the
  // cow asleep, either the junction gets emptier, or every closed chain comes a tick nearer to
  // being declared and no delay starts.
  claim if not (old @game).is_over()
      and (old @game.cow).is_asleep()
      and (old @game.traffic).is_all_halted() {
    @game.traffic.is_emptier(old @game.traffic)
      or (@chains_have_aged(old self) and @gridlock.undone_at == old @gridlock.undone_at)
  }

  spec before = self
  started = @game.ticks
  shown = @gridlock.links(@game.traffic)
  @game.tick()
  @gridlock.note_tick(@game.traffic, shown, started, now: @game.ticks)
  proof @keeps_watched_links(before, before.chain(), shown)
  if @game.is_over() {
    @phase = :over
    @best_score = max(@best_score, @game.score())
  }

  prove if not before.game.is_over() and @game.traffic.keeps_places(before.game.traffic) {
    @chains_have_aged(before)
  } by {
    @still_chains_age(before)
  }
}

// Halts or beckons an approach, as its key does.
pub fn App.wave(edit self, side: Side) {
  claim @game.traffic.street == old @game.traffic.street and identical(@gridlock, old @gridlock)

  // It halts only an approach that's going with no grace left, and it changes no other signal.
  claim every other: Side {
    (was, now) = ((old @game.traffic).signal(other), @game.traffic.signal(other))
    if other != side { now == was } else if was is :go(0) { now is :halt } else { now is :go(0) }
  }

  edit traffic = @game.traffic
  if traffic.signal(side).halts_at_key() { traffic.halt(side) } else { traffic.beckon(side) }
}

pub fn App.halt_all(edit self) {
  claim @game.traffic.is_all_halted()
  claim @game.traffic.street == old @game.traffic.street and identical(@gridlock, old @gridlock)

  for side in Side.all { @game.traffic.halt(side) }
}

// Returns the gridlock to highlight, in the order of its numbers. It's empty if no chain has stayed
// closed for half a second.
pub fn App.chain(self) -> List<Size> {
  claim result.is_empty() or @game.traffic.is_closed_chain(result)
  claim result.is_empty() or @has_lasted(result, 5)
  claim if result.is_empty() {
    every chain: List<Size> { not @has_lasted(chain, 5) }
  }

  @gridlock.chain(@game.traffic)
}

// Moves the gridlock's numbers along its chain, as Tab does.
pub fn App.shift_numbers(edit self) {
  claim identical(self, App { ..old self, gridlock: @gridlock })
  claim identical(@gridlock.watch, old @gridlock.watch)
  claim @gridlock.undone_at == old @gridlock.undone_at

  @gridlock.shift_numbers(@game.traffic)
}

// Does nothing unless digits are being taken, and a vehicle in the gridlock has this number.
pub fn App.back_out(edit self, number: Int) {
  // Whichever vehicle the player picks, it helps.
  claim if (old @game.traffic).is_all_halted()
      and not (old self).is_delayed()
      and 1 <= number <= (old self).chain().size {
    @game.traffic.is_emptier(old @game.traffic)
  }

  // A chain that this breaks is forgotten at once, and starts no delay. Nothing can be picked
  // during a delay, or from a chain that isn't declared.
  claim if not (old self).is_delayed() and 1 <= number <= (old self).chain().size {
    @has_looked(old self, 0) and @gridlock.undone_at == old @gridlock.undone_at
  } else {
    identical(self, old self)
  }

  // At any other time, it backs out just the vehicle that has this number.
  claim before Traffic.back_out(index: picked) { (old self).chain().get(number - 1) == picked }
  claim if not (old self).is_delayed() and 1 <= number <= (old self).chain().size {
    Traffic.back_out.calls.size == 1
  }

  if not @gridlock.takes_digits(@game.ticks) { return }
  index = @chain().get(number - 1) else return
  @game.traffic.back_out(index)
  @gridlock.note_pick(@game.traffic)
}
