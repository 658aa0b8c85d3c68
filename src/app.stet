// The state of the interface, and what the player can do to it.
import ./game { Game }
import ./grid { Side }

pub data App { game: Game }

pub fn App.new(seed: Int) -> App { App { game: Game(seed) } }

// Beckons an approach that's halted, or halts one that's going.
pub fn App.wave(edit self, side: Side) {
  edit traffic = @game.traffic
  if traffic.beckoned.has(side) { traffic.halt(side) } else { traffic.beckon(side) }
}

pub fn App.halt_all(edit self) {
  for side in Side.all { @game.traffic.halt(side) }
}
