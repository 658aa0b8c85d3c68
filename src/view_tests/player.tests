// Plays the game by its keys, with no terminal, and sets up the starts that several subjects share.
import extra/term_ui as ui
import extra/tui { Frame }
import ../app { App }
import ../game
import ../grid { Side }
import ../traffic { any_closed_chain, head_on }
import ../vehicle { Trip, Vehicle }
import ../view
import ./screen { Screen }

pub data Player { state: App, session: ui.Session }

// Starts a game by typing `keys` at the instructions.
pub fn Player.new(keys: Str = "\r") -> Player {
  var player = Player { state: App(1), session: ui.Session((80, 24)) }
  player.draw()
  player.press(keys)
  player
}

pub fn Player.draw(edit self) -> ignorable Frame {
  @session.render((edit provider) => with ui.View = edit provider { view.show(edit @state) })
}

pub fn Player.screen(edit self) -> Screen { Screen(@draw()) }

pub fn Player.press(edit self, keys: Str) {
  @session.send_keys(keys, uses_alt: false)
  @draw()
}

// Lets this many tenths of a second go by, whether or not the game is paused.
pub fn Player.run(edit self, ticks: Int) {
  for _ in 0..ticks {
    @session.advance(100ms)
    @draw()
  }
}

pub fn Player.run_until(edit self, ticks: Int) {
  @run(ticks - @state.game.ticks)
  expect @state.game.ticks == ticks
}

// Plays on to this tick, with no new traffic but ambulances.
pub fn Player.run_quietly_until(edit self, ticks: Int) { app.run_quietly_until(edit @state, ticks) }

// Beckons all four approaches at tick 0, presses 1 at every 20th tick, and presses nothing else.
pub fn Player.play_by_the_clock(edit self, until: Int = 1800) {
  @press("wasd")
  for now in 0..until {
    if now % 20 == 0 { @press("1") }
    @run_until(now + 1)
  }
}

// Presses 1, which has to be this vehicle's number.
pub fn Player.pick(edit self, name: Str) {
  expect @screen().contains("1  {name} waits on 2")
  @press("1")
}

pub fn Player.first_vehicle(self) -> Vehicle { @state.game.traffic.street.vehicles[0] }

pub fn Player.is_reversing(self, side: Side) -> Bool { @state.game.traffic.is_backing_into(side) }

pub fn Player.has_closed_chain(self) -> Bool { any_closed_chain(@state.game.traffic) is not none }

// Starts this rush with every approach beckoned.
pub fn reckless_player(rush: Int) -> Player {
  var player = Player()
  player.state.restart(rush)
  player.press("wasd")
  player
}

// Starts a rush that brings just these ambulances.
pub fn player_with_ambulances(trips: [Trip]) -> Player {
  var player = Player()
  game.set_ambulances(edit player.state.game, trips)
  player
}

// Beckons every approach, on an empty road with no ambulances to come.
pub fn beckoning_player(now: Size) -> Player {
  var player = player_with_ambulances([])
  game.skip_to(edit player.state.game, now)
  player.press("wasd")
  player
}

// Lets two buses meet nose to nose, with no other traffic, and the rush's clock still at 0.
pub fn gridlocked_player() -> Player {
  var player = Player()
  edit traffic = player.state.game.traffic
  traffic = head_on()
  for started in 0..100 {
    shown = player.state.gridlock.links(traffic)
    traffic.tick()
    player.state.gridlock.note_tick(traffic, shown, started, now: started + 1)
  }

  player
}
