// A Session runs the view with no terminal.

type Player { state: App, session: ui.Session }

fn Player.new() -> Player {
  var player = Player { state: App(1), session: ui.Session((80, 24)) }
  _ = player.screen()
  player
}

fn Player.screen(edit self) -> Text {
  @session.render((edit provider) => with ui.View = edit provider { show(edit @state) }).text()
}

fn Player.press(edit self, keys: Str) {
  @session.send_keys(keys)
  _ = @screen()
}

fn Player.wait(edit self, ticks: Int) {
  for _ in 0..ticks {
    @session.advance(tick)
    _ = @screen()
  }
}

test "an arrow or a letter beckons its own approach, and then halts it" {
  (key, sign) = each(
    ("\x1b[A", "North  GO"),
    ("\x1b[C", "East   GO"),
    ("\x1b[B", "South  GO"),
    ("\x1b[D", "West   GO"),
    ("w", "North  GO"),
    ("d", "East   GO"),
    ("s", "South  GO"),
    ("a", "West   GO"),
  )
  var player = Player()
  player.press(key)
  expect player.screen().contains(sign) and player.screen().count("HALT") == 3
  player.press(key)
  expect player.screen().count("HALT") == 4
}

test "Space halts every approach" {
  var player = Player()
  player.press("wasd")
  expect player.screen().count("HALT") == 0
  player.press(" ")
  expect player.screen().count("HALT") == 4
}

test "time brings traffic up to the cow" {
  var player = Player()
  player.wait(100)
  expect player.state.game.ticks == 100
  expect player.screen().contains("(--)") and player.screen().count("0 waiting") < 4
}
