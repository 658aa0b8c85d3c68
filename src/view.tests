// The instructions, the pause, the terminal's size and the layout. Each subject of the play itself
// has a file in view_tests/.
import ./horns
import ./vehicle { Kind }
import ./view_tests/player { Player, gridlocked_player, reckless_player }

fn ticks_until_honk(kind: Kind, is_in_junction: Bool) -> Int {
  var temper = horns.Temper(), ticks = 1
  while temper.stand(kind, is_in_junction) == 0 { ticks += 1 }
  ticks
}

test "time brings traffic up to the cow" {
  var player = Player()
  player.run(100)
  expect player.state.game.ticks == 100
  expect player.screen().contains("(--)") and player.screen().count("0 waiting") < 4
}

test "the rush doesn't start until the instructions are dismissed" {
  var player = Player(keys: each("", "\x1b"))
  player.run(10)
  expect player.screen().contains("Enter start") and player.state.game.ticks == 0
}

test "the instructions explain ambulances and WAIT, and leave the keys in sight" {
  var player = Player(keys: "")
  for words in ["Six ambulances", "within 8 seconds", "300", "siren", "says WAIT", "2 seconds"] {
    expect player.screen().contains(words)
  }

  expect player.screen().contains(key_help)
}

test "in rush 2081, a siren sounds at tick 273, and the instructions warn that it can be so soon" {
  var player = reckless_player(2081), reader = Player(keys: "")
  trip = player.state.game.ambulances[0].trip
  player.run_until(250)
  expect player.state.game.traffic.backlog.has(trip)
  for now in 251..=273 {
    player.run_until(now)
    expect player.state.game.traffic.street.vehicles.any(driven => {
      driven.driver.trip == trip and driven.driver.temper.is_honking()
    }) == (now == 273)
  }

  expect reader.screen().card().contains("under one in the junction")
}

test "what the instructions say of patience is what the drivers do" {
  var reader = Player(keys: "")
  card = reader.screen().card()
  expect card.contains("Every driver loses patience eight times as fast in the junction")
  for kind in Kind.all {
    in_queue = ticks_until_honk(kind, is_in_junction: false)
    expect ticks_until_honk(kind, is_in_junction: true) == in_queue.ceil_div(8)
  }

  expect card.contains("siren comes after five seconds in the queue, or under one in the junction")
  expect tick * ticks_until_honk(:ambulance, is_in_junction: false) == 5s
  expect tick * ticks_until_honk(:ambulance, is_in_junction: true) < 1s
}

test "a pause stops the clock and the signals" {
  var player = Player()
  player.run(5)
  player.press(each("p", "q", "\x1b"))
  player.press("w")
  player.run(10)
  expect player.screen().contains("PAUSED") and not player.session.has_quit()
  expect player.state.game.ticks == 5 and player.state.game.traffic.signals == [:halt; 4]

  player.press(each("p", "\r", "\x1b"))
  player.run(5)
  expect player.state.game.ticks == 10
}

test "the game pauses in a terminal that's too small for it" {
  var player = Player()
  player.session.resize(each((79, 24), (80, 23)))
  player.draw()  // A real terminal is redrawn as soon as it changes size.
  player.run(10)
  expect player.screen().contains("at least 80 by 24") and player.state.game.ticks == 0

  player.session.resize((120, 40))
  expect player.screen().contains("PAUSED")
}

test "Enter doesn't dismiss instructions that the terminal is too small to show" {
  var player = Player(keys: "")
  player.session.resize((60, 10))
  player.draw()
  player.press("\r")
  player.run(5)
  player.session.resize((80, 24))
  expect player.screen().contains("Enter start")
}

test "in a terminal that's too small, Q quits and no other key does anything" {
  phase = each(app.Phase.all)
  start = App { ..gridlocked_player().state, phase }
  printable = List.filled_by(95, i => "{Char(u8(32 + i))}")
  for key in printable + ["\r", "\t", "\x1b", "\x1b[A", "\x1b[B", "\x1b[C", "\x1b[D"] {
    var player = Player { state: start, session: ui.Session((79, 24)) }
    player.draw()
    player.press(key)
    expect player.state.phase == phase and player.state.gridlock == start.gridlock
    expect player.state.game.traffic == start.game.traffic
    expect player.session.has_quit() == (key is "q" | "Q")
  }
}

test "a card is shown whole, with nothing beside it" {
  var player = gridlocked_player()
  player.state.phase = each(app.Phase.instructions, app.Phase.paused, app.Phase.over)
  player.session.resize(each((80, 24), (120, 40)))
  lines = player.screen().text.lines().map(line => "{line.trim()}")
  top = lines.find_where(line => line.starts_with("╭") and line.ends_with("╮"))
  bottom = lines.find_where(line => line.starts_with("╰") and line.ends_with("╯"))
  (some(first), some(last)) = (top, bottom) else panic("an edge is cut off, or isn't alone")
  expect lines[first + 1..last].all(line => line.starts_with("│") and line.ends_with("│"))
}

test "the notice names as many vehicles as fit on its line, and counts the rest" {
  trips = Side.all.map(from => Trip { kind: :scooter, from, to: from.opposite() })
  expect pushed_off_notice(trips[..3])
    == "Pushed off, and queuing again: north scooter, east scooter, south scooter"
  expect pushed_off_notice(trips)
    == "Pushed off, and queuing again: north scooter, east scooter and 2 more"
}
