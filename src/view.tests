import ./horns
import ./vehicle { Kind }
import ./view_tests/player { Player, gridlocked_player, reckless_player }
import ./view_tests/screen { bar, clock, honk }

test "time brings traffic up to the cow" {
  var player = Player()
  player.run(100)
  expect player.state.game.ticks == 100
  expect player.screen().contains("(--)") and player.screen().count("0 waiting") < 4
}

test "the notice names as many vehicles as fit on its line, and counts the rest" {
  trips = Side.all.map(from => Trip { kind: :scooter, from, to: from.opposite() })
  expect pushed_off_notice(trips[..3])
    == "Pushed off, and queuing again: north scooter, east scooter, south scooter"
  expect pushed_off_notice(trips)
    == "Pushed off, and queuing again: north scooter, east scooter and 2 more"
}

test "an approach that's kept waiting is seen to honk" {
  var player = Player(), has_honked = false
  player.run(100)
  expect not player.screen().contains("HONK") and player.screen().contains("■")
  for _ in 0..200 {
    player.run(1)
    has_honked = has_honked or player.screen().contains("HONK")
  }

  expect has_honked
}

test "it's the sign of the driver's own approach that honks" {
  from = each(Side.all)
  var player = Player()
  player.state.game.traffic.arrive(Trip { kind: :bus, from, to: from.opposite() })
  while player.state.game.traffic.tick() == 0 {}

  screen = player.screen()
  expect screen.count("HONK HONK!") == 1
  expect screen.sign(from).bar == honk
}

test "in rush 37, a bus that's driving away behind a cart fills no bar and doesn't honk" {
  var player = Player()
  player.state.restart(37)
  for tick in 0..221 {
    if tick % 35 == 0 { player.press(" " + ["w", "d", "s", "a"][tick / 35 % 4]) }
    if tick == 216 {
      expect player.state.game.traffic.street.vehicles.any(driven => {
        driven.driver.trip == Trip { kind: :bus, from: :east, to: :south }
          and driven.cells[0].road() == :south
      })

      expect player.screen().sign(:east).bar == bar(0)
    }

    player.run(1)
  }

  expect player.state.game.ticks == 221 and player.state.game.cow.din == 0
  expect not player.screen().contains("HONK")
}

test "a bar follows a cart through the junction, and is empty once its nose is on the road out" {
  var player = Player()
  player.state.game.traffic.arrive(Trip { kind: :cart, from: :north, to: :south })
  while player.screen().sign(:north).bar != bar(11) { player.state.game.traffic.tick() }

  player.press("w")
  while player.first_vehicle().cells[0].road() != :south {
    length = player.first_vehicle().driver.temper.impatience * 12 / 180
    expect length > 0 and player.screen().sign(:north).bar == bar(length)
    player.state.game.traffic.tick()
  }

  expect player.first_vehicle().cells[1].is_in_junction()
  while not player.state.game.traffic.street.vehicles.is_empty() {
    expect player.screen().sign(:north).bar == bar(0) and player.state.game.traffic.cleared == 0
    expect player.first_vehicle().cells.any(cell => cell.is_on_screen())
    player.state.game.traffic.tick()
  }

  expect player.state.game.traffic.cleared == 1
}

test "a bus that has reversed onto its own road still fills its bar, and honks when it stands" {
  var player = gridlocked_player()
  expect player.first_vehicle().driver.temper.impatience >= 150
  player.press("1")
  while player.first_vehicle().cells[0].road() != :north { player.state.game.traffic.tick() }
  while player.first_vehicle().driver.is_backing {
    expect player.screen().sign(:north).bar == bar(12)
    player.state.game.traffic.tick()
  }

  while player.first_vehicle().driver.rest > 0 { player.state.game.traffic.tick() }
  expect player.state.game.traffic.tick() == 50 and player.screen().sign(:north).bar == honk
}

test "the panel follows the clock, the nap and the score" {
  var player = Player()
  player.run(25)
  for line in ["Time left    2:58", "Longest nap  0:02", "Score        20", "Fast asleep"] {
    expect player.screen().contains(line)
  }
}

test "the cow is seen to stir before she gets up" {
  var player = Player()
  for words in ["Her ears twitch", "One eye is open", "She's up"] {
    while not player.screen().contains(words) {
      expect player.state.game.cow.times_woken == 0
      player.run(1)
    }
  }

  expect player.screen().count("(OO)") == 2
}

test "the rush doesn't start until the instructions are dismissed" {
  var player = Player(keys: each("", "\x1b"))
  player.run(10)
  expect player.screen().contains("Enter start") and player.state.game.ticks == 0
}

test "the instructions explain ambulances and WAIT, and leave the keys in sight" {
  var player = Player(keys: "")
  for words in ["Six ambulances", "within 8 seconds", "300", "siren", "says WAIT", "2 seconds"] {
    expect player.screen().contains(words)
  }

  expect player.screen().contains(key_help)
}

test "in rush 2081, a siren sounds at tick 273, and the instructions warn that it can be so soon" {
  var player = reckless_player(2081), reader = Player(keys: "")
  trip = player.state.game.ambulances[0].trip
  player.run_until(250)
  expect player.state.game.traffic.backlog.has(trip)
  for now in 251..=273 {
    player.run_until(now)
    expect player.state.game.traffic.street.vehicles.any(driven => {
      driven.driver.trip == trip and driven.driver.temper.is_honking()
    }) == (now == 273)
  }

  expect reader.screen().card().contains("under one in the junction")
}

fn ticks_until_honk(kind: Kind, is_in_junction: Bool) -> Int {
  var temper = horns.Temper(), ticks = 1
  while temper.stand(kind, is_in_junction) == 0 { ticks += 1 }
  ticks
}

test "what the instructions say of patience is what the drivers do" {
  var reader = Player(keys: "")
  card = reader.screen().card()
  expect card.contains("Every driver loses patience eight times as fast in the junction")
  for kind in Kind.all {
    in_queue = ticks_until_honk(kind, is_in_junction: false)
    expect ticks_until_honk(kind, is_in_junction: true) == in_queue.ceil_div(8)
  }

  expect card.contains("siren comes after five seconds in the queue, or under one in the junction")
  expect tick * ticks_until_honk(:ambulance, is_in_junction: false) == 5s
  expect tick * ticks_until_honk(:ambulance, is_in_junction: true) < 1s
}

test "a pause stops the clock and the signals" {
  var player = Player()
  player.run(5)
  player.press(each("p", "q", "\x1b"))
  player.press("w")
  player.run(10)
  expect player.screen().contains("PAUSED") and not player.session.has_quit()
  expect player.state.game.ticks == 5 and player.state.game.traffic.signals == [:halt; 4]

  player.press(each("p", "\r", "\x1b"))
  player.run(5)
  expect player.state.game.ticks == 10
}

test "the game pauses in a terminal that's too small for it" {
  var player = Player()
  player.session.resize(each((79, 24), (80, 23)))
  player.draw()  // A real terminal is redrawn as soon as it changes size.
  player.run(10)
  expect player.screen().contains("at least 80 by 24") and player.state.game.ticks == 0

  player.session.resize((120, 40))
  expect player.screen().contains("PAUSED")
}

test "Enter doesn't dismiss instructions that the terminal is too small to show" {
  var player = Player(keys: "")
  player.session.resize((60, 10))
  player.draw()
  player.press("\r")
  player.run(5)
  player.session.resize((80, 24))
  expect player.screen().contains("Enter start")
}

test "in a terminal that's too small, Q quits and no other key does anything" {
  phase = each(app.Phase.all)
  start = App { ..gridlocked_player().state, phase }
  printable = List.filled_by(95, i => "{Char(u8(32 + i))}")
  for key in printable + ["\r", "\t", "\x1b", "\x1b[A", "\x1b[B", "\x1b[C", "\x1b[D"] {
    var player = Player { state: start, session: ui.Session((79, 24)) }
    player.draw()
    player.press(key)
    expect player.state.phase == phase and player.state.gridlock == start.gridlock
    expect player.state.game.traffic == start.game.traffic
    expect player.session.has_quit() == (key is "q" | "Q")
  }
}

test "the result stays up until another rush is asked for, and the best score is kept" {
  var player = Player()
  player.press("w")
  for _ in 0..game.rush_ticks - 1 { player.state.tick() }
  player.run(1)
  player.press("wasd 1p")
  score = player.state.game.score()
  expect player.screen().contains("RUSH HOUR 1 IS OVER") and player.screen().contains("{score}  │")

  expect player.state.best_score == score
  player.state.best_score = score + 10

  screen = player.screen()
  (cleared, nap) = (player.state.game.traffic.cleared, player.state.game.cow.longest_nap)
  expect screen.has_words("Vehicles cleared {cleared} {10 * cleared}")
  expect screen.has_words("Longest nap {clock(nap)} {10 * (nap / 10)}")
  expect screen.has_words("Score {score}") and screen.has_words("Best this sitting {score + 10}")

  (key, seed) = each(("r", 1), ("\r", 2))
  player.press(key)
  expect player.state.phase is :playing and player.state.game.ticks == 0
  expect player.state.seed == seed and player.state.best_score == score + 10

  var fresh = game.Game(seed)
  for _ in 0..50 { fresh.tick() }
  player.run(50)
  expect player.state.game.traffic == fresh.traffic
}

test "the result counts the ambulances that were on time, in the score and in the best score" {
  var player = Player()
  player.state.best_score = 5000
  player.press("wasd")
  edit traffic = player.state.game.traffic
  for _ in 0..266 {
    traffic.arrive(Trip { kind: :scooter, from: :north, to: :south })
  }

  while traffic.cleared < 266 { traffic.tick() }

  // Four ambulances get through, and the clock skips the other two.
  player.run_quietly_until(1249)
  game.skip_to(edit player.state.game, 1799)
  player.run_quietly_until(1800)
  player.session.resize(each((80, 24), (120, 40)))
  for words in [
    "Vehicles cleared 270 2700",
    "Longest nap 2:05 1250",
    "Ambulances on time 4 of 6 1200",
    "Score 5150",
    "Best this sitting 5150",
  ] {
    expect player.screen().has_words("│ {words} │")
  }
}

test "a card is shown whole, with nothing beside it" {
  var player = gridlocked_player()
  player.state.phase = each(app.Phase.instructions, app.Phase.paused, app.Phase.over)
  player.session.resize(each((80, 24), (120, 40)))
  lines = player.screen().text.lines().map(line => "{line.trim()}")
  top = lines.find_where(line => line.starts_with("╭") and line.ends_with("╮"))
  bottom = lines.find_where(line => line.starts_with("╰") and line.ends_with("╯"))
  (some(first), some(last)) = (top, bottom) else panic("an edge is cut off, or isn't alone")
  expect lines[first + 1..last].all(line => line.starts_with("│") and line.ends_with("│"))
}

test "rush 42 scores 3850 by the clock, and the same again after a capital R" {
  set_time_limit(120s)
  var player = Player()
  player.state.restart(42)
  player.play_by_the_clock()
  player.screen().expect_card([
    "RUSH HOUR 42 IS OVER",
    "Vehicles cleared 268 2680",
    "Longest nap 0:57 570",
    "Ambulances on time 2 of 6 600",
    "Score 3850",
    "She was woken 8 times.",
    "She'll be filing a complaint.",
  ])

  first_result = player.screen().card()
  player.press("R")
  player.play_by_the_clock()
  expect player.screen().card() == first_result
}

test "rush 7 scores 5110 by the clock, which is still the best after rush 8" {
  set_time_limit(120s)
  var player = Player()
  player.state.restart(7)
  player.play_by_the_clock()
  player.screen().expect_card([
    "Vehicles cleared 289 2890",
    "Longest nap 1:42 1020",
    "Ambulances on time 4 of 6 1200",
    "Score 5110",
    "She was woken 6 times.",
    "She's had better mornings.",
  ])

  player.press("\r")
  player.play_by_the_clock()
  player.screen().expect_card(["RUSH HOUR 8 IS OVER", "Score 3880", "Best this sitting 5110"])
}

test "rush 4294967295 scores 240 with everyone halted, and rush 0 comes after it" {
  set_time_limit(120s)
  var player = Player()
  player.state.restart(4_294_967_295)
  player.run_until(1800)
  player.screen()
    .expect_card(["RUSH HOUR 4294967295 IS OVER", "Score 240", "She was woken 41 times."])

  player.press("\r")
  expect player.state.phase is :playing and player.state.seed == 0 and player.state.game.ticks == 0
}
