// The panel's clock and score, the result, and the rush that follows it.
import ../game
import ../vehicle { Trip }
import ./player { Player }
import ./screen { clock }

test "the panel follows the clock, the nap and the score" {
  var player = Player()
  player.run(25)
  for line in ["Time left    2:58", "Longest nap  0:02", "Score        20", "Fast asleep"] {
    expect player.screen().contains(line)
  }
}

test "the result stays up until another rush is asked for, and the best score is kept" {
  var player = Player()
  player.press("w")
  for _ in 0..game.rush_ticks - 1 { player.state.tick() }
  player.run(1)
  player.press("wasd 1p")
  score = player.state.game.score()
  expect player.screen().contains("RUSH HOUR 1 IS OVER") and player.screen().contains("{score}  │")

  expect player.state.best_score == score
  player.state.best_score = score + 10

  screen = player.screen()
  (cleared, nap) = (player.state.game.traffic.cleared, player.state.game.cow.longest_nap)
  expect screen.has_words("Vehicles cleared {cleared} {10 * cleared}")
  expect screen.has_words("Longest nap {clock(nap)} {10 * (nap / 10)}")
  expect screen.has_words("Score {score}") and screen.has_words("Best this sitting {score + 10}")

  (key, seed) = each(("r", 1), ("\r", 2))
  player.press(key)
  expect player.state.phase is :playing and player.state.game.ticks == 0
  expect player.state.seed == seed and player.state.best_score == score + 10

  var fresh = game.Game(seed)
  for _ in 0..50 { fresh.tick() }
  player.run(50)
  expect player.state.game.traffic == fresh.traffic
}

test "the result counts the ambulances that were on time, in the score and in the best score" {
  var player = Player()
  player.state.best_score = 5000
  player.press("wasd")
  edit traffic = player.state.game.traffic
  for _ in 0..266 {
    traffic.arrive(Trip { kind: :scooter, from: :north, to: :south })
  }

  while traffic.cleared < 266 { traffic.tick() }

  // Four ambulances get through, and the clock skips the other two.
  player.run_quietly_until(1249)
  game.skip_to(edit player.state.game, 1799)
  player.run_quietly_until(1800)
  player.session.resize(each((80, 24), (120, 40)))
  for words in [
    "Vehicles cleared 270 2700",
    "Longest nap 2:05 1250",
    "Ambulances on time 4 of 6 1200",
    "Score 5150",
    "Best this sitting 5150",
  ] {
    expect player.screen().has_words("│ {words} │")
  }
}

test "rush 42 scores 3850 by the clock, and the same again after a capital R" {
  set_time_limit(120s)
  var player = Player()
  player.state.restart(42)
  player.play_by_the_clock()
  player.screen().expect_card([
    "RUSH HOUR 42 IS OVER",
    "Vehicles cleared 268 2680",
    "Longest nap 0:57 570",
    "Ambulances on time 2 of 6 600",
    "Score 3850",
    "She was woken 8 times.",
    "She'll be filing a complaint.",
  ])

  first_result = player.screen().card()
  player.press("R")
  player.play_by_the_clock()
  expect player.screen().card() == first_result
}

test "rush 7 scores 5110 by the clock, which is still the best after rush 8" {
  set_time_limit(120s)
  var player = Player()
  player.state.restart(7)
  player.play_by_the_clock()
  player.screen().expect_card([
    "Vehicles cleared 289 2890",
    "Longest nap 1:42 1020",
    "Ambulances on time 4 of 6 1200",
    "Score 5110",
    "She was woken 6 times.",
    "She's had better mornings.",
  ])

  player.press("\r")
  player.play_by_the_clock()
  player.screen().expect_card(["RUSH HOUR 8 IS OVER", "Score 3880", "Best this sitting 5110"])
}

test "rush 4294967295 scores 240 with everyone halted, and rush 0 comes after it" {
  set_time_limit(120s)
  var player = Player()
  player.state.restart(4_294_967_295)
  player.run_until(1800)
  player.screen()
    .expect_card(["RUSH HOUR 4294967295 IS OVER", "Score 240", "She was woken 41 times."])

  player.press("\r")
  expect player.state.phase is :playing and player.state.seed == 0 and player.state.game.ticks == 0
}
