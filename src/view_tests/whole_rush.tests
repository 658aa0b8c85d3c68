// Checks the whole screen against the model, at every tick of a rush.
import random
import ../app { App }
import ../game
import ./model { check_screen }
import ./player { Player }

// Presses each of the gridlock's digits, in a copy of the game.
fn try_each_digit(state: App) {
  is_dropped = state.gridlock.undone_at is some(undone) and state.game.ticks - undone < 5
  for number in 1..=min(state.chain().size, 9) {
    var player = Player()
    player.state = state
    player.press("{number}")
    app.check_pick(state, player.state, number, is_dropped)
  }
}

test "through a rush of mashed keys, the cow, each vehicle and the gridlock are drawn where they are" {
  set_time_limit(120s)

  // Rush 116 is played here because it brings a chain that's too long for the nine digits.
  (rush, seed, long_chain) = each((1, 0, 3), (4, 1, 3), (51, 51, 7), (116, 116, 10))
  var player = Player(), whims = random.new(seed), longest_chain = 0
  player.state.restart(rush)
  player.session.resize(if seed == 1 { (94, 30) } else { (80, 24) })
  keys = ["w", "a", "s", "d", "1", "2", "9", "\t"]
  player.press("wasd")
  while player.state.game.ticks < game.rush_ticks - 1 {
    if whims.below(8) == 0 { player.press(keys[whims.below(keys.size)]) }
    player.state.tick()

    check_screen(player.screen(), player.state)
    if player.state.chain().size > longest_chain {
      try_each_digit(player.state)
      longest_chain = player.state.chain().size
    }
  }

  expect longest_chain >= long_chain and player.state.game.cow.times_woken > 0
}
