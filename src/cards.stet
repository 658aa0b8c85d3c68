// The cards that are laid over the game: the instructions, the pause and the result.
import extra/tui { Frame }
import ./app { App }
import ./game { ticks_per_second }
import ./palette { bold, plain, white }
import ./panel

pub fn instructions() -> Frame {
  lines = [
    "A cow has settled in your junction, and rush hour is starting.",
    "",
    "Beckon an approach with its arrow key, and halt it with the same",
    "key. Dots show where each driver means to go.",
    "",
    "Drivers who wait too long honk. Enough noise wakes the cow, and",
    "she moves somewhere worse.",
    "",
    "Let too many in at once and they'll lock. The chain turns red:",
    "press a vehicle's number to back it out.",
    "",
    "You score for each vehicle cleared, and for her longest nap.",
  ]
  card("LET THE COW SLEEP", lines.map(line => "{line}"), "Enter start   Q quit")
}

pub fn pause() -> Frame {
  card("PAUSED", ["Even the cow holds her breath."], "Enter resume   Q quit")
}

table verdict(times_woken: Size) -> Str {
  0     => "She slept through the whole thing!"
  1     => "She woke once, and has forgiven you."
  2..=4 => "She's had better mornings."
  else  => "She'll be filing a complaint."
}

pub fn result(state: App) -> Frame {
  rush = state.game
  lines = [
    tally("Vehicles cleared", "{rush.traffic.cleared}", rush.vehicle_points()),
    tally("Longest nap", panel.minutes(rush.cow.longest_nap / ticks_per_second), rush.nap_points()),
    tally("Score", "", rush.score()),
    "",
    tally("Best this sitting", "", state.best_score),
    "",
    verdict(rush.cow.times_woken),
  ]
  card("RUSH HOUR {state.seed} IS OVER", lines, "Enter next rush   R retry   Q quit")
}

fn tally(label: Str, amount: Str, points: Int) -> Text {
  label.pad_end(18) + amount.pad_start(6) + "{points}".pad_start(10)
}

fn card(title: Str, lines: [Text], keys: Str) -> Frame {
  width = max(lines.map(line => line.size).max() else 0, max(title.size, keys.size)) + 4
  var frame = palette.blank_frame(width + 2, lines.size + 6)
  border = plain(palette.yellow)
  for row in 0..frame.rows {
    frame.put(0, row, "│", border)
    frame.put(width + 1, row, "│", border)
  }

  frame.put(0, 0, "╭{"─".repeat(width)}╮", border)
  frame.put(0, frame.rows - 1, "╰{"─".repeat(width)}╯", border)
  frame.put(3, 1, title, bold(palette.yellow))
  for row, line in lines { frame.put(3, 3 + row, line, plain(white)) }
  frame.put(3, frame.rows - 2, keys, bold(palette.green))
  frame
}
