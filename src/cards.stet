// The cards that are laid over the game: the instructions, the pause and the result.
import extra/tui { Frame }
import ./app { App }
import ./game { rush_ticks, ticks_per_second }
import ./palette { bold, plain, white }
import ./panel

pub fn instructions() -> Frame {
  lines = [
    "A cow has settled in your junction, and rush hour is starting.",
    "",
    "Beckon an approach with its arrow key, and halt it with the same",
    "key. Dots show where each driver means to go.",
    "",
    "Let too many in at once and they'll lock. The chain turns red:",
    "press a vehicle's number to back it out. Unless you've halted it,",
    "its approach says WAIT, and goes 2 seconds after the reversing ends.",
    "",
    "Six ambulances (++++>>) will come, each announced 5 seconds ahead.",
    "Get one across within 8 seconds of its arrival to earn 300. You also",
    "score for each vehicle cleared, and for the cow's longest nap.",
    "",
    "Drivers who wait too long honk. Enough noise wakes her, and she moves",
    "somewhere worse. Every driver loses patience eight times as fast in",
    "the junction, so an ambulance's siren comes after five seconds in the",
    "queue, or under one in the junction. It's twice as loud as a bus.",
  ]
  card("LET THE COW SLEEP", lines.map(line => "{line}"), "Enter start   Q quit")
}

pub fn pause() -> Frame {
  card("PAUSED", ["Even the cow holds her breath."], "Enter or Esc resume   Q quit")
}

fn verdict(longest_nap: Size) -> Str {
  if longest_nap == rush_ticks { return "She slept through the whole thing!" }
  if longest_nap >= rush_ticks * 2 / 3 { return "She has almost forgiven you." }
  if longest_nap >= rush_ticks / 3 { return "She's had better mornings." }
  "She'll be filing a complaint."
}

pub fn result(state: App) -> Frame {
  rush = state.game
  on_time = "{rush.ambulances_on_time()} of {rush.ambulances.size}"
  lines = [
    tally("Vehicles cleared", "{rush.traffic.cleared}", rush.vehicle_points()),
    tally("Longest nap", panel.minutes(rush.cow.longest_nap / ticks_per_second), rush.nap_points()),
    tally("Ambulances on time", on_time, rush.ambulance_points()),
    tally("Score", "", rush.score()),
    "",
    tally("Best this sitting", "", state.best_score),
    "",
    "She was woken {rush.cow.times_woken.with_noun("time", "times")}.",
    verdict(rush.cow.longest_nap),
  ]
  card("RUSH HOUR {state.seed} IS OVER", lines, "Enter next rush   R retry   Q quit")
}

fn tally(label: Str, amount: Str, points: Int) -> Text {
  label.pad_end(18) + amount.pad_start(8) + "{points}".pad_start(8)
}

fn card(title: Str, lines: [Text], keys: Str) -> Frame {
  width = max(lines.map(line => line.size).max() else 0, max(title.size, keys.size)) + 4
  var frame = palette.blank_frame(width + 2, lines.size + 6)
  border = plain(palette.yellow)
  for row in 0..frame.rows {
    frame.put(0, row, "│", border)
    frame.put(width + 1, row, "│", border)
  }

  frame.put(0, 0, "╭{"─".repeat(width)}╮", border)
  frame.put(0, frame.rows - 1, "╰{"─".repeat(width)}╯", border)
  frame.put(3, 1, title, bold(palette.yellow))
  for row, line in lines { frame.put(3, 3 + row, line, plain(white)) }
  frame.put(3, frame.rows - 2, keys, bold(palette.green))
  frame
}

expect verdict(rush_ticks).contains("whole thing")
expect verdict(rush_ticks - 1).contains("almost")
expect verdict(30 * ticks_per_second).contains("complaint")

test verdict {
  599  => "She'll be filing a complaint."
  600  => "She's had better mornings."
  1199 => "She's had better mornings."
  1200 => "She has almost forgiven you."
}
