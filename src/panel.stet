// Draws the panel beside the junction.
import extra/tui { Color, Frame }
import ./board
import ./cow { Mood, waking_din }
import ./game { Game, ambulance_bonus, rush_ticks, ticks_per_second }
import ./palette { bold, gray, plain, white }
import ./vehicle { Kind, Vehicle }

pub const columns = 34

const gauge_width = 20
const news_row = 14
const legend_row = 15

// A gridlock's list takes the legend's place.
const gridlock_row = legend_row
const max_listed = 4

// `chain` is the gridlock, as positions in the street's vehicles. It's empty if there's none.
pub fn draw(game: Game, chain: [Size]) -> Frame {
  var frame = palette.blank_frame(columns, board.rows)
  frame.put(0, 0, "LET THE COW SLEEP", bold(palette.yellow))
  draw_cow(edit frame, game)
  draw_scores(edit frame, game)
  draw_news(edit frame, game)
  if chain.is_empty() {
    draw_legend(edit frame)
  } else {
    draw_gridlock(edit frame, game.traffic.street.vehicles, chain)
  }

  frame
}

table caption(mood: Mood) -> Str {
  :deep_asleep  => "Fast asleep."
  :stirring     => "Her ears twitch."
  :one_eye_open => "One eye is open!"
  :up           => "She's up! Give her room to move."
}

table alarm(mood: Mood) -> Color {
  :deep_asleep         => palette.green
  :stirring            => palette.yellow
  :one_eye_open or :up => palette.red
}

const lying = ["", `   ^__^  _________`, `   (EE)\/  @@   @ \`, `   (__)\___@_______)~`]

const standing = [
  `   ^__^  _________`,
  `   (EE)\/  @@   @ \  MOO!`,
  `   (__)\___@_______)\`,
  `        ||     ww||`,
]

fn draw_cow(edit frame: Frame, game: Game) {
  mood = game.cow.mood()
  for row, line in if mood is :up { standing } else { lying } {
    frame.put(0, 1 + row, line.replace("EE", board.eyes(mood)), bold(white))
  }

  if mood is :deep_asleep | :stirring {
    frame.put(6, 1, "z Z z".first_bytes(1 + 2 * (game.ticks / 8 % 3)), plain(palette.cyan))
  }

  frame.put(0, 5, caption(mood), bold(alarm(mood)))
  frame.put(0, 6, "Noise", plain(gray))
  noise = palette.gauge(game.cow.din * gauge_width / waking_din, gauge_width)
  frame.put(13, 6, noise, plain(alarm(mood)))
}

pub fn minutes(seconds: Int) -> Text { "{seconds / 60}:{(seconds % 60).zero_pad(2)}" }

fn draw_scores(edit frame: Frame, game: Game) {
  lines = [
    ("Time left", minutes((rush_ticks - game.ticks).ceil_div(ticks_per_second))),
    ("Cleared", "{game.traffic.cleared}"),
    ("This nap", minutes(game.cow.nap / ticks_per_second)),
    ("Longest nap", minutes(game.cow.longest_nap / ticks_per_second)),
    ("Ambulances", "{game.ambulances_on_time()} on time"),
    ("Score", "{game.score()}"),
  ]
  for row, (label, value) in lines {
    frame.put(0, 8 + row, label, plain(gray))
    frame.put(13, 8 + row, value, bold(white))
  }
}

// Follows the latest ambulance to be announced.
fn draw_news(edit frame: Frame, game: Game) {
  ambulance = game.ambulances.last_where(planned => planned.is_announced(game.ticks)) else return
  news = ambulance.news(game.ticks) else return
  (words, color) = match news {
    :arrives_in(ticks) => ("Arrives in {ticks.ceil_div(ticks_per_second)}", palette.pink)
    :deadline_in(ticks) => ("Cross within {ticks.ceil_div(ticks_per_second)}", palette.pink)
    :on_time => ("On time +{ambulance_bonus}", palette.green)
    :late => ("Late", palette.yellow)
  }

  line = " {ambulance.trip.from.name} ambulance: {words}"
  frame.put(0, news_row, line.pad_end(columns - 1), bold(palette.black, color))
}

table habit(kind: Kind) -> Str {
  :scooter   => "scooters dart through"
  :cart      => "carts keep left"
  :bus       => "buses swing wide"
  :ambulance => "ambulances can't wait"
}

fn draw_legend(edit frame: Frame) {
  for index, kind in Kind.all {
    row = legend_row + 2 * index
    picture = board.body(kind).repeat(kind.length - 1) + board.nose(kind, :east)
    frame.put(8 - picture.size, row, picture, board.paintwork(kind))
    frame.put(10, row, habit(kind), plain(gray))
  }
}

fn draw_gridlock(edit frame: Frame, vehicles: [Vehicle], chain: [Size]) {
  frame.put(0, gridlock_row, " GRIDLOCK! ".pad_end(columns - 1), bold(white, palette.red))
  frame.put(0, gridlock_row + 1, "Press a number to back one out.", bold(white))
  for place, index in chain.first_items(max_listed) {
    trip = vehicles[index].driver.trip
    row = gridlock_row + 2 + place
    next = (place + 1) % chain.size + 1
    frame.put(0, row, " {place + 1} ", bold(white, palette.red))
    frame.put(4, row, "{trip.from.name} {trip.kind.name} waits on {next}", plain(white))
  }

  if chain.size > max_listed {
    more = "and {chain.size - max_listed} more (Tab renumbers)"
    frame.put(4, gridlock_row + 2 + max_listed, more, plain(gray))
  }
}
