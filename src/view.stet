// What the screen shows, and what each key does.
import extra/term_ui as ui
import extra/tui { Frame, Key }
import ./app { App }
import ./board
import ./cards
import ./game
import ./grid { Side }
import ./palette { bold, plain }
import ./panel
import ./vehicle { Trip }

const columns = 80
const rows = 24
const notice_row = rows - 2
const key_help_row = rows - 1

const tick = 1s / game.ticks_per_second

const key_help = "Arrows/WASD beckon or halt   Space halt all   1-9 back out   P pause"

table keys_for(side: Side) -> (Key, Char) {
  :north => (:up, 'w')
  :east  => (:right, 'd')
  :south => (:down, 's')
  :west  => (:left, 'a')
}

// This runs again after every key or timer, so it changes the state only inside a handler.
pub fn show(edit state: App) {
  ui.with_size((width, height) => {
    if width < columns or height < rows { return ask_for_room(edit state) }

    match state.phase {
      :playing => play(edit state)
      :instructions => if ui.is_pressed(:enter) or is_typed('p') { state.phase = :playing }
      :paused => if ui.is_pressed(:enter) or is_typed('p') or is_escape_pressed() {
        state.phase = :playing
      }
      :over => {
        if ui.is_pressed(:enter) { state.restart(Int(u32.wrap(state.seed + 1))) }
        if is_typed('r') { state.restart(state.seed) }
      }
    }

    if state.phase is not :playing and is_typed('q') { ui.quit() }
    ui.canvas((edit frame) => {
      frame = palette.blank_frame(frame.columns, frame.rows)
      put_centered(edit frame, screen(state))
    })
  })
}

fn ask_for_room(edit state: App) {
  if state.phase is :playing and ui.every("tick", tick) { state.phase = :paused }
  if is_typed('q') { ui.quit() }
  ui.text("Make the terminal at least {columns} by {rows}, or press Q to quit.")
}

// Takes a letter with or without Caps Lock.
fn is_typed(letter: Char) -> Bool {
  ui.is_pressed(:char(letter)) or ui.is_pressed(:char(letter.upper_ascii()))
}

// Esc and then [ or O could begin an arrow, so they're read as Alt even though main turns that off.
fn is_escape_pressed() -> Bool {
  ui.is_pressed(:escape) or ['[', 'O'].any(key => ui.is_pressed(:char(key), mods: :alt))
}

fn play(edit state: App) {
  if ui.every("tick", tick) { state.tick() }

  for side in Side.all {
    (arrow, letter) = keys_for(side)
    if ui.is_pressed(arrow) or is_typed(letter) { state.wave(side) }
  }

  for number in 1..=board.max_number {
    if ui.is_pressed(:char(Char(u8('0' + number)))) { state.back_out(number) }
  }

  if ui.is_pressed(:tab) { state.shift_numbers() }
  if ui.is_pressed(:char(' ')) { state.halt_all() }

  // Q is next to W and A, so it only pauses. A second one quits.
  if is_typed('p') or is_typed('q') or is_escape_pressed() { state.phase = :paused }
}

fn put_centered(edit frame: Frame, inner: Frame) {
  (left, top) = (max(frame.columns - inner.columns, 0) / 2, max(frame.rows - inner.rows, 0) / 2)
  frame.put_frame(left, top, inner)
}

// A card hides the whole of its rows, so that it can't cut through a word or a number.
fn put_card(edit frame: Frame, card: Frame) {
  var band = palette.blank_frame(frame.columns, card.rows)
  put_centered(edit band, card)
  put_centered(edit frame, band)
}

// Says what became of these vehicles. It counts those that there's no room to name.
fn pushed_off_notice(trips: [Trip]) -> Text {
  var names = trips.map(trip => "{trip.from.name} {trip.kind.name}")
  if names is [name] {
    return "The {name} was pushed off the road, and has rejoined its queue."
  }

  while not names.is_empty() {
    more = if names.size < trips.size { " and {trips.size - names.size} more" } else { "" }
    notice = "Pushed off, and queuing again: {names.join(", ")}{more}"
    if notice.size <= columns { return notice }
    _ = names.pop()
  }

  ""
}

fn screen(state: App) -> Frame {
  var frame = palette.blank_frame(columns, rows)
  chain = state.chain()
  frame.put_frame(0, 0, board.draw(state.game, chain))
  frame.put_frame(columns - panel.columns, 0, panel.draw(state.game, chain))
  notice = pushed_off_notice(state.game.traffic.pushed_off.trips())
  frame.put(0, notice_row, notice, bold(palette.yellow))
  frame.put(0, key_help_row, key_help, plain(palette.gray))
  match state.phase {
    :playing => {}
    :instructions => put_card(edit frame, cards.instructions())
    :paused => put_card(edit frame, cards.pause())
    :over => put_card(edit frame, cards.result(state))
  }

  frame
}
