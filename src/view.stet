// What the screen shows, and what each key does.
import extra/term_ui as ui
import extra/tui { Frame, Key }
import ./app { App }
import ./board
import ./game
import ./grid { Side }
import ./palette { plain }
import ./panel

const columns = 80
const rows = 24
const tick = 1s / game.ticks_per_second

const key_help = "Arrows/WASD beckon or halt   Space halt all   1-9 back out   Q quit"

table keys_for(side: Side) -> [Key; 2] {
  :north => [:up, :char('w')]
  :east  => [:right, :char('d')]
  :south => [:down, :char('s')]
  :west  => [:left, :char('a')]
}

// This runs again after every key or timer, so it changes the state only inside a handler.
pub fn show(edit state: App) {
  if ui.every("tick", tick) { state.tick() }
  for side in Side.all {
    if keys_for(side).any(key => ui.is_pressed(key)) { state.wave(side) }
  }

  for number in 1..=board.max_number {
    if ui.is_pressed(:char(Char(u8('0' + number)))) { state.back_out(number) }
  }

  if ui.is_pressed(:tab) { state.renumber_from(1) }
  if ui.is_pressed(:char(' ')) { state.halt_all() }
  if ui.is_pressed(:char('q')) { ui.quit() }

  ui.canvas((edit frame) => {
    (left, top) = (max(frame.columns - columns, 0) / 2, max(frame.rows - rows, 0) / 2)
    frame = palette.blank_frame(frame.columns, frame.rows)
    frame.put_frame(left, top, screen(state))
  })
}

fn screen(state: App) -> Frame {
  var frame = palette.blank_frame(columns, rows)
  chain = state.chain()
  frame.put_frame(0, 0, board.draw(state.game, chain))
  frame.put_frame(columns - panel.columns, 0, panel.draw(state.game, chain))
  frame.put(0, rows - 1, key_help, plain(palette.gray))
  frame
}
