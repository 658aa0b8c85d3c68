// What the screen shows, and what each key does.
import extra/term_ui as ui
import extra/tui { Frame, Key }
import ./app { App }
import ./board
import ./game
import ./grid { Side }
import ./palette { plain }

const columns = 80
const rows = 24
const tick = 1s / game.ticks_per_second

table keys_for(side: Side) -> [Key; 2] {
  :north => [:up, :char('w')]
  :east  => [:right, :char('d')]
  :south => [:down, :char('s')]
  :west  => [:left, :char('a')]
}

// This runs again after every key or timer, so it changes the state only inside a handler.
pub fn show(edit state: App) {
  if ui.every("tick", tick) { state.game.tick() }
  for side in Side.all {
    if keys_for(side).any(key => ui.is_pressed(key)) { state.wave(side) }
  }

  if ui.is_pressed(:char(' ')) { state.halt_all() }
  if ui.is_pressed(:char('q')) { ui.quit() }

  ui.canvas((edit frame) => {
    fill(edit frame)
    (left, top) = (max(frame.columns - columns, 0) / 2, max(frame.rows - rows, 0) / 2)
    frame.put_frame(left, top, screen(state))
  })
}

fn fill(edit frame: Frame) {
  blank = " ".repeat(frame.columns)
  for row in 0..frame.rows { frame.put(0, row, blank, plain(palette.white)) }
}

fn screen(state: App) -> Frame {
  var frame = Frame((columns, rows))
  fill(edit frame)
  frame.put_frame(0, 0, board.draw(state.game))
  frame.put(
    1,
    rows - 1,
    "Arrows or WASD beckon/halt   Space halt all   Q quit",
    plain(palette.gray),
  )
  frame
}
