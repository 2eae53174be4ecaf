// What the screen shows, and what each key does.
import extra/term_ui as ui
import extra/tui { Frame, Key }
import ./app { Action, App }
import ./cards
import ./game
import ./gauges
import ./scene

const tick_time = 1s / game.ticks_per_second

// The game's screen has a fixed size, and sits in the middle of a larger terminal.
const columns = scene.columns
const rows = gauges.rows_above + scene.rows + gauges.rows_below

table action_for(key: Key) -> Action? {
  :up or :char('k' | 'K')     => :move(:steer(:up))
  :down or :char('j' | 'J')   => :move(:steer(:down))
  :char('i' | 'I')            => :move(:steer(:nudge_up))
  :char('m' | 'M')            => :move(:steer(:nudge_down))
  :right or :char('l' | 'L')  => :move(:hurry)
  :char(' ')                  => :move(:hold_breath)
  :char('t' | 'T')            => :move(:twist)
  :char('s' | 'S')            => :move(:snip)
  :escape or :char('p' | 'P') => :toggle_pause
  :enter                      => :begin
  :char('r' | 'R')            => :try_again
  :char('y' | 'Y')            => :give_up
  else                        => none
}

pub fn fits(columns_available: Int, rows_available: Int) -> Bool {
  columns_available >= columns and rows_available >= rows
}

// What the player can see of the game. Keys can arrive late, so the terminal's present size doesn't
// always tell.
pub type Sight =
  // No frame or key is waiting.
  | caught_up
  // Some are, but the terminal was large enough when the latest keys to arrive were pressed.
  | behind
  // It was too small when they were pressed, or the program has been suspended since.
  | hidden

// This runs again after every key or timer, so it changes the state only inside a handler, apart
// from pausing, which is the same however often it's done.
pub fn show(edit state: App, sight: Sight) {
  if ui.is_pressed(:char('q')) or ui.is_pressed(:char('Q')) { ui.quit() }
  ui.with_size((columns_available, rows_available) => {
    is_too_small = not fits(columns_available, rows_available)
    is_tick_due = state.stage is :playing and ui.every("tick", tick_time)
    is_hidden = sight is :hidden or (sight is :caught_up and is_too_small)
    if is_hidden { state.pause() }

    // A key only goes to a handler that the last frame had, so this one is there even while hidden.
    ui.intercept_keys(event => {
      :key(key, :plain) = event else return false
      action = action_for(key) else return false
      if not is_hidden { state.act(action) }
      true
    })

    if is_too_small {
      ui.text("Please enlarge the terminal to {columns} by {rows}, or press Q to quit.")
      return
    }

    if is_tick_due and sight is :caught_up { state.tick() }
    ui.canvas((edit frame) => {
      frame.put_frame((columns_available - columns) / 2, (rows_available - rows) / 2, screen(state))
    })
  })
}

fn screen(state: App) -> Frame {
  var frame = Frame.new((columns, rows))
  scene.draw(edit frame, gauges.rows_above, state.game)
  gauges.draw(edit frame, state)
  cards.draw(edit frame, 2 * gauges.rows_above + scene.rows, state)
  frame
}
