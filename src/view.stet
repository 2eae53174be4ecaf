// What the screen shows, and what each key does.
import extra/term_ui as ui
import extra/tui { Frame, Key }
import ./app { Action, App }
import ./cards
import ./gauges
import ./round
import ./scene
import ./sight { Sight }

const tick_time = 1s / round.ticks_per_second

// The game's screen has a fixed size, and sits in the middle of a larger terminal.
const columns = scene.columns
const rows = gauges.rows_above + scene.rows + gauges.rows_below

table action_for(key: Key) -> Action? {
  :up or :char('k' | 'K')     => :move(:steer(:up))
  :down or :char('j' | 'J')   => :move(:steer(:down))
  :char('i' | 'I')            => :move(:steer(:nudge_up))
  :char('m' | 'M')            => :move(:steer(:nudge_down))
  :right or :char('l' | 'L')  => :move(:hurry)
  :char(' ')                  => :move(:hold_breath)
  :char('t' | 'T')            => :move(:twist)
  :char('s' | 'S')            => :move(:snip)
  :escape or :char('p' | 'P') => :toggle_pause
  :enter                      => :begin
  :char('r' | 'R')            => :try_again
  :char('y' | 'Y')            => :give_up
  else                        => none
}

pub fn sight_at(columns_available: Int, rows_available: Int) -> Sight {
  if columns_available >= columns and rows_available >= rows { :in_sight } else { :out_of_sight }
}

// The update has to come before the drawing, or the frame could miss a pause that has just begun.
pub fn show(edit state: App, at_keys: Sight, is_behind: Bool) {
  if ui.is_pressed(:char('q')) or ui.is_pressed(:char('Q')) { ui.quit() }
  ui.with_size((columns_available, rows_available) => {
    now = sight_at(columns_available, rows_available)
    update(edit state, sight.mode_for(at_keys, is_behind, now))
    match now {
      :in_sight => ui.canvas((edit frame) => {
        (left, top) = ((columns_available - columns) / 2, (rows_available - rows) / 2)
        frame.put_frame(left, top, screen(state))
      })
      :out_of_sight =>
        ui.text("Please enlarge the terminal to {columns} by {rows}, or press Q to quit.")
    }
  })
}

// This runs again after every key or timer, so it changes the state only inside a handler, apart
// from pausing, which is the same however often it's done. The three parts could be in any order,
// since each key and tick is an event of its own, and a mode that pauses allows neither.
fn update(edit state: App, mode: sight.Mode) {
  if mode.play_pauses { state.pause() }

  // A key only goes to a handler that the last frame had, so this one is there in every mode.
  ui.intercept_keys(event => {
    :key(key, :plain) = event else return false
    action = action_for(key) else return false
    if mode.keys_count { state.act(action) }
    true
  })

  // A timer starts over if a frame leaves it out, so this one is kept while the clock is held.
  is_tick_due = state.stage is :playing and ui.every("tick", tick_time)
  if is_tick_due and mode.clock_runs { state.tick() }
}

fn screen(state: App) -> Frame {
  var frame = Frame.new((columns, rows))
  scene.draw(edit frame, gauges.rows_above, state.round)
  gauges.draw(edit frame, state)
  cards.draw(edit frame, 2 * gauges.rows_above + scene.rows, state)
  frame
}
