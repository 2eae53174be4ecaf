// What the screen shows, and what each key does.
import extra/term_ui as ui
import extra/tui { Key }
import ./app { Action, App }
import ./game
import ./gauges
import ./scene

const tick_time = 1s / game.ticks_per_second

table action_for(key: Key) -> Action? {
  :up or :char('k' | 'K')   => :steer(:up)
  :down or :char('j' | 'J') => :steer(:down)
  :char(' ')                => :hold_breath
  :char('t' | 'T')          => :twist
  :char('s' | 'S')          => :snip
  else                      => none
}

// This runs again after every key or timer, so it changes the state only inside a handler.
pub fn show(edit state: App) {
  ui.intercept_keys(event => {
    :key(key, :plain) = event else return false
    action = action_for(key) else return false
    state.act(action)
    true
  })

  if ui.is_pressed(:char('q')) or ui.is_pressed(:char('Q')) { ui.quit() }
  if ui.every("tick", tick_time) { state.tick() }
  ui.canvas((edit frame) => {
    scene.draw(edit frame, 0, gauges.rows_above, state.game)
    gauges.draw(edit frame, state)
  })
}
