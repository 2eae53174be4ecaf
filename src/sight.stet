// When a key counts, when play pauses and when the clock runs. That depends on whether the player
// can see the game, and on whether the terminal is behind, which means that a frame or a key is
// still waiting. The backlog keeps track of both, and the view obeys the answer.

// The game is out of sight while the terminal is too small for it, or the program is suspended.
pub type Sight = in_sight | out_of_sight

// In every mode, Q quits, and the clock only runs in play.
pub table Mode | keys_count: Bool | play_pauses: Bool | clock_runs: Bool {
  live         | true             | false             | true
  catching_up  | true             | false             | false
  locked       | false            | true              | false
}

// `at_keys` is for the moment when the latest keys to arrive were pressed, and a suspension since
// then puts them out of sight too. `now` is for the terminal's present size. Keys can arrive late,
// so that only matters once the terminal has caught up.
pub table mode_for(at_keys: Sight, is_behind: Bool, now: Sight) -> Mode {
  :out_of_sight | _     | _             => :locked
  :in_sight     | true  | _             => :catching_up
  :in_sight     | false | :out_of_sight => :locked
  :in_sight     | false | :in_sight     => :live
}
