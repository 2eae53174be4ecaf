// A player at the keyboard, for the tests of what the keys do and what the screen shows.
import extra/term_ui as ui
import extra/tui { Frame }
import ./app { App }
import ./gauges
import ./hand
import ./play { Playable }
import ./players
import ./round
import ./view
import ./week { Morning }

// Every key of the game's but Q, leaving out the capitals.
pub const game_keys = [
  "\r", "k", "j", "i", "m", "l", " ", "t", "s", "p", "r", "y", "\x1b", "\x1b[A", "\x1b[B", "\x1b[C",
]

// Aims that thread each morning's needles with a fresh tip. The first Friday runs out of time.
pub const monday_aims = [34, 49, 30, 40, 12, 36, 56, 37, 40, 16, 42, 24]
pub const tuesday_aims = [36, 17, 44, 34, 62, 36, 16, 29, 56, 36, 50, 28]
pub const wednesday_aims = [22, 42, 30, 61, 24, 34, 44, 20, 44, 23, 44, 48]
pub const thursday_aims = [52, 30, 46, 9, 46, 30, 64, 28, 36, 11, 40, 36]
pub const friday_aims = [36, 55, 20, 36, 12, 54, 38, 27, 42, 18, 52]
pub const hurried_friday_aims = [19, 46, 10, 42, 22, 62, 40, 27, 46, 26, 51, 30]

// A Session runs the view with no terminal.
pub data Sitting { state: App, session: ui.Session }

pub fn Sitting.new(take state: App = App.new()) -> Sitting {
  var sitting = Sitting { state, session: ui.Session.new((80, 24)) }
  _ = sitting.screen()
  sitting
}

pub fn Sitting.playing() -> Sitting {
  var sitting = Sitting.new()
  sitting.press("\r")
  sitting
}

// ## Reading the screen

pub fn Sitting.frame(edit self) -> Frame {
  edit state = @state
  @session.render((edit provider) => with ui.View = edit provider {
    view.show(edit state, :in_sight, is_behind: false)
  })
}

pub fn Sitting.screen(edit self) -> Text { @frame().text() }

pub fn Sitting.shows(edit self, parts: [Str]) -> Bool {
  screen = @screen()
  parts.all(part => screen.contains(part))
}

pub fn Sitting.top_line(edit self) -> Text { @screen().lines()[0].words().list().join(" ") }

pub fn Sitting.message(edit self) -> Text { @screen().lines()[19].trim() }

// Returns the heights of the dots in a column of the view that has only the dotted line.
pub fn Sitting.dotted_line(edit self) -> List<Int> {
  screen = @screen()
  var heights = List<Int>()
  for row, line in screen.lines()[1..19] {
    char = line.char_list()[60]
    for down, bit in [1, 2, 4, 64] {
      if char != ' ' and (Int(char) & bit) != 0 { heights.push(4 * row + down) }
    }
  }

  heights
}

// Nothing but the gauges has been drawn above and below the magnified view.
pub fn Sitting.expect_gauges_untouched(edit self) {
  var bare = Frame.new((80, 24))
  gauges.draw(edit bare, @state)
  (shown, expected) = (@frame().runs(), bare.runs())
  expect shown[0] == expected[0] and shown[19..] == expected[19..]
}

// ## Keys, sizes and time

pub fn Sitting.press(edit self, keys: Str) {
  @session.send_keys(keys)
  _ = @screen()
}

pub fn Sitting.resize(edit self, size: (Int, Int)) {
  @session.resize(size)
  _ = @screen()
}

pub fn Sitting.wait(edit self, ticks: Size) {
  for _ in 0..ticks {
    @session.advance(40ms)
    _ = @screen()
  }
}

// The tests' own list of keys, which is kept apart from the view's.
table key_for(move: app.Move) -> Str {
  :steer(:up)         => "k"
  :steer(:down)       => "j"
  :steer(:nudge_up)   => "i"
  :steer(:nudge_down) => "m"
  :hurry              => "l"
  :hold_breath        => " "
  :twist              => "t"
  :snip               => "s"
}

pub Sitting is Playable {
  fn now(self) -> read round.Round { @state.round }

  fn is_in_play(self) -> Bool { @state.stage is :playing }

  fn make(edit self, move: app.Move) { @press(key_for(move)) }

  // Unlike `wait`, this leaves out the timer and the drawing, so it's quick.
  fn pass_tick(edit self) { @state.tick() }
}

test "a test player's steps press the keys that take those steps" {
  (step, aim) = each((hand.Step.up, 34), (:down, 38), (:nudge_up, 35), (:nudge_down, 37))
  var sitting = Sitting.playing()
  play.steer(edit sitting, _ => step)
  expect sitting.state.round.hand.aim == aim
}

// ## Playing a morning

pub fn Sitting.aim_at(edit self, aim: Int) {
  dots = aim - @state.round.hand.aim
  @press((if dots < 0 { "i" } else { "m" }).repeat(dots.abs()))
}

// Steers to this aim, and waits until the tip reaches a needle.
pub fn Sitting.attempt_at(edit self, aim: Int) {
  @aim_at(aim)
  play.to_needle(edit self, players.no_steering)
}

pub fn Sitting.thread(edit self, aims: [Int]) {
  for aim in aims {
    before = @state.round.threaded
    @attempt_at(aim)
    expect @state.round.threaded == before + 1
  }
}

pub fn Sitting.wait_for_card(edit self) { play.to_end(edit self, players.no_steering) }

pub fn Sitting.begin_next_morning(edit self) {
  @wait_for_card()
  expect @state.stage == :overnight
  @press("\r")
}

// Aims at 68, where every needle is missed, until the results come.
pub fn Sitting.lose(edit self) {
  @aim_at(68)
  @wait_for_card()
}

// ## Later in the week

// Threads every needle before this morning, and begins it.
pub fn Sitting.on(morning: Morning) -> Sitting {
  var sitting = Sitting.playing()
  for aims in [monday_aims, tuesday_aims, wednesday_aims, thursday_aims][..Int(morning)] {
    sitting.thread(aims)
    sitting.begin_next_morning()
  }

  sitting
}

// Threads Monday and this many of Tuesday's needles, and then lets the shop open.
pub fn Sitting.lost_on_tuesday(threaded: Size) -> Sitting {
  var sitting = Sitting.on(:tuesday)
  sitting.thread(tuesday_aims[..threaded])
  sitting.lose()
  sitting
}

// Finishes Monday with 75 cm, and a tip that has one extra fiber.
pub fn Sitting.after_a_frayed_monday() -> Sitting {
  var sitting = Sitting.playing()
  sitting.attempt_at(4)
  sitting.press("s")
  sitting.attempt_at(16)
  sitting.press("ttt")
  sitting.thread([20, 34, 28, 50, 31, 34, 46, 24, 38, 30, 51, 30])
  sitting
}

// Finishes Monday with a fresh tip, and no snip left.
pub fn Sitting.after_a_wasteful_monday() -> Sitting {
  var sitting = Sitting.playing()
  for _ in 0..5 {
    sitting.attempt_at(4)
    sitting.press("s")
  }

  sitting.thread([32, 39, 19, 44, 22, 46, 54, 26, 36, 14, 50, 34])
  sitting
}

// After that, threads eleven on Tuesday, and misses the twelfth until the tip is too frayed.
pub fn Sitting.frayed_on_tuesday() -> Sitting {
  var sitting = Sitting.after_a_wasteful_monday()
  sitting.begin_next_morning()
  sitting.thread(tuesday_aims[..11])
  for _ in 0..3 { sitting.attempt_at(68) }
  sitting
}
