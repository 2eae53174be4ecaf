// A Session runs the view with no terminal.
type Sitting { state: App, session: ui.Session }

fn Sitting.new() -> Sitting {
  var sitting = Sitting { state: App.new(), session: ui.Session.new((80, 24)) }
  _ = sitting.screen()
  sitting
}

fn Sitting.screen(edit self) -> Text {
  edit state = @state
  @session.render((edit provider) => with ui.View = edit provider { show(edit state) }).text()
}

fn Sitting.press(edit self, keys: Str) {
  @session.send_keys(keys)
  _ = @screen()
}

fn Sitting.wait(edit self, ticks: Size) {
  for _ in 0..ticks {
    @session.advance(40ms)
    _ = @screen()
  }
}

test "the arrows steer, and so do K and J" {
  var sitting = Sitting.new()
  sitting.press("\x1b[A\x1b[Ak")
  expect sitting.state.game.hand.aim == 30
  sitting.press("\x1b[BJ")
  expect sitting.state.game.hand.aim == 34
}

test "the thread advances 25 dots a second, and Space holds a breath" {
  var sitting = Sitting.new()
  sitting.wait(25)
  sitting.press(" ")
  expect sitting.state.game.gap == 75 and sitting.state.game.hand.breath == :held(25)
}

test "after a miss, T twists and S snips" {
  var sitting = Sitting.new()
  sitting.press("j".repeat(11))
  sitting.wait(100)
  expect sitting.state.game.tip.width() == 16
  sitting.press("t")
  expect sitting.state.game.tip.width() == 12
  sitting.press("s")
  expect sitting.state.game.tip.width() == 6 and sitting.state.game.length_cm == 75
}
