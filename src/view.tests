// A Session runs the view with no terminal.
type Sitting { state: App, session: ui.Session }

fn Sitting.new() -> Sitting {
  var sitting = Sitting { state: App.new(), session: ui.Session.new((80, 24)) }
  _ = sitting.screen()
  sitting
}

fn Sitting.screen(edit self) -> Text {
  edit state = @state
  @session.render((edit provider) => with ui.View = edit provider { show(edit state) }).text()
}

fn Sitting.shows(edit self, parts: [Str]) -> Bool {
  screen = @screen()
  parts.all(part => screen.contains(part))
}

fn Sitting.press(edit self, keys: Str) {
  @session.send_keys(keys)
  _ = @screen()
}

fn Sitting.wait(edit self, ticks: Size) {
  for _ in 0..ticks {
    @session.advance(40ms)
    _ = @screen()
  }
}

test "the arrows steer, and so do K and J" {
  var sitting = Sitting.new()
  sitting.press("\x1b[A\x1b[Ak")
  expect sitting.state.game.hand.aim == 30
  sitting.press("\x1b[BJ")
  expect sitting.state.game.hand.aim == 34
}

test "the thread advances 25 dots a second, and Space holds a breath" {
  var sitting = Sitting.new()
  sitting.wait(25)
  sitting.press(" ")
  expect sitting.state.game.gap == 75 and sitting.state.game.hand.breath == :held(25)
}

test "after a miss, T twists and S snips" {
  var sitting = Sitting.new()
  sitting.press("j".repeat(11))
  sitting.wait(100)
  expect sitting.shows(["6 fibers hit the rim", "7 fibers, 16 wide", "0/12"])
  sitting.press("t")
  expect sitting.shows(["You roll the tip", "7 fibers, 12 wide", "90 cm"])
  sitting.press("s")
  expect sitting.shows(["Snip!", "6 fibers, 6 wide", "75 cm", "Score   75"])
}

test "threading a needle shows in the count, the score and the next eye's size" {
  var sitting = Sitting.new()
  expect sitting.shows(["0/12", "Shop opens in 2:00", "Score   90", "Eye 28"])
  sitting.press("kk")
  sitting.wait(100)
  expect sitting.shows(["Through!", "1/12", "Shop opens in 1:56", "Score  190", "Eye 24"])
}

test "a key that does nothing says why, for two seconds" {
  var sitting = Sitting.new()
  (key, reason) = each(("t", "as tight as twisting can make it"), ("s", "nothing to snip"))
  sitting.press(key)
  sitting.wait(50)
  expect sitting.shows([reason, "90 cm"])
  sitting.wait(1)
  expect not sitting.shows([reason])
}

test "the gauge follows a breath, and Space only complains once it has run out" {
  var sitting = Sitting.new()
  expect sitting.shows(["ready"])
  sitting.press("  ")
  expect sitting.shows(["holding"]) and not sitting.shows(["catching your breath"])
  sitting.wait(25)
  sitting.press(" ")
  expect sitting.shows(["panting", "catching your breath"])
}

test "the advice says whether a twist will be enough" {
  var sitting = Sitting.new()
  sitting.press("j".repeat(11))
  while sitting.state.game.tip.width() <= 28 { sitting.wait(1) }
  sitting.wait(51)
  expect sitting.shows(["The tip is wider than this eye. Twist it!"])

  while sitting.state.game.tip.fibers.size <= 28 { sitting.state.tick() }
  sitting.wait(51)
  expect sitting.shows(["Only a snip will do"])
}
