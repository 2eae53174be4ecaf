import ./play
import ./players
import ./tip { Tip }
import ./week { Morning }

fn drawn(state: App) -> Frame {
  var frame = Frame.new((80, 24))
  draw(edit frame, state)
  frame
}

fn shows(state: App, text: Str) -> Bool { drawn(state).text().contains(text) }

// A bar of the tremor gauge, as it's seen.
data Bar { eighths: Int, is_marked: Bool }

fn tremor_gauge(state: App) -> List<Bar> {
  var bars = List<Bar>()
  for run in drawn(state).runs()[21] {
    for char in run.text.chars {
      if char is '▁'..='█' {
        bars.push(Bar { eighths: Int(char) - Int('▁') + 1, is_marked: not run.style.dim })
      }
    }
  }

  bars
}

test "the tremor gauge shows the big swing up and down, and then the shiver" {
  expect shows(play.app_on(:monday), "Tremor  ▄▆▇██▇▅▄▂▁▁▁▃▄▆▇▆▅▄▂▂▂▃▄")
}

test "the mark crosses the tremor gauge once a period, on a bar that's as high as the tip" {
  var state = play.app_on(each(Morning.all))
  for tick in 0..3 * 48 {
    bars = tremor_gauge(state)
    expect bars.size == 24 and bars.count(each_bar => each_bar.is_marked) == 1
    expect bars[tick % 48 / 2].is_marked

    // A bar is for the first of its two ticks. Its eighths share the 21 heights of a full swing.
    if tick % 2 == 0 {
      above_lowest = state.round.hand.aim + 10 - state.round.hand.height()
      eighths = bars[tick % 48 / 2].eighths
      expect (eighths - 1) * 21 <= above_lowest * 8 < eighths * 21
    }

    state.tick()
  }
}

test "a held breath leaves the tremor gauge as it is, so the rhythm can still be followed" {
  var calm = play.app_on(:monday), shaky = play.app_on(:monday)
  calm.act(:move(:hold_breath))
  for _ in 0..30 {
    expect tremor_gauge(calm) == tremor_gauge(shaky)
    calm.tick()
    shaky.tick()
  }
}

// Returns the text of a bar that has this many of its 18 cells filled.
fn filled_to(cells: Size) -> Text { "━".repeat(cells) + "╌".repeat(18 - cells) }

test "the breath's bar empties while it's held, and fills as it comes back" {
  (ticks, cells, note) = each(
    (0, 18, "holding"),
    (12, 10, "holding"),
    (24, 1, "holding"),
    (25, 0, "panting"),
    (75, 5, "panting"),
    (224, 18, "panting"),
    (225, 18, "ready"),
  )

  var state = play.app_on(:monday)
  state.act(:move(:hold_breath))
  play.pass_ticks(edit state, ticks)
  expect shows(state, "Breath  {filled_to(cells)} {note}")
}

test "each snip takes a sixth of the thread's bar" {
  var state = play.app_on(:monday)
  for snips in 0..=5 {
    expect shows(state, "Thread  {filled_to(18 - 3 * snips)} {90 - 15 * snips} cm")
    play.miss_and_snip(edit state)
  }

  expect shows(state, "too short to snip again") and shows(state, "{filled_to(3)} 15 cm")
}

fn color_of(runs: [Run], text: Str) -> Color? {
  runs.first_where(run => run.text == text)?.style.color
}

test "the clock only shows 0:00 when the time is up, and is red for the last 15 seconds" {
  var state = play.app_on(:monday)
  (ticks_left, time, color) = each(
    (2976, "2:00", Color.usual),
    (2975, "1:59", :usual),
    (376, "0:16", :usual),
    (375, "0:15", :red),
    (1, "0:01", :red),
    (0, "0:00", :red),
  )

  while state.round.ticks_left > ticks_left { state.tick() }
  expect color_of(clock(state.round), time) == color
}

test "the row of needles fills in as they're threaded" {
  var current = Round.first_of_week()
  for done in 0..=12 {
    texts = progress(current).map(run => run.text)
    expect texts.join("") == "Monday  Needles {"ϕ".repeat(done)}{"│".repeat(12 - done)} {done}/12"
    _ = play.attempt(edit current, players.expert_steering)
  }
}

test "the advice and the eye's color only warn of a tip that can't fit" {
  var current = Round.first_of_week()
  while current.threaded < 11 { _ = play.attempt(edit current, players.expert_steering) }

  // The last eye is eight dots wide.
  for _ in 0..2 { play.miss(edit current) }
  while current.tip.width() > 8 {
    expect advice(current).text.contains("Twist it!") and color_of(tip_gauge(current), "8") == :red
    expect current.twist()
  }

  expect current.tip.fibers.size == 8 and color_of(tip_gauge(current), "8") == :green
  expect advice(current).text.contains("A breath only lasts a second")

  play.miss(edit current)
  expect advice(current).text.contains("Only a snip will do")
}

test "it stops saying that you're catching your breath once you've caught it" {
  var state = play.app_on(:monday)
  for _ in 0..225 {
    state.act(:move(:hold_breath))
    state.tick()
  }

  expect shows(state, "ready") and not shows(state, "catching your breath")
  state.act(:move(:hold_breath))
  expect shows(state, "holding") and not shows(state, "catching your breath")
}

test "a miss only suggests a snip while there's one left" {
  var state = play.app_on(:monday)
  for snips in 0..=5 {
    play.miss(edit state)
    expect shows(state, "splayed. {if snips < 5 { "Twist or snip" } else { "Twist" }} to narrow")
    state.act(:move(:snip))
  }
}

test "the advice about the chalk line allows for a breath, which changes the swing" {
  var state = play.app_on(:monday)
  while state.round.gap > 48 { state.tick() }
  state.act(:move(:hold_breath))
  at_chalk = copy state
  play.pass_ticks(edit state, 48)
  expect at_chalk.round.hand.tremor() == -2 and state.round.hand.tremor() == -8
  expect shows(at_chalk, "the chalk line, barring a twist or breath.")
}

// Whether trying the keys would bear out all that the screen says about them.
fn tells_the_truth(state: App) -> Bool {
  var breathing = copy state.round, twisting = copy state.round, snipping = copy state.round
  (can_twist, snip) = (twisting.twist(), snipping.snip())
  is_held = breathing.hand.breath is :held(_)
  can_breathe = breathing.hold_breath()
  facts = [
    ("catching your breath", not can_breathe and not is_held),
    ("Twist ", can_twist),
    ("as tight as twisting", not can_twist),
    ("or snip", snip is :cut),
    ("Only a snip", snip is :cut),
    ("nothing to snip", snip is :already_fresh),
    ("too short to snip", snip is :too_short),
    ("A fresh tip", state.round.tip == Tip.fresh()),
  ]

  screen = drawn(state).text()
  facts.all(((words, is_true)) => is_true or not screen.contains(words))
}

type Snips = Int where 0 <= it <= 5

test "whatever keys are pressed, what the screen says about them is true" (
  morning: Morning,
  snips: Snips,
  moves: [app.Move; 12],
) {
  set_time_limit(120s)
  var state = play.app_on(morning)
  for _ in 0..snips { play.miss_and_snip(edit state) }
  for move in moves {
    state.act(:move(move))
    for _ in 0..40 {
      expect tells_the_truth(state)
      state.tick()
    }
  }
}

test "on every morning, a splayed tip is cheered until it won't fit, and then warned" {
  var state = play.app_on(each(Morning.all))
  play.to_needle(edit state, now => players.steering_by_rim(now, :upper, -1))
  expect state.round.threaded == 0
  for eye in copy state.round.morning.eyes[1..] {
    before = state.round.threaded
    while state.round.threaded == before {
      play.to_needle(edit state, now => players.steering_by_rim(now, :upper, 0))
    }

    fits = state.round.tip.width() <= eye.size()
    expect shows(state, "Through!") == fits and shows(state, "Twist it!") != fits
    if not fits { return }
  }

  panic("the tip fit every eye")
}
