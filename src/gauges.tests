fn playing() -> App {
  var state = App.new()
  state.act(:begin)
  state
}

fn drawn(state: App) -> Frame {
  var frame = Frame.new((80, 24))
  draw(edit frame, state)
  frame
}

fn shows(state: App, text: Str) -> Bool { drawn(state).text().contains(text) }

// A bar of the tremor gauge, as it's seen.
data Bar { eighths: Int, is_marked: Bool }

fn tremor_gauge(state: App) -> List<Bar> {
  var bars = List<Bar>()
  for run in drawn(state).runs()[21] {
    for char in run.text.chars {
      if char is '▁'..='█' {
        bars.push(Bar { eighths: Int(char) - Int('▁') + 1, is_marked: not run.style.dim })
      }
    }
  }

  bars
}

test "the tremor gauge shows the big swing up and down, and then the shiver" {
  expect shows(playing(), "Tremor  ▄▆▇██▇▅▄▂▁▁▁▃▄▆▇▆▅▄▂▂▂▃▄")
}

test "the mark crosses the tremor gauge once a period, on a bar that's as high as the tip" {
  var state = playing()
  for tick in 0..3 * 48 {
    bars = tremor_gauge(state)
    expect bars.size == 24 and bars.count(each_bar => each_bar.is_marked) == 1
    expect bars[tick % 48 / 2].is_marked

    // A bar is for the first of its two ticks. Its eighths share the 21 heights of a full swing.
    if tick % 2 == 0 {
      above_lowest = state.game.hand.aim + 10 - state.game.hand.height()
      eighths = bars[tick % 48 / 2].eighths
      expect (eighths - 1) * 21 <= above_lowest * 8 < eighths * 21
    }

    state.tick()
  }
}

test "a held breath leaves the tremor gauge as it is, so the rhythm can still be followed" {
  var calm = playing(), shaky = playing()
  calm.act(:move(:hold_breath))
  for _ in 0..30 {
    expect tremor_gauge(calm) == tremor_gauge(shaky)
    calm.tick()
    shaky.tick()
  }
}
