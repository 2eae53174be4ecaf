// What is drawn, where it is, and when.
import ./play
import ./sitting { Sitting, game_keys }

test "the introduction and the foot of the screen give the keys, and fit in 80 by 24" {
  var sitting = Sitting.new()
  expect sitting.shows([
    "Needles ",
    "THROUGH THE NEEDLE'S EYE",
    "I M    Nudge up or down, for a tight fit.",
    "→ L    Hurry to the chalk line.",
    "Press Enter to begin",
    "Tremor ",
  ])

  if each(false, true) { sitting.press("\r") }
  expect sitting.screen().lines()[23].trim()
    == "↑↓ steer  I M nudge  → L hurry  Space breath  T twist  S snip  P pause  Q quit"
}

test "the introduction explains the week and the two lines, and stays within the view" {
  var sitting = Sitting.new()
  expect sitting.shows([
    "each morning, Monday to Friday, on one spool.",
    "The dotted line shows your aim, and a tremor swings the tip around it.",
    "The upright chalk line is one repeat of that tremor before the needle.",
  ])

  sitting.expect_gauges_untouched()
}

test "threading a needle shows in the count, the score and the next eye's size" {
  var sitting = Sitting.playing()
  expect sitting.shows(["0/12", "Shop opens in 2:00", "Score   90", "Eye 28"])
  sitting.press("kk")
  sitting.wait(100)
  expect sitting.shows(["Through!", "1/12", "Shop opens in 1:56", "Score  190", "Eye 24"])
}

test "the whole picture is on the screen, and is never a tick or a key behind" {
  var sitting = Sitting.playing()
  for tick in 0..260 {
    if tick % 5 == 0 {
      sitting.session.send_keys(if tick < 50 { "j" } else if tick == 110 { "t" } else { "k" })
    }

    sitting.session.advance(40ms)
    shown = sitting.frame().runs()

    var picture = Frame.new((80, 18))
    scene.draw(edit picture, 0, sitting.state.round)
    expect sitting.state.round.ticks_left == 2999 - tick and shown[1..19] == picture.runs()[..]
  }
}

test "a timer that's late skips none of the game" {
  var sitting = Sitting.playing()
  for frames in 1..=5 {
    sitting.session.advance(1s)
    _ = sitting.screen()
    expect sitting.state.round.ticks_left == 3000 - frames
  }
}

test "a tip that swings out of view stays off the lines around it, and hits metal" {
  var sitting = Sitting.playing()
  sitting.press(each("k", "j").repeat(16))

  // The miss splays it even farther out.
  var ticks_out_of_view = 0
  for tick in 1..=150 {
    sitting.wait(1)
    if not (-3 < sitting.state.round.hand.height() < 75) { ticks_out_of_view += 1 }
    sitting.expect_gauges_untouched()
    if tick == 100 {
      expect sitting.shows(["6 fibers hit the rim", "7 fibers, 16 wide"])
    }
  }

  expect ticks_out_of_view > 0
}

test "in a larger terminal, the same screen is in the middle" {
  (size, left, top) = each(((81, 25), 0, 0), ((82, 26), 1, 1), ((83, 27), 1, 1), ((120, 40), 20, 8))
  var sitting = Sitting.playing()
  usual = sitting.screen().lines().map(line => " ".repeat(left) + line)
  sitting.session.resize(size)
  larger = sitting.screen()
  for row, line in usual {
    expect larger.lines()[top + row].trim_end() == line.trim_end()
  }
}

test "any keys at any size leave a screen that can be drawn and quit" (steps: [(u8, u8); 40]) {
  keys = game_keys[..] + ["x"]  // The game has no use for X.
  var sitting = Sitting.playing()
  for (key, ticks) in steps {
    sitting.press(keys[key % keys.size])
    play.pass_ticks(edit sitting, ticks)
    if key >= 240 { sitting.session.resize((ticks, key - 240 + ticks % 20)) }
  }

  sitting.press("q")
  expect sitting.session.has_quit()
}
