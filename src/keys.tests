// What each key does in play, and where it does nothing.
import ./app
import ./play
import ./round
import ./sitting { Sitting, monday_aims }

test "the keys in README.md's example thread Monday's first two needles" {
  var sitting = Sitting.new()
  sitting.press("\rk")
  sitting.wait(100)
  expect sitting.shows(["Through!", " 1/12", "Shop opens in 1:56", "Score  190"])

  // The player takes all of the four seconds that it allows.
  sitting.wait(100)
  sitting.press("jjjjjjjm")
  sitting.wait(24)
  expect sitting.shows(["Through!", " 2/12", "Shop opens in 1:52", "Score  290"])
}

test "the arrows steer, and so do K and J" {
  var sitting = Sitting.playing()
  sitting.press("\x1b[A\x1b[Ak")
  expect sitting.state.round.hand.aim == 30
  sitting.press("\x1b[BJ")
  expect sitting.state.round.hand.aim == 34
}

test "I and M nudge by one dot, and the arrows go on by two from there" {
  var sitting = Sitting.playing()
  (up, down) = each(("i", "m"), ("I", "M"))
  for (keys, aim) in [(up, 35), (down, 36), (down, 37), ("\x1b[A", 35), ("J", 37)] {
    sitting.press(keys)
    expect sitting.state.round.hand.aim == aim and sitting.dotted_line() == [aim - 1, aim]
  }
}

test "a press that would go past an end stops at that end" {
  (arrow, outward, inward, end, beside) =
    each(("\x1b[A", "i", "m", 4, 5), ("\x1b[B", "m", "i", 68, 67))

  var sitting = Sitting.playing()
  for (keys, aim) in [(arrow.repeat(50), end), (outward, end), (inward, beside), (arrow, end)] {
    sitting.press(keys)
    expect sitting.state.round.hand.aim == aim
  }
}

test "while the thread backs off or waits for a twist, a nudge moves the aim and nothing else" {
  var sitting = Sitting.playing()
  sitting.aim_at(58)
  sitting.wait(105)
  is_twisted = each(false, true)
  if is_twisted { sitting.press("t") }
  before = copy sitting.state
  expect before.round.is_backing_off and (before.round.twist_ticks_left > 0) == is_twisted

  (key, aim, opposite) = each(("i", 57, "m"), ("m", 59, "i"))
  sitting.press(key)
  expect sitting.state.round.hand.aim == aim
  sitting.press(opposite)
  expect sitting.state == before
}

test "the thread advances 25 dots a second, and Space holds a breath" {
  var sitting = Sitting.playing()
  sitting.wait(25)
  sitting.press(" ")
  expect sitting.state.round.gap == 75 and sitting.state.round.hand.breath == :held(25)
}

test "the right arrow and L hurry the thread, and a pause only holds it" {
  var sitting = Sitting.playing()
  sitting.press(each("\x1b[C", "l", "L"))
  sitting.wait(5)
  sitting.press("p")
  sitting.wait(5)
  expect sitting.state.round.gap == 85
  sitting.press("p")
  sitting.wait(1)
  expect sitting.state.round.gap == 82
}

test "after a miss, T twists and S snips" {
  var sitting = Sitting.playing()
  sitting.aim_at(58)
  sitting.wait(100)
  expect sitting.shows(["6 fibers hit the rim", "7 fibers, 16 wide", "0/12"])
  sitting.press("t")
  expect sitting.shows(["You roll the tip", "7 fibers, 12 wide", "90 cm"])
  sitting.press("s")
  expect sitting.shows(["Snip!", "6 fibers, 6 wide", "75 cm", "Score   75"])
}

test "capitals do what small letters do, and Esc pauses" {
  (key, usual) = each(("K", "k"), ("J", "j"), ("T", "t"), ("S", "s"), ("P", "p"), ("\x1b", "p"))
  var sitting = Sitting.playing(), other = Sitting.playing()
  sitting.press(key)
  other.press(usual)
  expect sitting.state == other.state and sitting.state != Sitting.playing().state
  sitting.press("Q")
  expect sitting.session.has_quit()
}

test "nothing happens until Enter is pressed" {
  var sitting = Sitting.new()
  sitting.press("k tsp")
  sitting.wait(10)
  expect sitting.shows(["Press Enter to begin"])
    and sitting.state.round == round.Round.first_of_week()
}

test "a pause stops the clock and the keys" {
  var sitting = Sitting.playing()
  sitting.wait(10)
  before = sitting.state.round
  sitting.press("pk ")
  sitting.wait(10)
  expect sitting.shows(["Paused"]) and sitting.state.round == before
  sitting.press(each("p", "\r"))
  sitting.wait(1)
  expect sitting.state.round.gap == before.gap - 1
}

test "a nudge or a hurry does nothing at the introduction, a pause, the results or out of sight" {
  var sitting = Sitting.new()
  (keys, ticks, size) =
    each(("", 0, (80, 24)), ("\rp", 0, (80, 24)), ("\r", 3000, (80, 24)), ("\r", 0, (79, 24)))

  sitting.press(keys)
  play.pass_ticks(edit sitting, ticks)
  sitting.resize(size)
  before = copy sitting.state
  sitting.press(each("i", "I", "m", "M", "l", "L", "\x1b[C"))
  expect sitting.state == before
}

test "R and Y do nothing at the introduction, in play, in a pause or between mornings" {
  var sitting = Sitting.new()
  stage = each(app.Stage.introduction, :playing, :paused, :overnight)
  if stage is not :introduction {
    sitting.press("\r")
    sitting.wait(50)
  }

  if stage is :paused { sitting.press("p") }
  if stage is :overnight {
    sitting.thread(monday_aims)
    sitting.wait_for_card()
  }

  before = copy sitting.state
  sitting.press("rRyY")
  expect before.stage == stage and sitting.state == before and not sitting.shows(["Press R"])
}
