import ./play { elapsed }
import ./players
import ./sitting {
  Sitting, friday_aims, game_keys, hurried_friday_aims, monday_aims, thursday_aims, tuesday_aims,
  wednesday_aims,
}
import ./week { Morning }

test "the arrows steer, and so do K and J" {
  var sitting = Sitting.playing()
  sitting.press("\x1b[A\x1b[Ak")
  expect sitting.state.game.hand.aim == 30
  sitting.press("\x1b[BJ")
  expect sitting.state.game.hand.aim == 34
}

test "I and M nudge by one dot, and the arrows go on by two from there" {
  var sitting = Sitting.playing()
  (up, down) = each(("i", "m"), ("I", "M"))
  for (keys, aim) in [(up, 35), (down, 36), (down, 37), ("\x1b[A", 35), ("J", 37)] {
    sitting.press(keys)
    expect sitting.state.game.hand.aim == aim and sitting.dotted_line() == [aim - 1, aim]
  }
}

test "a press that would go past an end stops at that end" {
  (arrow, outward, inward, end, beside) =
    each(("\x1b[A", "i", "m", 4, 5), ("\x1b[B", "m", "i", 68, 67))

  var sitting = Sitting.playing()
  for (keys, aim) in [(arrow.repeat(50), end), (outward, end), (inward, beside), (arrow, end)] {
    sitting.press(keys)
    expect sitting.state.game.hand.aim == aim
  }
}

test "the thread advances 25 dots a second, and Space holds a breath" {
  var sitting = Sitting.playing()
  sitting.wait(25)
  sitting.press(" ")
  expect sitting.state.game.gap == 75 and sitting.state.game.hand.breath == :held(25)
}

test "the right arrow and L hurry the thread, and a pause only holds it" {
  var sitting = Sitting.playing()
  sitting.press(each("\x1b[C", "l", "L"))
  sitting.wait(5)
  sitting.press("p")
  sitting.wait(5)
  expect sitting.state.game.gap == 85
  sitting.press("p")
  sitting.wait(1)
  expect sitting.state.game.gap == 82
}

test "after a miss, T twists and S snips" {
  var sitting = Sitting.playing()
  sitting.aim_at(58)
  sitting.wait(100)
  expect sitting.shows(["6 fibers hit the rim", "7 fibers, 16 wide", "0/12"])
  sitting.press("t")
  expect sitting.shows(["You roll the tip", "7 fibers, 12 wide", "90 cm"])
  sitting.press("s")
  expect sitting.shows(["Snip!", "6 fibers, 6 wide", "75 cm", "Score   75"])
}

test "threading a needle shows in the count, the score and the next eye's size" {
  var sitting = Sitting.playing()
  expect sitting.shows(["0/12", "Shop opens in 2:00", "Score   90", "Eye 28"])
  sitting.press("kk")
  sitting.wait(100)
  expect sitting.shows(["Through!", "1/12", "Shop opens in 1:56", "Score  190", "Eye 24"])
}

test "a key that does nothing says why, for two seconds" {
  var sitting = Sitting.playing()
  (key, reason) = each(("t", "as tight as twisting can make it"), ("s", "nothing to snip"))
  sitting.press(key)
  sitting.wait(50)
  expect sitting.shows([reason, "90 cm"])
  sitting.wait(1)
  expect not sitting.shows([reason])
}

test "the gauge follows a breath, and Space only complains once it has run out" {
  var sitting = Sitting.playing()
  expect sitting.shows(["ready"])
  sitting.press("  ")
  expect sitting.shows(["holding"]) and not sitting.shows(["catching your breath"])
  sitting.wait(25)
  sitting.press(" ")
  expect sitting.shows(["panting", "catching your breath"])
}

test "the advice says whether a twist will be enough" {
  var sitting = Sitting.playing()
  sitting.aim_at(58)
  while sitting.state.game.tip.width() <= 28 { sitting.wait(1) }
  sitting.wait(51)
  expect sitting.shows(["The tip is wider than this eye. Twist it!"])

  while sitting.state.game.tip.fibers.size <= 28 { sitting.state.tick() }
  sitting.wait(51)
  expect sitting.shows(["Only a snip will do"])
}

test "the introduction and the foot of the screen give the keys, and fit in 80 by 24" {
  var sitting = Sitting.new()
  expect sitting.shows([
    "Needles ",
    "THROUGH THE NEEDLE'S EYE",
    "I M    Nudge up or down, for a tight fit.",
    "→ L    Hurry to the chalk line.",
    "Press Enter to begin",
    "Tremor ",
  ])

  if each(false, true) { sitting.press("\r") }
  expect sitting.screen().lines()[23].trim()
    == "↑↓ steer  I M nudge  → L hurry  Space breath  T twist  S snip  P pause  Q quit"
}

test "the introduction explains the week and the two lines, and stays within the view" {
  var sitting = Sitting.new()
  expect sitting.shows([
    "each morning, Monday to Friday, on one spool.",
    "The dotted line shows your aim, and a tremor swings the tip around it.",
    "The upright chalk line is one repeat of that tremor before the needle.",
  ])

  sitting.expect_gauges_untouched()
}

test "nothing happens until Enter is pressed" {
  var sitting = Sitting.new()
  sitting.press("k tsp")
  sitting.wait(10)
  expect sitting.shows(["Press Enter to begin"]) and sitting.state.game == game.Game.new()
}

test "a pause stops the clock and the keys" {
  var sitting = Sitting.playing()
  sitting.wait(10)
  before = sitting.state.game
  sitting.press("pk ")
  sitting.wait(10)
  expect sitting.shows(["Paused"]) and sitting.state.game == before
  sitting.press(each("p", "\r"))
  sitting.wait(1)
  expect sitting.state.game.gap == before.gap - 1
}

test "a nudge or a hurry does nothing at the introduction, a pause, the results or out of sight" {
  var sitting = Sitting.new()
  (keys, ticks, size) =
    each(("", 0, (80, 24)), ("\rp", 0, (80, 24)), ("\r", 3000, (80, 24)), ("\r", 0, (79, 24)))

  sitting.press(keys)
  play.pass_ticks(edit sitting, ticks)
  sitting.resize(size)
  before = copy sitting.state
  sitting.press(each("i", "I", "m", "M", "l", "L", "\x1b[C"))
  expect sitting.state == before
}

test "while the thread backs off or waits for a twist, a nudge moves the aim and nothing else" {
  var sitting = Sitting.playing()
  sitting.aim_at(58)
  sitting.wait(105)
  is_twisted = each(false, true)
  if is_twisted { sitting.press("t") }
  before = copy sitting.state
  expect before.game.is_backing_off and (before.game.twist_ticks_left > 0) == is_twisted

  (key, aim, opposite) = each(("i", 57, "m"), ("m", 59, "i"))
  sitting.press(key)
  expect sitting.state.game.hand.aim == aim
  sitting.press(opposite)
  expect sitting.state == before
}

test "a terminal that's too small pauses the game" {
  var sitting = Sitting.playing()
  sitting.session.resize(each((79, 24), (80, 23)))
  expect sitting.shows(["enlarge the terminal to 80 by 24"])
  sitting.wait(10)
  sitting.session.resize((120, 40))
  expect sitting.shows(["Paused", "Q quit"]) and sitting.state.game == game.Game.new()
}

test "Enter in a terminal that's too small doesn't skip the instructions" {
  var sitting = Sitting.new()
  sitting.resize((70, 20))
  sitting.wait(1)
  sitting.press("\r")
  sitting.wait(10)
  sitting.resize((80, 24))
  expect sitting.shows(["Press Enter to begin"])
}

test "no thread is snipped in a terminal that's too small" {
  var sitting = Sitting.playing()
  play.miss(edit sitting)
  sitting.resize((70, 20))
  sitting.wait(1)
  sitting.press("ps")
  expect sitting.state.game.length_cm == 90
}

test "whatever is typed while the game can't be seen, it's found as it was left" (
  steps: List<(u8, Bool)>,
) {
  var sitting = Sitting.new()

  // Leave it at the introduction, after a miss, or at the results.
  ticks_played = each(0, 110, 3000)
  if ticks_played > 0 { sitting.press("\r{"j".repeat(11)}") }
  play.pass_ticks(edit sitting, ticks_played)
  var left = copy sitting.state
  left.pause()

  sitting.resize(each((79, 24), (80, 23)))
  for (key, waits) in steps {
    sitting.press(game_keys[key % game_keys.size])
    if waits { sitting.wait(1) }
  }

  sitting.wait(1)
  expect sitting.state == left
  sitting.press("q")
  expect sitting.session.has_quit()
}

test "the results say when the tip is too frayed, and count the thread that's left" {
  var sitting = Sitting.playing()
  for _ in 0..5 { play.miss_and_snip(edit sitting) }
  for _ in 0..11 { play.to_needle(edit sitting, players.expert_steering) }
  for _ in 0..3 { play.miss(edit sitting) }
  expect sitting.shows([
    "Too frayed to fit",
    "The week ended on Monday.",
    "11 of 60 needles         1100",
    "15 cm of thread left       15",
    "Score                    1115",
  ])
}

test "the whole picture is on the screen, and is never a tick or a key behind" {
  var sitting = Sitting.playing()
  for tick in 0..260 {
    if tick % 5 == 0 {
      sitting.session.send_keys(if tick < 50 { "j" } else if tick == 110 { "t" } else { "k" })
    }

    sitting.session.advance(40ms)
    shown = sitting.frame().runs()

    var picture = Frame.new((80, 18))
    scene.draw(edit picture, 0, sitting.state.game)
    expect sitting.state.game.ticks_left == 2999 - tick and shown[1..19] == picture.runs()[..]
  }
}

test "a tip that swings out of view stays off the lines around it, and hits metal" {
  var sitting = Sitting.playing()
  sitting.press(each("k", "j").repeat(16))

  // The miss splays it even farther out.
  var ticks_out_of_view = 0
  for tick in 1..=150 {
    sitting.wait(1)
    if not (-3 < sitting.state.game.hand.height() < 75) { ticks_out_of_view += 1 }
    sitting.expect_gauges_untouched()
    if tick == 100 {
      expect sitting.shows(["6 fibers hit the rim", "7 fibers, 16 wide"])
    }
  }

  expect ticks_out_of_view > 0
}

test "in a larger terminal, the same screen is in the middle" {
  var sitting = Sitting.playing()
  usual = sitting.screen().lines().map(line => " ".repeat(20) + line)
  sitting.session.resize((120, 40))
  larger = sitting.screen()
  for row, line in usual { expect larger.lines()[8 + row].trim_end() == line.trim_end() }
}

test "a timer that's late skips none of the game" {
  var sitting = Sitting.playing()
  for frames in 1..=5 {
    sitting.session.advance(1s)
    _ = sitting.screen()
    expect sitting.state.game.ticks_left == 3000 - frames
  }
}

test "capitals do what small letters do, and Esc pauses" {
  (key, usual) = each(("K", "k"), ("J", "j"), ("T", "t"), ("S", "s"), ("P", "p"), ("\x1b", "p"))
  var sitting = Sitting.playing(), other = Sitting.playing()
  sitting.press(key)
  other.press(usual)
  expect sitting.state == other.state and sitting.state != Sitting.playing().state
  sitting.press("Q")
  expect sitting.session.has_quit()
}

test "any keys at any size leave a screen that can be drawn and quit" (steps: [(u8, u8); 40]) {
  keys = game_keys[..] + ["x"]  // The game has no use for X.
  var sitting = Sitting.playing()
  for (key, ticks) in steps {
    sitting.press(keys[key % keys.size])
    play.pass_ticks(edit sitting, ticks)
    if key >= 240 { sitting.session.resize((ticks, key - 240 + ticks % 20)) }
  }

  sitting.press("q")
  expect sitting.session.has_quit()
}

test "Monday's twelve bring up a card where only Enter and Q work, and Enter begins Tuesday" {
  var sitting = Sitting.playing()
  sitting.thread(monday_aims)
  expect elapsed(sitting) == 1464
  sitting.wait(24)
  expect sitting.shows([
    "Monday's work is done",
    "Score so far             1290",
    "90 cm of thread left",
    "On Tuesday, the shop opens in 1:30.",
  ])

  (before, card) = (copy sitting.state, sitting.screen())
  for key in ["\x1b[A", "i", "\x1b[C", " ", "t", "s", "p", "\x1b"] {
    sitting.press(key)
    sitting.wait(10)
    expect sitting.state == before and sitting.screen() == card
  }

  sitting.press("\r")
  expect sitting.top_line() == "Tuesday Needles ││││││││││││ 0/12 Shop opens in 1:30 Score 1290"
  expect sitting.shows(["Eye 24"]) and not sitting.shows(["Through!"])
  sitting.wait(1)
  expect sitting.state.game.gap == 99 and elapsed(sitting) == 1
}

test "Q quits between mornings" {
  var sitting = Sitting.playing()
  sitting.thread(monday_aims)
  sitting.wait_for_card()
  sitting.press("q")
  expect sitting.session.has_quit()
}

test "each night's card gives the score and the time that the next morning begins with" {
  var sitting = Sitting.playing()
  for (aims, score, next, time) in [
    (monday_aims, 1290, "Tuesday", "1:30"),
    (tuesday_aims, 2490, "Wednesday", "1:15"),
    (wednesday_aims, 3690, "Thursday", "1:05"),
    (thursday_aims, 4890, "Friday", "0:55"),
  ] {
    sitting.thread(aims)
    sitting.wait_for_card()
    expect sitting.shows([
      "Score so far             {score}",
      "On {next}, the shop opens in {time}",
    ])
    sitting.press("\r")
    expect sitting.top_line()
      == "{next} Needles ││││││││││││ 0/12 Shop opens in {time} Score {score}"
  }
}

test "the results add up, and Enter and Y start a new week but keep the best score" {
  var sitting = Sitting.on(:friday)
  sitting.thread(friday_aims)
  expect elapsed(sitting) == 1340
  sitting.wait_for_card()
  expect elapsed(sitting) == 1375 and sitting.shows([
    "the shop is open",
    "The week ended on Friday.",
    "59 of 60 needles         5900",
    "Score                    5990",
  ])

  sitting.press("\ry")
  expect sitting.state.game == game.Game.new()
  expect sitting.top_line() == "Monday Needles ││││││││││││ 0/12 Shop opens in 2:00 Score 90"

  sitting.lose()
  expect sitting.shows(["the shop is open", "0:00", " 0 of 60", "Best this sitting        5990"])
}

test "a hurry before each of Friday's needles wins the week" {
  var sitting = Sitting.on(:friday)
  for index, aim in hurried_friday_aims {
    sitting.press("\x1b[C")
    sitting.thread([aim])
    expect elapsed(sitting) == 66 + 74 * index
  }

  sitting.wait(24)
  expect elapsed(sitting) == 880 and sitting.shows([
    "All sixty!",
    "The week ended on Friday.",
    "60 of 60 needles         6000",
    "Score                    6090",
    "Best this sitting        6090",
  ])

  // There's nothing left to win, so one Enter is enough.
  sitting.press("y")
  expect sitting.shows(["All sixty!", "Press Enter for a new week, or Q to quit"])
  sitting.press("\r")
  expect sitting.screen() == Sitting.playing().screen()
}

test "the thread's length and its extra fibers carry over to the next morning" {
  var sitting = Sitting.after_a_frayed_monday()
  expect elapsed(sitting) == 1740
  sitting.wait_for_card()
  expect sitting.shows(["75 cm of thread left"])
  sitting.press("\r")
  expect sitting.shows(["Tuesday  Needles", "75 cm", "7 fibers, 7 wide", "Score 1275"])
}

test "thread that was snipped on Monday is missed on Tuesday" {
  var sitting = Sitting.after_a_wasteful_monday()
  sitting.begin_next_morning()
  expect sitting.shows(["Tuesday  Needles", "15 cm"])
  sitting.thread(tuesday_aims[..11])
  sitting.lose()
  expect elapsed(sitting) == 1716 and sitting.shows([
    "Too frayed to fit",
    "9 fibers",
    "The week ended on Tuesday.",
    "23 of 60 needles         2300",
    "Score                    2315",
  ])
}

test "R starts a lost morning over, and the week goes on from there" {
  var sitting = Sitting.lost_on_tuesday(threaded: 3)
  expect sitting.shows(["15 of 60 needles", "Score                    1590"])
  expect sitting.shows(["Press R to try Tuesday again"])

  sitting.press(each("r", "R"))
  expect sitting.top_line() == "Tuesday Needles ││││││││││││ 0/12 Shop opens in 1:30 Score 1290"
  expect sitting.shows(["6 fibers, 6 wide"])
  sitting.thread(tuesday_aims)
  expect elapsed(sitting) == 1464
  sitting.wait_for_card()
  expect sitting.shows(["Score so far             2490", "Press Enter to begin Wednesday"])
}

test "a lost try's needles no longer count, but its score is still the best" {
  var sitting = Sitting.lost_on_tuesday(threaded: 3)
  sitting.press("r")
  sitting.lose()
  expect sitting.shows([
    "12 of 60 needles",
    "Score                    1290",
    "Best this sitting        1590",
    "Press R to try Tuesday again",
  ])

  sitting.press("\ry")
  expect sitting.top_line() == "Monday Needles ││││││││││││ 0/12 Shop opens in 2:00 Score 90"
}

test "a second try at Friday can win the week, and then R does nothing" {
  var sitting = Sitting.on(:friday)
  sitting.thread(friday_aims)
  sitting.wait_for_card()
  expect sitting.shows(["the shop is open", "Score                    5990"])

  sitting.press("r")
  expect sitting.top_line() == "Friday Needles ││││││││││││ 0/12 Shop opens in 0:55 Score 4890"
  for aim in hurried_friday_aims {
    sitting.press("\x1b[C")
    sitting.thread([aim])
  }

  expect elapsed(sitting) == 880
  sitting.wait_for_card()
  expect sitting.shows([
    "60 of 60 needles",
    "Score                    6090",
    "Best this sitting        6090",
  ])

  expect not sitting.shows(["Press R"])
  won = copy sitting.state
  sitting.press("rR")
  expect sitting.state == won
}

test "every try has the tip that the morning first began with" {
  var sitting = Sitting.after_a_frayed_monday()
  sitting.begin_next_morning()
  for _ in 0..2 {
    sitting.lose()
    expect sitting.shows(["the shop is open", "25 fibers"])
    sitting.press("r")
    expect sitting.shows(["7 fibers, 7 wide", "Score 1275"])
  }
}

test "a morning that ended with the tip too frayed can be tried again" {
  var sitting = Sitting.after_a_wasteful_monday()
  sitting.begin_next_morning()
  sitting.thread(tuesday_aims[..11])
  sitting.lose()
  expect elapsed(sitting) == 1716
  expect sitting.shows(["Too frayed to fit", "Score                    2315"])
  expect sitting.shows(["Press R to try Tuesday again"])

  sitting.press("r")
  expect sitting.shows(["6 fibers, 6 wide", "Score 1215"])
  sitting.thread(tuesday_aims)
  sitting.wait_for_card()
  expect sitting.shows(["Score so far             2415"])
}

test "thread that was snipped in a lost try stays spent, and the fresh tip goes with the try" {
  var sitting = Sitting.after_a_frayed_monday()
  sitting.begin_next_morning()
  sitting.press("s")
  expect sitting.shows(["6 fibers, 6 wide", "60 cm"])
  sitting.lose()
  sitting.press("r")
  expect sitting.shows(["7 fibers, 7 wide", "60 cm", "Score 1260"])
}

test "no breath, twist, hurry or message is left from a lost try" {
  var sitting = Sitting.playing()
  sitting.aim_at(68)
  play.pass_ticks(edit sitting, 2999)
  sitting.press(" t\x1b[C")
  sitting.wait(1)
  lost = copy sitting.state.game
  expect sitting.state.stage == :results(:shop_opened)
  expect lost.hand.breath is :held(_) and lost.twist_ticks_left > 0 and lost.is_hurrying

  sitting.press("r")
  expect sitting.screen() == Sitting.playing().screen()
  expect sitting.shows(["Shop opens in 2:00", "ready"]) and sitting.state.game.hand.aim == 36
  for aim in 4..=68 {
    var trying = copy sitting.state.game
    while trying.hand.aim != aim {
      trying.steer(if aim < trying.hand.aim { :nudge_up } else { :nudge_down })
    }

    is_threaded = play.attempt(edit trying, players.no_steering) == :threaded
    expect is_threaded == (23 <= aim <= 45) and trying.ticks_left == 3000 - 100
  }

  sitting.wait(1)
  expect elapsed(sitting) == 1 and sitting.state.game.gap == 99
}

test "R and Y do nothing at the introduction, in play, in a pause or between mornings" {
  var sitting = Sitting.new()
  stage = each(app.Stage.introduction, :playing, :paused, :overnight)
  if stage is not :introduction {
    sitting.press("\r")
    sitting.wait(50)
  }

  if stage is :paused { sitting.press("p") }
  if stage is :overnight {
    sitting.thread(monday_aims)
    sitting.wait_for_card()
  }

  before = copy sitting.state
  sitting.press("rRyY")
  expect before.stage == stage and sitting.state == before and not sitting.shows(["Press R"])
}

test "R does nothing while the terminal is too small, and works once it's enlarged" {
  var sitting = Sitting.lost_on_tuesday(threaded: 3)
  before = copy sitting.state
  sitting.resize((79, 24))
  sitting.press("r")
  sitting.resize((80, 24))
  expect sitting.state == before
  sitting.press("r")
  expect sitting.top_line() == "Tuesday Needles ││││││││││││ 0/12 Shop opens in 1:30 Score 1290"
}

test "each lost morning is offered by name, on a line of its own, and the card stays in the view" {
  (morning, name) = each(
    (Morning.monday, "Monday"),
    (:tuesday, "Tuesday"),
    (:wednesday, "Wednesday"),
    (:thursday, "Thursday"),
    (:friday, "Friday"),
  )

  var sitting = Sitting.on(morning)
  first = sitting.screen()
  sitting.lose()
  sitting.expect_gauges_untouched()
  shown = sitting.frame().runs()
  expect shown[14].any(run => run.text == "Press R to try {name} again, with 90 cm of thread")
  expect shown[15].any(run => run.text == "Press Enter for a new week, or Q to quit")

  sitting.press("r")
  expect sitting.screen() == first
}

test "Q quits at the results of a lost week, with or without the question" {
  var sitting = Sitting.lost_on_tuesday(threaded: 3)
  sitting.press(each("q", "\rq"))
  expect sitting.session.has_quit()
}

test "the offer of a lost Monday gives the length that R keeps, and one Enter gives a full spool" {
  (snips, length) = each((1, 75), (5, 15))
  var sitting = Sitting.playing()
  for _ in 0..snips {
    sitting.attempt_at(68)
    sitting.press("s")
  }

  sitting.lose()
  expect sitting.shows(["Press R to try Monday again, with {length} cm of thread"])
  (key, spool) = each(("r", length), ("\r", 90))
  sitting.press(key)
  expect sitting.state.stage == :playing and sitting.state.game.length_cm == spool
}

const usual_prompt = "Press Enter for a new week, or Q to quit"
const question = "Press Y to give up this week, or Q to quit"

test "after a lost Tuesday, Enter only asks, and Y begins the new week" {
  var sitting = Sitting.lost_on_tuesday(threaded: 0)
  expect sitting.shows([
    "Score                    1290",
    "Press R to try Tuesday again, with 90 cm of thread",
    usual_prompt,
  ])

  results = sitting.screen()
  sitting.press("yY")
  expect sitting.screen() == results
  for _ in 0..10 {
    sitting.press("\r")
    expect sitting.screen() == results.replace("{usual_prompt}  ", question)
  }

  sitting.press(each("y", "Y"))
  expect sitting.top_line() == "Monday Needles ││││││││││││ 0/12 Shop opens in 2:00 Score 90"
  sitting.lose()
  expect sitting.shows(["Best this sitting        1290", usual_prompt])
}

test "the question outlasts other keys, time and a small terminal, but not another try" {
  var sitting = Sitting.lost_on_tuesday(threaded: 0)
  sitting.press("\rkjiml tspn\x1b")
  sitting.wait(60)
  sitting.resize((79, 24))
  sitting.press("y")
  sitting.resize((80, 24))
  expect sitting.shows([question])

  sitting.press("r")
  expect sitting.top_line() == "Tuesday Needles ││││││││││││ 0/12 Shop opens in 1:30 Score 1290"
  sitting.attempt_at(68)
  sitting.press("s")
  sitting.lose()
  results = sitting.screen()
  sitting.press("y")
  expect sitting.screen() == results and sitting.shows([
    "Score                    1275",
    "Press R to try Tuesday again, with 75 cm of thread",
    usual_prompt,
  ])
}

test "no one key throws away a finished morning, however often it's pressed" {
  lost = Sitting.lost_on_tuesday(threaded: 0).state
  for byte in 0..128 {
    var sitting = Sitting.new(lost)
    for _ in 0..3 { sitting.press("{Char(u8(byte))}") }
    expect sitting.state.game.morning == :tuesday
  }
}

const twist_warning = "The tip is wider than this eye. Twist it!"

test "a tip that won't fit the next eye is warned of at once, over any older message" {
  var sitting = Sitting.playing()
  for _ in 0..2 { sitting.attempt_at(68) }
  sitting.press("i".repeat(68 - 23))
  for tick in [230, 340] {
    sitting.wait(tick - elapsed(sitting))
    sitting.press(" ")
  }

  sitting.wait(11)
  expect sitting.message() == "You're still catching your breath."
  sitting.wait(1)
  expect elapsed(sitting) == 352 and sitting.shows([" 1/12", "8 fibers, 27 wide"])
  expect sitting.message() == twist_warning
  sitting.press("t")
  expect sitting.message() == "You roll the tip between your fingers."
}

test "a tip that's just as wide as the next eye gets no warning" {
  var sitting = Sitting.playing()
  sitting.attempt_at(68)
  for aim in [29, 43, 23, 39, 27, 43, 59] {
    sitting.thread([aim])
    expect sitting.message() == "Through!"
  }

  expect sitting.shows(["16 wide   Eye 16"])
  sitting.thread([24])
  expect elapsed(sitting) == 1094 and sitting.message() == twist_warning
}

test "a tip with too many fibers for the next eye is told at once that it needs a snip" {
  var sitting = Sitting.playing()
  for _ in 0..3 { sitting.attempt_at(68) }
  sitting.press("t".repeat(9))
  expect sitting.shows(["9 fibers, 9 wide"])
  sitting.thread([20, 50, 36, 54, 19, 29, 52, 30, 54, 26])
  expect sitting.message() == "Through!"
  sitting.thread([46])
  expect elapsed(sitting) == 1790
  expect sitting.message() == "There are too many fibers for this eye. Only a snip will do."
}

test "the twelfth needle is cheered too" {
  var sitting = Sitting.playing()
  sitting.thread(monday_aims)
  expect sitting.message() == "Through!"
}
