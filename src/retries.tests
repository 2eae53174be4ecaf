// Trying a lost morning again with R.
import ./play { elapsed }
import ./players
import ./sitting { Sitting, friday_aims, hurried_friday_aims, tuesday_aims }
import ./week { Morning }

test "each lost morning is offered by name, on a line of its own, and the card stays in the view" {
  (morning, name) = each(
    (Morning.monday, "Monday"),
    (:tuesday, "Tuesday"),
    (:wednesday, "Wednesday"),
    (:thursday, "Thursday"),
    (:friday, "Friday"),
  )

  var sitting = Sitting.on(morning)
  first = sitting.screen()
  sitting.lose()
  sitting.expect_gauges_untouched()
  shown = sitting.frame().runs()
  expect shown[14].any(run => run.text == "Press R to try {name} again, with 90 cm of thread")
  expect shown[15].any(run => run.text == "Press Enter for a new week, or Q to quit")

  sitting.press("r")
  expect sitting.screen() == first
}

test "the offer of a lost Monday gives the length that R keeps, and one Enter gives a full spool" {
  (snips, length) = each((1, 75), (5, 15))
  var sitting = Sitting.playing()
  for _ in 0..snips {
    sitting.attempt_at(68)
    sitting.press("s")
  }

  sitting.lose()
  expect sitting.shows(["Press R to try Monday again, with {length} cm of thread"])
  (key, spool) = each(("r", length), ("\r", 90))
  sitting.press(key)
  expect sitting.state.stage == :playing and sitting.state.round.length_cm == spool
}

test "R starts a lost morning over, and the week goes on from there" {
  var sitting = Sitting.lost_on_tuesday(threaded: 3)
  expect sitting.shows(["15 of 60 needles", "Score                    1590"])
  expect sitting.shows(["Press R to try Tuesday again"])

  sitting.press(each("r", "R"))
  expect sitting.top_line() == "Tuesday Needles ││││││││││││ 0/12 Shop opens in 1:30 Score 1290"
  expect sitting.shows(["6 fibers, 6 wide"])
  sitting.thread(tuesday_aims)
  expect elapsed(sitting) == 1464
  sitting.wait_for_card()
  expect sitting.shows(["Score so far             2490", "Press Enter to begin Wednesday"])
}

test "a morning that ended with the tip too frayed can be tried again" {
  var sitting = Sitting.frayed_on_tuesday()
  expect elapsed(sitting) == 1716
  expect sitting.shows(["Too frayed to fit", "Score                    2315"])
  expect sitting.shows(["Press R to try Tuesday again"])

  sitting.press("r")
  expect sitting.shows(["6 fibers, 6 wide", "Score 1215"])
  sitting.thread(tuesday_aims)
  sitting.wait_for_card()
  expect sitting.shows(["Score so far             2415"])
}

test "a second try at Friday can win the week, and then R does nothing" {
  var sitting = Sitting.on(:friday)
  sitting.thread(friday_aims)
  sitting.wait_for_card()
  expect sitting.shows(["the shop is open", "Score                    5990"])

  sitting.press("r")
  expect sitting.top_line() == "Friday Needles ││││││││││││ 0/12 Shop opens in 0:55 Score 4890"
  for aim in hurried_friday_aims {
    sitting.press("\x1b[C")
    sitting.thread([aim])
  }

  expect elapsed(sitting) == 880
  sitting.wait_for_card()
  expect sitting.shows([
    "60 of 60 needles",
    "Score                    6090",
    "Best this sitting        6090",
  ])

  expect not sitting.shows(["Press R"])
  won = copy sitting.state
  sitting.press("rR")
  expect sitting.state == won
}

test "a lost try's needles no longer count, but its score is still the best" {
  var sitting = Sitting.lost_on_tuesday(threaded: 3)
  sitting.press("r")
  sitting.lose()
  expect sitting.shows([
    "12 of 60 needles",
    "Score                    1290",
    "Best this sitting        1590",
    "Press R to try Tuesday again",
  ])

  sitting.press("\ry")
  expect sitting.top_line() == "Monday Needles ││││││││││││ 0/12 Shop opens in 2:00 Score 90"
}

test "every try has the tip that the morning first began with" {
  var sitting = Sitting.after_a_frayed_monday()
  sitting.begin_next_morning()
  for _ in 0..2 {
    sitting.lose()
    expect sitting.shows(["the shop is open", "25 fibers"])
    sitting.press("r")
    expect sitting.shows(["7 fibers, 7 wide", "Score 1275"])
  }
}

test "thread that was snipped in a lost try stays spent, and the fresh tip goes with the try" {
  var sitting = Sitting.after_a_frayed_monday()
  sitting.begin_next_morning()
  sitting.press("s")
  expect sitting.shows(["6 fibers, 6 wide", "60 cm"])
  sitting.lose()
  sitting.press("r")
  expect sitting.shows(["7 fibers, 7 wide", "60 cm", "Score 1260"])
}

test "no breath, twist, hurry or message is left from a lost try" {
  var sitting = Sitting.playing()
  sitting.aim_at(68)
  play.pass_ticks(edit sitting, 2999)
  sitting.press(" t\x1b[C")
  sitting.wait(1)
  lost = copy sitting.state.round
  expect sitting.state.stage == :results(:shop_opened, is_asking: false)
  expect lost.hand.breath is :held(_) and lost.twist_ticks_left > 0 and lost.is_hurrying

  sitting.press("r")
  expect sitting.screen() == Sitting.playing().screen()
  expect sitting.shows(["Shop opens in 2:00", "ready"]) and sitting.state.round.hand.aim == 36
  for aim in 4..=68 {
    var trying = copy sitting.state.round
    while trying.hand.aim != aim {
      trying.steer(if aim < trying.hand.aim { :nudge_up } else { :nudge_down })
    }

    is_threaded = play.attempt(edit trying, players.no_steering) == :threaded
    expect is_threaded == (23 <= aim <= 45) and trying.ticks_left == 3000 - 100
  }

  sitting.wait(1)
  expect elapsed(sitting) == 1 and sitting.state.round.gap == 99
}
