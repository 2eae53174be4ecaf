// Going through a week: the cards between its mornings, what carries over, and the results.
import ./play { elapsed }
import ./players
import ./round
import ./sitting {
  Sitting, friday_aims, hurried_friday_aims, monday_aims, thursday_aims, tuesday_aims,
  wednesday_aims,
}

test "Monday's twelve bring up a card where only Enter and Q work, and Enter begins Tuesday" {
  var sitting = Sitting.playing()
  sitting.thread(monday_aims)
  expect elapsed(sitting) == 1464
  sitting.wait(24)
  expect sitting.shows([
    "Monday's work is done",
    "Score so far             1290",
    "90 cm of thread left",
    "On Tuesday, the shop opens in 1:30.",
  ])

  (before, card) = (copy sitting.state, sitting.screen())
  for key in ["\x1b[A", "i", "\x1b[C", " ", "t", "s", "p", "\x1b"] {
    sitting.press(key)
    sitting.wait(10)
    expect sitting.state == before and sitting.screen() == card
  }

  sitting.press("\r")
  expect sitting.top_line() == "Tuesday Needles ││││││││││││ 0/12 Shop opens in 1:30 Score 1290"
  expect sitting.shows(["Eye 24"]) and not sitting.shows(["Through!"])
  sitting.wait(1)
  expect sitting.state.round.gap == 99 and elapsed(sitting) == 1
}

test "a pause holds the thread as it's pulled through the twelfth needle" {
  var sitting = Sitting.playing()
  sitting.thread(monday_aims)
  sitting.press("p")
  sitting.wait(125)
  expect sitting.shows(["Paused", "12/12", "1:02"])

  sitting.press("\r")
  sitting.wait(23)
  expect sitting.state.stage == :playing
  sitting.wait(1)
  expect sitting.shows(["Monday's work is done", "1:02"])
}

test "Q quits between mornings" {
  var sitting = Sitting.playing()
  sitting.thread(monday_aims)
  sitting.wait_for_card()
  sitting.press("q")
  expect sitting.session.has_quit()
}

test "each night's card gives the score and the time that the next morning begins with" {
  var sitting = Sitting.playing()
  for (aims, score, next, time) in [
    (monday_aims, 1290, "Tuesday", "1:30"),
    (tuesday_aims, 2490, "Wednesday", "1:15"),
    (wednesday_aims, 3690, "Thursday", "1:05"),
    (thursday_aims, 4890, "Friday", "0:55"),
  ] {
    sitting.thread(aims)
    sitting.wait_for_card()
    expect sitting.shows([
      "Score so far             {score}",
      "On {next}, the shop opens in {time}",
    ])
    sitting.press("\r")
    expect sitting.top_line()
      == "{next} Needles ││││││││││││ 0/12 Shop opens in {time} Score {score}"
  }
}

test "the thread's length and its extra fibers carry over to the next morning" {
  var sitting = Sitting.after_a_frayed_monday()
  expect elapsed(sitting) == 1740
  sitting.wait_for_card()
  expect sitting.shows(["75 cm of thread left"])
  sitting.press("\r")
  expect sitting.shows(["Tuesday  Needles", "75 cm", "7 fibers, 7 wide", "Score 1275"])
}

test "thread that was snipped on Monday is missed on Tuesday" {
  var sitting = Sitting.after_a_wasteful_monday()
  sitting.begin_next_morning()
  expect sitting.shows(["Tuesday  Needles", "15 cm"])
  sitting.thread(tuesday_aims[..11])
  sitting.lose()
  expect elapsed(sitting) == 1716 and sitting.shows([
    "Too frayed to fit",
    "9 fibers",
    "The week ended on Tuesday.",
    "23 of 60 needles         2300",
    "Score                    2315",
  ])
}

test "the results say when the tip is too frayed, and count the thread that's left" {
  var sitting = Sitting.playing()
  for _ in 0..5 { play.miss_and_snip(edit sitting) }
  for _ in 0..11 { play.to_needle(edit sitting, players.expert_steering) }
  for _ in 0..3 { play.miss(edit sitting) }
  expect sitting.shows([
    "Too frayed to fit",
    "The week ended on Monday.",
    "11 of 60 needles         1100",
    "15 cm of thread left       15",
    "Score                    1115",
  ])
}

test "the results add up, and Enter and Y start a new week but keep the best score" {
  var sitting = Sitting.on(:friday)
  sitting.thread(friday_aims)
  expect elapsed(sitting) == 1340
  sitting.wait_for_card()
  expect elapsed(sitting) == 1375 and sitting.shows([
    "the shop is open",
    "The week ended on Friday.",
    "59 of 60 needles         5900",
    "Score                    5990",
  ])

  sitting.press("\ry")
  expect sitting.state.round == round.Round.first_of_week()
  expect sitting.top_line() == "Monday Needles ││││││││││││ 0/12 Shop opens in 2:00 Score 90"

  sitting.lose()
  expect sitting.shows(["the shop is open", "0:00", " 0 of 60", "Best this sitting        5990"])
}

test "a hurry before each of Friday's needles wins the week" {
  var sitting = Sitting.on(:friday)
  for index, aim in hurried_friday_aims {
    sitting.press("\x1b[C")
    sitting.thread([aim])
    expect elapsed(sitting) == 66 + 74 * index
  }

  sitting.wait(24)
  expect elapsed(sitting) == 880 and sitting.shows([
    "All sixty!",
    "The week ended on Friday.",
    "60 of 60 needles         6000",
    "Score                    6090",
    "Best this sitting        6090",
  ])

  // There's nothing left to win, so one Enter is enough.
  sitting.press("y")
  expect sitting.shows(["All sixty!", "Press Enter for a new week, or Q to quit"])
  sitting.press("\r")
  expect sitting.screen() == Sitting.playing().screen()
}
