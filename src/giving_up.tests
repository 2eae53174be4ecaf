// Giving up a week that can still be won, which takes Enter and then Y.
import ./sitting { Sitting }

const usual_prompt = "Press Enter for a new week, or Q to quit"
const question = "Press Y to give up this week, or Q to quit"

test "after a lost Tuesday, Enter only asks, and Y begins the new week" {
  var sitting = Sitting.lost_on_tuesday(threaded: 0)
  expect sitting.shows([
    "Score                    1290",
    "Press R to try Tuesday again, with 90 cm of thread",
    usual_prompt,
  ])

  results = sitting.screen()
  sitting.press("yY")
  expect sitting.screen() == results
  for _ in 0..10 {
    sitting.press("\r")
    expect sitting.screen() == results.replace("{usual_prompt}  ", question)
  }

  sitting.press(each("y", "Y"))
  expect sitting.top_line() == "Monday Needles ││││││││││││ 0/12 Shop opens in 2:00 Score 90"
  sitting.lose()
  expect sitting.shows(["Best this sitting        1290", usual_prompt])
}

test "Enter only asks after the tip was too frayed too, and Y brings a new spool and tip" {
  var sitting = Sitting.frayed_on_tuesday()
  expect sitting.shows(["Too frayed to fit", "Score                    2315"])

  sitting.press("\r")
  shown = sitting.frame().runs()
  expect shown[14].any(run => run.text == "Press R to try Tuesday again, with 15 cm of thread")
  expect shown[15].any(run => run.text == question)

  sitting.press("y")
  expect sitting.shows(["Monday  Needles", "90 cm", "6 fibers, 6 wide"])
}

test "the question outlasts other keys, time and a small terminal, but not another try" {
  var sitting = Sitting.lost_on_tuesday(threaded: 0)
  sitting.press("\rkjiml tspn\x1b")
  sitting.wait(60)
  sitting.resize((79, 24))
  sitting.press("y")
  sitting.resize((80, 24))
  expect sitting.shows([question])

  sitting.press("r")
  expect sitting.top_line() == "Tuesday Needles ││││││││││││ 0/12 Shop opens in 1:30 Score 1290"
  sitting.attempt_at(68)
  sitting.press("s")
  sitting.lose()
  results = sitting.screen()
  sitting.press("y")
  expect sitting.screen() == results and sitting.shows([
    "Score                    1275",
    "Press R to try Tuesday again, with 75 cm of thread",
    usual_prompt,
  ])
}

test "no one key throws away a finished morning, however often it's pressed" {
  lost = Sitting.lost_on_tuesday(threaded: 0).state
  for byte in 0..128 {
    var sitting = Sitting.new(lost)
    for _ in 0..3 { sitting.press("{Char(u8(byte))}") }
    expect sitting.state.round.morning == :tuesday
  }
}

test "Q quits at the results of a lost week, with or without the question" {
  var sitting = Sitting.lost_on_tuesday(threaded: 3)
  sitting.press(each("q", "\rq"))
  expect sitting.session.has_quit()
}
