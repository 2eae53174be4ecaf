// The line below the magnified view, which has a notice or else advice.
import ./play { elapsed }
import ./sitting { Sitting, monday_aims }

const twist_warning = "The tip is wider than this eye. Twist it!"

test "a key that does nothing says why, for two seconds" {
  var sitting = Sitting.playing()
  (key, reason) = each(("t", "as tight as twisting can make it"), ("s", "nothing to snip"))
  sitting.press(key)
  sitting.wait(50)
  expect sitting.shows([reason, "90 cm"])
  sitting.wait(1)
  expect not sitting.shows([reason])
}

test "a pause hides a message, and doesn't use up its two seconds" {
  var sitting = Sitting.playing()
  sitting.press("t")
  sitting.wait(25)
  sitting.press("p")
  for _ in 0..125 {
    expect sitting.message() == ""
    sitting.wait(1)
  }

  sitting.press("p")
  for tick in 25..=51 {
    expect elapsed(sitting) == tick
    expect (sitting.message() == "The tip is as tight as twisting can make it.") == (tick <= 50)
    sitting.wait(1)
  }
}

test "a miss by one fiber is told in the singular" {
  var sitting = Sitting.playing()
  sitting.attempt_at(22)
  expect elapsed(sitting) == 100 and sitting.shows(["7 fibers, 12 wide"])
  expect sitting.message() == "1 fiber hit the rim and splayed. Twist or snip to narrow the tip."
}

test "the gauge follows a breath, and Space only complains once it has run out" {
  var sitting = Sitting.playing()
  expect sitting.shows(["ready"])
  sitting.press("  ")
  expect sitting.shows(["holding"]) and not sitting.shows(["catching your breath"])
  sitting.wait(25)
  sitting.press(" ")
  expect sitting.shows(["panting", "catching your breath"])
}

test "a needle is cheered for two seconds, and then the two pieces of advice take turns" {
  var sitting = Sitting.playing()
  for (aim, first, last, advice) in [
    (34, 100, 150, "A breath only lasts a second, so hold it just before the eye."),
    (
      49,
      224,
      274,
      "The tip will swing at the eye as at the chalk line, barring a twist or breath.",
    ),
  ] {
    sitting.thread([aim])
    for tick in first..=last {
      expect elapsed(sitting) == tick and sitting.message() == "Through!"
      sitting.wait(1)
    }

    expect sitting.message() == advice
  }
}

test "the advice says whether a twist will be enough" {
  var sitting = Sitting.playing()
  sitting.aim_at(58)
  while sitting.state.round.tip.width() <= 28 { sitting.wait(1) }
  sitting.wait(51)
  expect sitting.shows(["The tip is wider than this eye. Twist it!"])

  while sitting.state.round.tip.fibers.size <= 28 { sitting.state.tick() }
  sitting.wait(51)
  expect sitting.shows(["Only a snip will do"])
}

test "a tip that won't fit the next eye is warned of at once, over any older message" {
  var sitting = Sitting.playing()
  for _ in 0..2 { sitting.attempt_at(68) }
  sitting.press("i".repeat(68 - 23))
  for tick in [230, 340] {
    sitting.wait(tick - elapsed(sitting))
    sitting.press(" ")
  }

  sitting.wait(11)
  expect sitting.message() == "You're still catching your breath."
  sitting.wait(1)
  expect elapsed(sitting) == 352 and sitting.shows([" 1/12", "8 fibers, 27 wide"])
  expect sitting.message() == twist_warning
  sitting.press("t")
  expect sitting.message() == "You roll the tip between your fingers."
}

test "a tip that's just as wide as the next eye gets no warning" {
  var sitting = Sitting.playing()
  sitting.attempt_at(68)
  for aim in [29, 43, 23, 39, 27, 43, 59] {
    sitting.thread([aim])
    expect sitting.message() == "Through!"
  }

  expect sitting.shows(["16 wide   Eye 16"])
  sitting.thread([24])
  expect elapsed(sitting) == 1094 and sitting.message() == twist_warning
}

test "a tip with too many fibers for the next eye is told at once that it needs a snip" {
  var sitting = Sitting.playing()
  for _ in 0..3 { sitting.attempt_at(68) }
  sitting.press("t".repeat(9))
  expect sitting.shows(["9 fibers, 9 wide"])
  sitting.thread([20, 50, 36, 54, 19, 29, 52, 30, 54, 26])
  expect sitting.message() == "Through!"
  sitting.thread([46])
  expect elapsed(sitting) == 1790
  expect sitting.message() == "There are too many fibers for this eye. Only a snip will do."
}

test "the twelfth needle is cheered too" {
  var sitting = Sitting.playing()
  sitting.thread(monday_aims)
  expect sitting.message() == "Through!"
}
