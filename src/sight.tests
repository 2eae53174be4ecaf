// The game is out of sight while the terminal is too small.
import ./game
import ./play
import ./sitting { Sitting, game_keys }

test "a terminal that's too small pauses the game" {
  var sitting = Sitting.playing()
  sitting.session.resize(each((79, 24), (80, 23)))
  expect sitting.shows(["enlarge the terminal to 80 by 24"])
  sitting.wait(10)
  sitting.session.resize((120, 40))
  expect sitting.shows(["Paused", "Q quit"]) and sitting.state.game == game.Game.new()
}

test "Enter in a terminal that's too small doesn't skip the instructions" {
  var sitting = Sitting.new()
  sitting.resize((70, 20))
  sitting.wait(1)
  sitting.press("\r")
  sitting.wait(10)
  sitting.resize((80, 24))
  expect sitting.shows(["Press Enter to begin"])
}

test "no thread is snipped in a terminal that's too small" {
  var sitting = Sitting.playing()
  play.miss(edit sitting)
  sitting.resize((70, 20))
  sitting.wait(1)
  sitting.press("ps")
  expect sitting.state.game.length_cm == 90
}

test "R does nothing while the terminal is too small, and works once it's enlarged" {
  var sitting = Sitting.lost_on_tuesday(threaded: 3)
  before = copy sitting.state
  sitting.resize((79, 24))
  sitting.press("r")
  sitting.resize((80, 24))
  expect sitting.state == before
  sitting.press("r")
  expect sitting.top_line() == "Tuesday Needles ││││││││││││ 0/12 Shop opens in 1:30 Score 1290"
}

test "whatever is typed while the game can't be seen, it's found as it was left" (
  steps: List<(u8, Bool)>,
) {
  var sitting = Sitting.new()

  // Leave it at the introduction, after a miss, or at the results.
  ticks_played = each(0, 110, 3000)
  if ticks_played > 0 { sitting.press("\r{"j".repeat(11)}") }
  play.pass_ticks(edit sitting, ticks_played)
  var left = copy sitting.state
  left.pause()

  sitting.resize(each((79, 24), (80, 23)))
  for (key, waits) in steps {
    sitting.press(game_keys[key % game_keys.size])
    if waits { sitting.wait(1) }
  }

  sitting.wait(1)
  expect sitting.state == left
  sitting.press("q")
  expect sitting.session.has_quit()
}
