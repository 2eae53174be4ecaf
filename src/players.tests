// Ways of steering, for the tests to share. Each returns the next step that a player would take.
import ./hand { Step }
import ./needles
import ./round { Round }
import ./tip { Side }

// Returns the arrow that moves `aim` toward `target`, or none if it's as near as arrows can get.
pub fn arrow_toward(aim: Int, target: Int) -> Step? {
  if aim > target + 1 { :up } else if aim < target - 1 { :down } else { none }
}

// The same, but it ends with a nudge if that's needed to get all the way.
pub fn arrow_or_nudge_toward(aim: Int, target: Int) -> Step? {
  if aim == target + 1 { return :nudge_up }
  if aim == target - 1 { return :nudge_down }
  arrow_toward(aim, target)
}

// A beginner aims at the middle of the eye, and ignores the tremor.
pub fn beginner_steering(state: Round) -> Step? {
  eye = try state.next_eye()
  arrow_toward(state.hand.aim, eye.middle())
}

// Returns where the tremor will be at the needle, unless there's a twist or a hurry before it.
fn tremor_at_needle(state: Round) -> Int {
  state.hand.rhythm.at((state.hand.phase + state.gap) % hand.tremor_period)
}

// An expert has learned the tremor, and allows for where it will be at the needle.
pub fn expert_steering(state: Round) -> Step? {
  eye = try state.next_eye()
  arrow_toward(state.hand.aim, eye.middle() - tremor_at_needle(state))
}

// Aims to pass the top or bottom rim with `room` dots to spare. With less than no room, the tip
// grazes that rim.
pub fn steering_by_rim(state: Round, rim: Side, room: Int) -> Step? {
  eye = try state.next_eye()
  axis = state.hand.aim + tremor_at_needle(state)
  ends = state.tip.fibers.map(fiber => fiber.height(axis))
  spare = if rim is :upper { (try ends.min()) - eye.top } else { eye.bottom - 1 - try ends.max() }
  arrow_or_nudge_toward(
    axis,
    if rim is :upper { axis - (spare - room) } else { axis + (spare - room) },
  )
}

pub fn no_steering(_state: Round) -> Step? { none }

// This heads for whichever edge is farther from the eye, so it always misses.
pub fn steering_away(state: Round) -> Step? {
  eye = try state.next_eye()
  if eye.middle() < needles.view_height / 2 { :down } else { :up }
}
