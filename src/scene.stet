// The view through the magnifying glass: the needles, and the thread on its way through them.
//
// Positions along the row are in dots from where the thread begins, which is one spacing before the
// first needle.
import extra/tui { Color, Frame }
import ./needles { Eye }
import ./picture { Picture, dots_across, dots_down }
import ./round { Round, chalk_gap, needle_spacing, run_up }
import ./tip { Fiber, end_height }

pub const columns = 80
pub const rows = needles.view_height / dots_down

// How much is in view to the left of the last needle that was threaded.
const left_margin = 12

// The fibers fan out over this much of the thread's end.
const tip_length = 18
const thread_radius = 3

const felt: Color = :numbered(233)
const chalk: Color = :numbered(67)
const light_ply: Color = :numbered(210)
const dark_ply: Color = :numbered(203)
const bent_fiber: Color = :numbered(227)

// A needle's shades of gray, from its left edge to its right.
const steel: [u8; 11] = [244, 252, 231, 254, 251, 249, 247, 245, 243, 241, 239]
const needle_radius = steel.size / 2

// The picture, and the position along the row of its left edge.
type Scene { picture: Picture, left: Int }

pub fn draw(edit frame: Frame, top: Int, state: Round) {
  var scene = Scene { picture: Picture.new(columns, rows, felt), left: camera(state) }

  // The thread passes in front of each needle's left side, and behind its right.
  scene.draw_needles(state.morning.eyes, -needle_radius, 0)
  scene.draw_thread(state)
  scene.draw_needles(state.morning.eyes, 1, needle_radius)
  if state.outcome() is none { scene.draw_guides(state) }
  scene.picture.put_on(edit frame, top)
}

fn needle_x(index: Int) -> Int { (index + 1) * needle_spacing }

fn tip_x(state: Round) -> Int {
  claim needle_x(state.threaded) - result == state.gap

  needle_x(state.threaded) - state.gap
}

// Goes smoothly from `from` to `to` as `done` goes from 0 to `total`, and then stays there.
fn ease(from: Int, to: Int, done: Int, total: Int) -> Int {
  if done >= total { return to }
  if done <= 0 { return from }
  cube = total * total * total
  from + ((to - from) * done * done * (3 * total - 2 * done) + cube / 2).floor_div(cube)
}

// Eases from one value to another while the tip is leaving the needle that it has just threaded.
fn while_leaving(state: Round, from: Int, to: Int) -> Int {
  ease(from, to, needle_spacing - state.gap, needle_spacing - run_up)
}

// The camera pans by whole cells, so that a needle keeps its shape.
fn camera(state: Round) -> Int {
  x = while_leaving(state, needle_x(state.threaded - 2), needle_x(state.threaded - 1)) - left_margin
  x - x.floor_mod(dots_across)
}

// Returns how many columns the needle extends to each side of its middle, at this height.
fn half_width(eye: Eye, y: Int) -> Int {
  if y < eye.top {
    return min(2 + y.isqrt() / 2 + y / 8, if y < eye.top - 6 { 4 } else { 5 })
  }

  match y - eye.bottom {
    below if below < 4 => 5
    below if below < 10 => 4
    below if below < 20 => 3
    else => 2
  }
}

// The eye's corners are rounded, but its middle columns are exactly the opening that the rules use.
fn is_in_opening(eye: Eye, column: Int, y: Int) -> Bool {
  claim if -1 <= column <= 1 { result == (eye.top <= y < eye.bottom) }
  claim if result { eye.top <= y < eye.bottom }

  if column.abs() <= 1 { return eye.admits(y) }
  column.abs() == 2 and eye.top + 2 <= y < eye.bottom - 2
}

// Draws some columns of every needle. They're counted from the needle's middle.
fn Scene.draw_needles(edit self, eyes: [Eye], first_column: Int, last_column: Int) {
  for index, eye in eyes {
    for y in 0..needles.view_height by 2 {
      radius = half_width(eye, y)
      for column in max(first_column, -radius)..=min(last_column, radius) {
        if is_in_opening(eye, column, y) { continue }
        shade = steel[needle_radius + column * needle_radius / radius]
        @picture.block(needle_x(index) + column * dots_across - @left, y, :numbered(shade))
      }
    }
  }
}

// Returns the height at which the thread lies in a needle that's been threaded. In the latest one,
// it settles from where it went in to the middle of the eye.
fn resting_height(state: Round, index: Int) -> Int {
  if index < 0 { return needles.view_height / 2 }
  middle = state.morning.eyes[index].middle()
  if index == state.threaded - 1 {
    while_leaving(state, state.entry_height, middle)
  } else {
    middle
  }
}

// Returns the height of the thread's axis at `x`. It curves from eye to eye, and on to the hand.
fn axis_at(state: Round, x: Int) -> Int {
  // For the whole run up to a needle, the tip is at the height that the rules would judge.
  claim if x == tip_x(state) and state.gap <= run_up { result == state.hand.height() }

  // As it goes through an eye, it's at the height that they did judge.
  claim if x == tip_x(state) and state.gap == needle_spacing and state.threaded > 0 {
    result == state.entry_height
  }

  behind = min(x.floor_div(needle_spacing), state.threaded) - 1
  from = resting_height(state, behind)
  along = x - needle_x(behind)
  if behind < state.threaded - 1 {
    return ease(from, resting_height(state, behind + 1), along, needle_spacing)
  }

  to = while_leaving(state, from, state.hand.height())
  ease(from, to, along, tip_x(state) - needle_x(behind))
}

fn Scene.draw_thread(edit self, state: Round) {
  end = tip_x(state)
  for x in @left..end - tip_length {
    axis = axis_at(state, x)
    for across in 0..2 * thread_radius {
      // Slanted gaps and shades show the plies, which move along with the tip.
      ply = (end - x + across).floor_mod(12)
      if ply % 6 == 0 { continue }
      @picture.dot(
        x - @left,
        axis - thread_radius + across,
        if ply < 6 { light_ply } else { dark_ply },
      )
    }
  }

  // Bent fibers go last, so that their color shows.
  for fiber in state.tip.fibers.sorted_by(fiber => fiber.bend) { @draw_fiber(state, fiber) }
}

// Returns how far a fiber has curled away from its root, `along` dots after it left the body.
fn curl(fiber: Fiber, along: Int) -> Int {
  (fiber.height(0) - root_of(fiber).height(0)) * along * along / (tip_length * tip_length)
}

// The body is only so thick, so the fibers that misses have added share its outermost lane.
fn root_of(fiber: Fiber) -> Fiber {
  Fiber { side: fiber.side, lane: min(fiber.lane, thread_radius - 1) }
}

// A fiber leaves the body of the thread, and curls out to where the rules have its end.
fn fiber_y(state: Round, fiber: Fiber, along: Int) -> Int {
  claim if along == tip_length and state.gap <= run_up {
    result == end_height(fiber, state.hand.height())
  }

  claim if along == tip_length and state.gap == needle_spacing and state.threaded > 0 {
    result == end_height(fiber, state.entry_height)
  }

  root_of(fiber).height(axis_at(state, tip_x(state) - tip_length + along)) + curl(fiber, along)
}

fn Scene.draw_fiber(edit self, state: Round, fiber: Fiber) {
  start = tip_x(state) - tip_length
  var last_y = fiber_y(state, fiber, 0)
  for along in 0..=tip_length {
    y = fiber_y(state, fiber, along)
    color = if fiber.bend > 0 and curl(fiber, along) != 0 { bent_fiber } else { light_ply }
    for joined in min(last_y, y)..=max(last_y, y) {
      @picture.dot(start + along - (if joined == y { 0 } else { 1 }) - @left, joined, color)
    }

    last_y = y
  }
}

// A dotted line shows where the hand is aimed. A chalk mark stands one period of the tremor before
// the needle, so the tip will swing at the needle just as it does there.
fn Scene.draw_guides(edit self, state: Round) {
  needle = needle_x(state.threaded)
  for x in needle - run_up..=needle by 4 {
    if x <= tip_x(state) { continue }
    for y in state.hand.aim - 1..=state.hand.aim { @picture.background_dot(x - @left, y, chalk) }
  }

  for y in 0..needles.view_height by 2 {
    @picture.background_dot(needle - chalk_gap - @left, y, chalk)
  }
}
