// One morning's work: the thread goes from needle to needle until the shop opens. Nothing here
// knows about the screen or the real clock.
import ./hand { Direction, Hand }
import ./needles { Eye }
import ./tip { Tip, is_inside }

pub const ticks_per_second = 25
pub const ticks_to_opening = 120 * ticks_per_second

// The thread advances one dot a tick. The spacing isn't a multiple of the tremor's period, so each
// needle is reached at a different point in it.
pub const needle_spacing = 124

// The first attempt, and each one after a miss, starts this far from the needle.
pub const run_up = 100

pub type Threaded = Int where 0 <= it <= needles.count
type Gap = Int where 0 <= it <= needle_spacing

pub type Attempt = threaded | missed(fibers_struck: Size)
pub type Outcome = all_threaded | shop_opened

pub type Game {
  pub readonly tip: Tip,
  pub readonly hand: Hand,
  pub readonly threaded: Threaded = 0,
  // How far the tip is from the next needle.
  pub readonly gap: Gap = run_up,
  pub readonly is_backing_off: Bool = false,
  pub readonly ticks_left: Size = ticks_to_opening,
}
  claim @gap > 0 or @is_backing_off
  // No key threads a needle or moves the clock.
  claim every pub method except [tick] {
    @threaded == old @threaded and @ticks_left == old @ticks_left
  }

pub fn Game.new() -> Game { Game { tip: Tip.fresh(), hand: Hand.new() } }

// Returns the eye that the thread is heading for, or none when they're all threaded.
pub fn Game.next_eye(self) -> Eye? { needles.eyes.get(@threaded) }

pub fn Game.outcome(self) -> Outcome? {
  if @next_eye() is none { return :all_threaded }
  if @ticks_left == 0 { return :shop_opened }
  none
}

pub fn Game.steer(edit self, direction: Direction) { @hand.steer(direction) }

pub fn Game.hold_breath(edit self) -> Bool { @hand.hold_breath() }

// Whether the tip will be at the needle after the next tick.
spec fn Game.is_arriving(self) -> Bool { @outcome() is none and not @is_backing_off and @gap == 1 }

// Lets one tick pass. If the tip reaches a needle, this returns what happened there.
pub fn Game.tick(edit self) -> Attempt? {
  claim (result is not none) == (old self).is_arriving()
  claim @threaded == old @threaded + if result is some(:threaded) { 1 } else { 0 }

  // A needle is threaded exactly when every fiber is inside its eye, at the hand's new height.
  claim if result is some(attempt) {
    (attempt is :threaded) == every fiber in (old @tip).fibers {
      is_inside(fiber, needles.eyes[old @threaded], @hand.height())
    }
  }

  // A miss frays the tip, and nothing else does. It only bends the fibers that were outside the
  // eye.
  claim if result is some(:missed(_)) {
    @tip.width() > (old @tip).width() and @tip.fibers.size > (old @tip).fibers.size
  } else {
    @tip.fibers == (old @tip).fibers
  }

  claim if result is not none {
    every i, fiber in (old @tip).fibers {
      (@tip.fibers[i] == fiber) == is_inside(fiber, needles.eyes[old @threaded], @hand.height())
    }
  }

  // The clock and the tremor keep time together.
  claim if (old self).outcome() is none {
    @ticks_left == old @ticks_left - 1
      and @hand.phase == ((old @hand).phase + 1) % hand.tremor_period
  }

  if @outcome() is not none { return none }
  @ticks_left -= 1
  @hand.tick()

  if @is_backing_off {
    // It starts slowly, so that the player can see what went wrong.
    @gap = min(@gap + 1 + @gap / 8, run_up)
    @is_backing_off = @gap < run_up
    return none
  }

  @gap -= 1
  if @gap > 0 { return none }

  fibers_struck = @tip.push_at(needles.eyes[@threaded], @hand.height())
  if fibers_struck > 0 {
    @is_backing_off = true
    return :missed(fibers_struck)
  }

  @threaded += 1
  @gap = needle_spacing
  :threaded
}
