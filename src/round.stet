// A round is one try at a morning's work: the thread goes from needle to needle until the shop
// opens. A week takes five rounds or more. Nothing here knows about the screen or the real clock.
import ./hand { Aim, Hand, Step, Tremor }
import ./needles { Eye }
import ./tip { Tip, is_inside, is_split_off }
import ./week { Morning }

pub const ticks_per_second = 25

// The thread usually advances one dot a tick. The spacing isn't a multiple of the tremor's period,
// so each needle is reached at a different point in it.
pub const needle_spacing = 124

// The first attempt, and each one after a miss, starts this far from the needle.
pub const run_up = 100

// The chalk line is this far from the needle, so the tip swings there just as it will at the eye.
pub const chalk_gap = hand.tremor_period

// A hurried thread advances this many dots a tick, as far as the chalk line.
const hurried_pace = 3

// The thread stands still for this long after each twist, while the clock and the tremor go on.
pub const twist_ticks = 8

pub const full_length_cm = 90
pub const snip_cm = 15
pub const points_per_needle = 100

pub type Threaded = Int where 0 <= it <= needles.count
type Gap = Int where 0 <= it <= needle_spacing
pub type Centimeters = Int where 0 < it <= full_length_cm

pub type Attempt = threaded | missed(fibers_struck: Size)
pub type Outcome = all_threaded | shop_opened | too_frayed
pub type Snip = cut | already_fresh | too_short

pub type Round {
  pub readonly morning: Morning,
  pub readonly tip: Tip,
  // The tip that this morning began with, which is kept for another try.
  pub readonly first_tip: Tip,
  pub readonly hand: Hand,
  pub readonly threaded: Threaded = 0,
  // How far the tip is from the next needle.
  pub readonly gap: Gap = run_up,
  // The height at which the tip went through the last eye.
  pub readonly entry_height: Int = 0,
  pub readonly is_backing_off: Bool = false,
  pub readonly is_hurrying: Bool = false,
  pub readonly twist_ticks_left: Size = 0,
  pub readonly length_cm: Centimeters,
  pub readonly ticks_left: Size,
}
  claim @gap > 0 or @is_backing_off
  claim @hand.rhythm == @morning.rhythm
  claim every method { @morning == old @morning and @first_tip == old @first_tip }
  // A tip that has finished a morning went through its last eye.
  claim if @threaded == needles.count { @tip.width() <= needles.smallest_eye }
  // A hurry never outlasts the chalk line, so none is kept for the next needle.
  claim if @is_hurrying { @gap > chalk_gap or @is_backing_off }
  // No key threads a needle, or moves the clock, the tremor or the thread's place in the row.
  claim every pub method except [tick] {
    @threaded == old @threaded
      and @ticks_left == old @ticks_left
      and @hand.phase == (old @hand).phase
  }
  claim every pub method except [tick] {
    @gap == old @gap
      and @is_backing_off == old @is_backing_off
      and @entry_height == old @entry_height
  }
  claim every method except [steer] { @hand.aim == (old @hand).aim }
  claim every method except [tick, twist, snip] { @tip.fibers == (old @tip).fibers }
  claim every method except [tick, hold_breath] { @hand.breath == (old @hand).breath }
  claim every method except [tick, twist, snip] { @twist_ticks_left == old @twist_ticks_left }
  claim every method except [tick, hurry] { @is_hurrying == old @is_hurrying }
  // Only a snip changes the length of the thread.
  claim every method except [snip] { @length_cm == old @length_cm }
  // Nothing brings an ended round back, so no twist or snip could have saved one that's too frayed.
  claim every method {
    if (old self).outcome() is some(ending) { @outcome() == ending }
  }
  // Only time ends a round.
  claim every method except [tick] { @outcome() == (old self).outcome() }

pub fn Round.first_of_week() -> Round {
  claim result.morning is :monday and result.threaded_this_week() == 0

  // The bare 90 pins `full_length_cm`.
  claim result.length_cm == 90 and result.tip == Tip.fresh() and result.first_tip == result.tip

  Round.starting(:monday, Tip.fresh(), full_length_cm)
}

// Returns the start of a morning, with this thread in hand.
pub fn Round.starting(morning: Morning, take tip: Tip, length_cm: Centimeters) -> Round {
  Round {
    morning,
    tip,
    first_tip: tip,
    hand: Hand.new(morning.rhythm),
    length_cm,
    ticks_left: morning.seconds * ticks_per_second,
  }
}

// Whether all is as it should be when a morning begins, whatever thread is in hand. The bare 36
// pins where a hand first aims.
spec fn Round.is_at_start(self) -> Bool {
  @threaded == 0
    and @ticks_left == @morning.seconds * ticks_per_second
    and @hand.aim == 36
    and @hand.phase == 0
    and @hand.breath is :ready
    and @gap == run_up
    and @twist_ticks_left == 0
    and not (@is_hurrying or @is_backing_off)
    and @first_tip == @tip
}

// Returns the start of the next morning, if this one's needles are all threaded and it isn't
// Friday.
pub fn Round.tomorrow(self) -> Round? {
  // The bare 12 pins `needles.count`.
  claim (result is not none) == (@threaded == 12 and @morning is not :friday)

  // No day is skipped, and the night neither gives nor takes a needle or any of the thread.
  claim if result is some(next) {
    Int(next.morning) == Int(@morning) + 1
      and next.threaded_this_week() == @threaded_this_week()
      and next.length_cm == @length_cm
      and next.tip == @tip
  }

  // Nothing else carries over.
  claim if result is some(next) { next.is_at_start() }

  if @threaded < needles.count { return none }
  Round.starting(try @morning.next(), @tip, @length_cm)
}

// Returns the start of this morning once more. Thread that has been snipped off doesn't come back.
pub fn Round.another_try(self) -> Round {
  claim result.morning == @morning and result.is_at_start()
  claim result.tip == @first_tip and result.length_cm == @length_cm

  // This try's needles no longer count, and those of earlier mornings still do.
  claim result.threaded_this_week() == @threaded_this_week() - @threaded

  Round.starting(@morning, copy @first_tip, @length_cm)
}

// Returns the eye that the thread is heading for, or none when they're all threaded.
pub fn Round.next_eye(self) -> Eye? { @morning.eyes.get(@threaded) }

pub fn Round.is_tip_too_wide(self) -> Bool {
  @next_eye() is some(eye) and @tip.width() > eye.size()
}

// Whether the tip has more fibers than the next eye is wide, and the thread is too short to snip.
spec fn Round.is_stuck(self) -> Bool {
  @threaded < needles.count
    and @tip.fibers.size > @morning.eyes[@threaded].bottom - @morning.eyes[@threaded].top
    and @length_cm <= snip_cm
}

pub fn Round.outcome(self) -> Outcome? {
  // A round ends for these three reasons and no other, and gives the first that applies.
  claim (result is some(:all_threaded)) == (@threaded == needles.count)
  claim (result is some(:shop_opened)) == (@threaded < needles.count and @ticks_left == 0)
  claim (result is some(:too_frayed)) == (@is_stuck() and @ticks_left > 0)

  eye = @next_eye() else return :all_threaded
  if @ticks_left == 0 { return :shop_opened }
  if @tip.fibers.size > eye.size() and @snips_left() == 0 { return :too_frayed }
  none
}

// Ending early never costs the player a needle: the tip would miss at every height.
pub proof fn no_way_through(state: Round, axis: Int) {
  claim if state.outcome() is some(:too_frayed) {
    any fiber in state.tip.fibers {
      not is_inside(fiber, state.morning.eyes[state.threaded], axis)
    }
  }
}

// After the last needle the clock stops, but the thread still has to be drawn clear of the eye.
pub fn Round.is_pulling_through(self) -> Bool { @next_eye() is none and @gap > run_up }

// The last piece can't be cut, since there would be no thread left to hold.
pub fn Round.snips_left(self) -> Int { (@length_cm - 1) / snip_cm }

// A morning is only reached by threading every needle of those before it.
pub fn Round.threaded_this_week(self) -> Int { Int(@morning) * needles.count + @threaded }

// The bare 60 pins the number of needles in a week.
pub spec fn Round.has_won_the_week(self) -> Bool { @threaded_this_week() >= 60 }

pub fn Round.score(self) -> Int { @threaded_this_week() * points_per_needle + @length_cm }

// Hoarding thread never beats threading needles, but it does settle a tie.
pub proof fn needles_count_first(better: Round, worse: Round) {
  claim if better.threaded_this_week() > worse.threaded_this_week() {
    better.score() > worse.score()
  }

  claim if better.threaded_this_week() == worse.threaded_this_week()
      and better.length_cm > worse.length_cm {
    better.score() > worse.score()
  }
}

pub fn Round.steer(edit self, step: Step) { @hand.steer(step) }

// This and `after_tick` are for claims, which can't call a method that edits.
pub fn after_step(take state: Round, step: Step) -> Round {
  state.steer(step)
  state
}

pub fn after_tick(take state: Round) -> Round {
  _ = state.tick()
  state
}

// A tip that's no wider than the next eye has an aim that takes it through, whatever the tremor.
pub proof fn way_through(state: Round, tremor: Tremor) {
  claim if state.next_eye() is some(eye) and state.tip.width() <= eye.size() {
    any aim: Aim {
      every fiber in state.tip.fibers {
        is_inside(fiber, state.morning.eyes[state.threaded], aim + tremor)
      }
    }
  }

  if state.next_eye() is some(eye) and state.tip.width() <= eye.size() {
    aim: Aim = eye.top + state.tip.reach(:upper) - tremor
    prove every fiber in state.tip.fibers { is_inside(fiber, eye, aim + tremor) }
  }
}

// Some step always brings the aim nearer to any other, so enough of them get it there.
pub proof fn every_aim_is_in_reach(state: Round, target: Aim) {
  claim state.hand.aim == target or any step in Step.all {
    (after_step(state, step).hand.aim - target).abs() < (state.hand.aim - target).abs()
  }
}

pub fn Round.hold_breath(edit self) -> Bool {
  claim result == ((old @hand).breath is :ready)
  claim if result { @hand.breath is :held(_) } else { @hand.breath == (old @hand).breath }

  @hand.hold_breath()
}

// Between the chalk line and the needle this does nothing, unless the thread is backing off.
pub fn Round.hurry(edit self) {
  claim identical(self, Round { ..old self, is_hurrying: @gap > chalk_gap or @is_backing_off })

  if @gap > chalk_gap or @is_backing_off { @is_hurrying = true }
}

// Returns false if there's nothing to gather, and then no time is lost.
pub fn Round.twist(edit self) -> Bool {
  claim result == (old @tip).has_bent_fibers()
  claim @twist_ticks_left == old @twist_ticks_left + if result { twist_ticks } else { 0 }
  claim @tip.width() <= (old @tip).width() and @tip.fibers.size == (old @tip).fibers.size
  claim every i, was in (old @tip).fibers {
    if was.bend > 0 {
      @tip.fibers[i].side == was.side and @tip.fibers[i].reach() < was.reach()
    } else {
      @tip.fibers[i] == was
    }
  }

  if not @tip.has_bent_fibers() { return false }
  @tip.gather()
  @twist_ticks_left += twist_ticks
  true
}

// A fresh tip isn't cut, so a key that repeats can't eat the whole thread.
pub fn Round.snip(edit self) -> Snip {
  claim (result is :cut) == (old @tip != Tip.fresh() and old @length_cm > snip_cm)
  claim if result is :cut {
    @length_cm == old @length_cm - snip_cm and @tip == Tip.fresh() and @twist_ticks_left == 0
  } else {
    identical(self, old self)
  }

  if @tip == Tip.fresh() { return :already_fresh }
  if @snips_left() == 0 { return :too_short }
  @length_cm -= snip_cm
  @tip = Tip.fresh()
  @twist_ticks_left = 0
  :cut
}

spec fn Round.is_advancing(self) -> Bool {
  @outcome() is none and @twist_ticks_left == 0 and not @is_backing_off
}

// Whether the tip will be at the needle after the next tick.
spec fn Round.is_arriving(self) -> Bool { @is_advancing() and @gap == 1 }

// Lets one tick pass. If the tip reaches a needle, this returns what happened there.
pub fn Round.tick(edit self) -> Attempt? {
  // ## The clock

  // The clock and the tremor keep time together.
  claim if (old self).outcome() is none {
    @ticks_left == old @ticks_left - 1
      and @hand.phase == ((old @hand).phase + 1) % hand.tremor_period
  }

  // A held breath runs down for as long as the round goes on.
  claim if (old self).outcome() is none and @hand.breath is :held(left) {
    (old @hand).breath is :held(before) and left < before
  }

  // ## The pace

  // The thread advances one dot, or three in a hurry. Only a twist or a miss holds it up. The
  // bare 3 pins `hurried_pace`.
  claim if (old self).is_advancing() and result is none {
    @gap == (if old @is_hurrying { max(old @gap - 3, chalk_gap) } else { old @gap - 1 })
      and @twist_ticks_left == 0
      and not @is_backing_off
  }

  // Neither holds it up for good: a twist's wait runs down, and backing off ends at the run up.
  claim if (old self).outcome() is none { @twist_ticks_left == max(old @twist_ticks_left - 1, 0) }

  claim if (old self).outcome() is none {
    if old @twist_ticks_left > 0 {
      @gap == old @gap and @is_backing_off == old @is_backing_off
    } else if old @is_backing_off {
      if @is_backing_off { old @gap < @gap < run_up } else { @gap == run_up }
    }
  }

  // A hurry ends at the chalk line and nowhere else, and time never starts one.
  claim @is_hurrying == (old @is_hurrying and (@gap > chalk_gap or @is_backing_off))

  // The chalk line never lies. The tip can't jump over it, and from there to the needle it goes no
  // faster than the tremor, which takes one step a tick. Naming the tremor's period pins
  // `chalk_gap`.
  claim if old @gap > hand.tremor_period {
    @gap >= hand.tremor_period
  } else {
    @gap >= old @gap - 1
  }

  // ## Reaching a needle

  claim (result is not none) == (old self).is_arriving()
  claim @threaded == old @threaded + if result is some(:threaded) { 1 } else { 0 }
  claim @threaded_this_week() - (old self).threaded_this_week() == @threaded - old @threaded

  // A needle is threaded exactly when every fiber is inside its eye, at the hand's new height.
  claim if result is some(attempt) {
    (attempt is :threaded) == every fiber in (old @tip).fibers {
      is_inside(fiber, @morning.eyes[old @threaded], @hand.height())
    }
  }

  // The height that's kept for the screen is the one at which the tip was judged.
  claim if result is some(:threaded) {
    @entry_height == @hand.height() and @gap == needle_spacing
  } else {
    @entry_height == old @entry_height
  }

  // ## A miss

  // A miss has the thread back off, and nothing else does.
  claim if result is some(:missed(_)) { @gap == 0 and @is_backing_off }
  claim if @is_backing_off { old @is_backing_off or result is some(:missed(_)) }

  // A miss frays the tip, and nothing else does. It only bends the fibers that were outside the
  // eye.
  claim if result is some(:missed(_)) {
    @tip.width() > (old @tip).width() and @tip.fibers.size == (old @tip).fibers.size + 1
  } else {
    @tip.fibers == (old @tip).fibers
  }

  claim if result is not none {
    every i, fiber in (old @tip).fibers {
      if is_inside(fiber, @morning.eyes[old @threaded], @hand.height()) {
        @tip.fibers[i] == fiber
      } else {
        @tip.fibers[i].side == fiber.side and @tip.fibers[i].reach() > fiber.reach()
      }
    }
  }

  claim if result is some(:missed(_)) {
    is_split_off(
      (old @tip).fibers,
      @tip.fibers[@tip.fibers.size - 1],
      @morning.eyes[old @threaded],
      @hand.height(),
    )
  }

  if @outcome() is not none {
    // The round is over and the clock has stopped, but the player still gets to see the thread go
    // through the last eye.
    if @is_pulling_through() { @gap -= 1 }
    return none
  }

  @ticks_left -= 1
  @hand.tick()

  if @twist_ticks_left > 0 {
    @twist_ticks_left -= 1
    return none
  }

  if @is_backing_off {
    // It starts slowly, so that the player can see what went wrong.
    @gap = min(@gap + 1 + @gap / 8, run_up)
    @is_backing_off = @gap < run_up
    return none
  }

  if @is_hurrying {
    @gap = max(@gap - hurried_pace, chalk_gap)
    @is_hurrying = @gap > chalk_gap
    return none
  }

  @gap -= 1
  if @gap > 0 { return none }

  fibers_struck = @tip.push_at(@morning.eyes[@threaded], @hand.height())
  if fibers_struck > 0 {
    @is_backing_off = true
    return :missed(fibers_struck)
  }

  @threaded += 1
  @entry_height = @hand.height()
  @gap = needle_spacing
  :threaded
}
