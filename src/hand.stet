// The hand that holds the thread: where it's aimed, how it trembles, and the breath that calms it.
// Times are in ticks of the game's clock.

pub const tremor_period = 48
pub const max_tremor = 10

pub const hold_ticks = 25
pub const recovery_ticks = 200

// These leave room to bring a lopsided tip to either rim of any eye, against the full tremor. Near
// them, the tremor can swing the tip out of view.
const highest_aim = 4
const lowest_aim = 68

pub type Tremor = Int where -max_tremor <= it <= max_tremor
pub type Phase = Int where 0 <= it < tremor_period
pub type Aim = Int where highest_aim <= it <= lowest_aim
type HoldLeft = Int where 1 <= it <= hold_ticks
type RecoveryLeft = Int where 1 <= it <= recovery_ticks

// One big swing up and down, and then a smaller, quicker shiver.
const pattern: [Tremor; tremor_period] = [
  0, -2, -4, -6, -8, -9, -10, -10, -9, -8, -6, -4, -2, 0, 2, 4,
  6, 8, 9, 10, 10, 9, 8, 6, 4, 2, 0, -2, -4, -5, -6, -6,
  -5, -4, -2, 0, 2, 4, 5, 6, 6, 6, 6, 5, 4, 3, 2, 1,
]

// Which way round the tremor follows that pattern.
pub type Rhythm = usual | upside_down | backward | backward_upside_down

pub fn Rhythm.at(self, phase: Phase) -> Tremor {
  mirrored = (tremor_period - phase) % tremor_period
  match self {
    :usual => pattern[phase]
    :upside_down => -pattern[phase]
    :backward => pattern[mirrored]
    :backward_upside_down => -pattern[mirrored]
  }
}

// What one press of a steering key does to the aim.
pub table Step | dots: Int {
  up           | -2
  down         | 2
  nudge_up     | -1
  nudge_down   | 1
}

pub type Breath = ready | held(HoldLeft) | recovering(RecoveryLeft)

pub type Hand {
  pub readonly rhythm: Rhythm,
  pub readonly aim: Aim = 36,
  pub readonly phase: Phase = 0,
  pub readonly breath: Breath = :ready,
}
  // Nothing but time moves the tremor along, so the player can learn its rhythm.
  claim every method except [tick] { @phase == old @phase }
  claim every method { @rhythm == old @rhythm }

pub fn Hand.new(rhythm: Rhythm) -> Hand { Hand { rhythm } }

pub fn Hand.tremor(self) -> Tremor {
  claim if @breath is :held(_) {
    result.abs() * 3 <= @rhythm.at(@phase).abs()
  } else {
    result == @rhythm.at(@phase)
  }

  if @breath is :held(_) { @rhythm.at(@phase) / 3 } else { @rhythm.at(@phase) }
}

// Returns the height of the thread's axis.
pub fn Hand.height(self) -> Int {
  claim result - @aim == @tremor()

  @aim + @tremor()
}

pub fn Hand.steer(edit self, step: Step) {
  // A step that would go past an end stops at that end. The bare numbers pin the two ends.
  claim match old @aim + step.dots {
    wanted if wanted < 4 => @aim == 4
    wanted if wanted > 68 => @aim == 68
    wanted => @aim == wanted
  }

  @aim = (@aim + step.dots).clamp(highest_aim, lowest_aim)
}

// Returns false if the last breath hasn't been recovered yet.
pub fn Hand.hold_breath(edit self) -> Bool {
  claim result == (old @breath is :ready)

  // Leaning on the key can't stretch a breath, or shorten the wait for the next.
  claim @breath == if result { :held(hold_ticks) } else { old @breath }

  if @breath is not :ready { return false }
  @breath = :held(hold_ticks)
  true
}

pub fn Hand.tick(edit self) {
  claim @phase == (old @phase + 1) % tremor_period and @aim == old @aim

  // A held breath always runs down, and can't be taken again at once.
  claim if @breath is :held(left) { old @breath is :held(before) and left < before }
  claim if old @breath is :held(_) { @breath is not :ready }

  @phase = (@phase + 1) % tremor_period
  @breath = match @breath {
    :ready | :recovering(1) => :ready
    :held(1) => :recovering(recovery_ticks)
    :held(left) => :held(left - 1)
    :recovering(left) => :recovering(left - 1)
  }
}
