// The tip of the thread: its fibers, and what a needle does to them.
import ./needles { Eye }

// How far back toward its lane a twist brings a bent fiber.
pub const gather_per_twist = 2

pub type Side = upper | lower

// Fibers lie side by side in lanes, which are counted outward from the thread's axis. `bend` is how
// far the fiber's end has been pushed out of its lane.
pub data Fiber { side: Side, lane: Size, bend: Size = 0 }

// Returns how many dots it is from the axis to this fiber's outer edge.
pub fn Fiber.reach(self) -> Int { @lane + @bend + 1 }

// The two innermost lanes touch at the axis. Each further lane, and each dot of bend, is one dot
// farther from it.
pub spec fn end_height(fiber: Fiber, axis: Int) -> Int {
  if fiber.side is :upper {
    axis - 1 - fiber.lane - fiber.bend
  } else {
    axis + fiber.lane + fiber.bend
  }
}

// Returns the height of the fiber's end, when the axis runs along the top edge of the dot `axis`.
pub fn Fiber.height(self, axis: Int) -> Int {
  claim result == end_height(self, axis)
  claim @reach() == if @side is :upper { axis - result } else { result + 1 - axis }

  match @side {
    :upper => axis - @reach()
    :lower => axis + @reach() - 1
  }
}

// Returns how far outward a fiber bends when it hits metal. Outer ones bend more, so they fan
// apart.
fn strike_bend(lane: Size) -> Int { 2 + lane }

// Whether the fibers on one side take up as many lanes as there are fibers.
spec fn fills_its_lanes(fibers: [Fiber], side: Side) -> Bool {
  lanes = fibers.count(fiber => fiber.side == side)
  (every fiber in fibers {
    if fiber.side == side { fiber.lane < lanes }
  }) and any fiber in fibers { fiber.side == side and fiber.lane == lanes - 1 }
}

pub type Tip { pub readonly fibers: List<Fiber> }
  // There's a fiber on each side of the axis, so bending the outermost one widens the tip.
  // No side is ever thinner than a fresh tip's, which limits how near a rim the axis has to go.
  claim @fibers.size >= 6
    and @fibers[4].side is :upper
    and @fibers[4].lane == 2
    and @fibers[5].side is :lower
    and @fibers[5].lane == 2
  claim fills_its_lanes(@fibers, :upper) and fills_its_lanes(@fibers, :lower)

pub fn Tip.fresh() -> Tip {
  Tip {
    fibers: [
      Fiber { side: :upper, lane: 0 },
      Fiber { side: :lower, lane: 0 },
      Fiber { side: :upper, lane: 1 },
      Fiber { side: :lower, lane: 1 },
      Fiber { side: :upper, lane: 2 },
      Fiber { side: :lower, lane: 2 },
    ],
  }
}

// Returns how far the outermost fiber on one side reaches.
pub fn Tip.reach(self, side: Side) -> Int {
  claim every fiber in @fibers {
    if fiber.side == side { fiber.reach() <= result }
  }

  claim any fiber in @fibers { fiber.side == side and fiber.reach() == result }

  @fibers.filter(fiber => fiber.side == side).map(fiber => fiber.reach()).max()
    else panic("each side has a fiber")
}

pub fn Tip.width(self) -> Int {
  // However it's been twisted, a tip is at least a dot wide for each fiber.
  claim result >= @fibers.size
  claim if not @has_bent_fibers() { result == @fibers.size }

  @reach(:upper) + @reach(:lower)
}

pub spec fn is_inside(fiber: Fiber, eye: Eye, axis: Int) -> Bool {
  eye.top <= end_height(fiber, axis) < eye.bottom
}

// A tip that's wider than an eye, or has more fibers than the eye is wide, can't go through at any
// height. Any other tip has a height at which it does.
pub proof fn fits_by_width(tip: Tip, eye: Eye, axis: Int) {
  claim if tip.width() > eye.size() or tip.fibers.size > eye.size() {
    any fiber in tip.fibers { not is_inside(fiber, eye, axis) }
  }

  claim if tip.width() <= eye.size() {
    every fiber in tip.fibers { is_inside(fiber, eye, eye.top + tip.reach(:upper)) }
  }
}

// Whether `added` has split from the outermost of the fibers that hit the rim: it's on the same
// side, and is bent out past where that one was.
pub spec fn is_split_off(fibers: [Fiber], added: Fiber, eye: Eye, axis: Int) -> Bool {
  any fiber in fibers {
    not is_inside(fiber, eye, axis)
      and added.side == fiber.side
      and added.bend > fiber.bend
      and added.reach() > fiber.reach()
      and every other in fibers {
        is_inside(other, eye, axis) or other.reach() <= fiber.reach()
      }
  }
}

// Pushes the tip at an eye, and returns how many fibers hit the rim. It goes through if none did.
pub fn Tip.push_at(edit self, eye: Eye, axis: Int) -> Size {
  claim (result == 0) == every fiber in old @fibers { is_inside(fiber, eye, axis) }
  claim if result == 0 { @fibers == old @fibers }

  // A miss adds a fiber, and leaves the tip wider.
  claim if result > 0 { @fibers.size == (old @fibers).size + 1 }
  claim if result > 0 { @width() > (old self).width() }

  // The fibers that hit the rim bend outward, and the others stay as they were.
  claim every i, was in old @fibers {
    if is_inside(was, eye, axis) {
      @fibers[i] == was
    } else {
      @fibers[i].side == was.side and @fibers[i].reach() > was.reach()
    }
  }

  claim if result > 0 {
    is_split_off(old @fibers, @fibers[@fibers.size - 1], eye, axis)
  }

  // A side that hit nothing gains no fiber, and none of its own is bent.
  claim every i, fiber in @fibers {
    (i < (old @fibers).size and fiber == (old @fibers)[i])
      or any was in old @fibers { was.side == fiber.side and not is_inside(was, eye, axis) }
  }

  claim result == (old @fibers).count(fiber => not is_inside(fiber, eye, axis))

  struck = @fibers.filter(fiber => not eye.admits(fiber.height(axis)))
  outermost = struck.max_by(fiber => fiber.reach()) else return 0
  prove (old @fibers).has(outermost) and not is_inside(outermost, eye, axis)
  prove every other in old @fibers {
    is_inside(other, eye, axis) or other.reach() <= outermost.reach()
  }

  prove struck.size == @fibers.count(fiber => not is_inside(fiber, eye, axis))
  prove outermost.lane < @fibers.count(fiber => fiber.side == outermost.side)

  for edit fiber in @fibers {
    if not eye.admits(fiber.height(axis)) { fiber.bend += strike_bend(fiber.lane) }
  }

  // The outermost of them also splits, and the new fiber takes the next lane on its side.
  side = outermost.side
  lane = @fibers.count(fiber => fiber.side == side)
  prove lane == (old @fibers).count(fiber => fiber.side == side)
  @fibers.push(Fiber { side, lane, bend: outermost.bend + strike_bend(lane) })
  prove is_split_off(
    old @fibers,
    Fiber { side, lane, bend: outermost.bend + strike_bend(lane) },
    eye,
    axis,
  )
  struck.size
}

pub fn Tip.has_bent_fibers(self) -> Bool { @fibers.any(fiber => fiber.bend > 0) }

// Twists the tip once. That can't merge fibers, so it never gets narrower than their number.
pub fn Tip.gather(edit self) {
  claim @fibers.size == (old @fibers).size and @width() <= (old self).width()
  claim every i, was in old @fibers {
    if was.bend > 0 { @fibers[i].reach() < was.reach() } else { @fibers[i] == was }
  }

  claim every i, was in old @fibers { @fibers[i].side == was.side and @fibers[i].lane == was.lane }

  for edit fiber in @fibers { fiber.bend = max(fiber.bend - gather_per_twist, 0) }
}
