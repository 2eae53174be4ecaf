// The lines above and below the scene: progress, the clock, advice, gauges and the keys. They use
// the terminal's own colors, so they suit a light one too.
import extra/tui { Color, Frame, Run, Style }
import ./app { App, Notice }
import ./hand { Hand, Tremor }
import ./needles
import ./round { Round }
import ./scene

pub const rows_above = 1
pub const rows_below = 5

const bar_width = 18
const warning_seconds = 15
const right_column = 39

const tremor_bars = ["▁", "▂", "▃", "▄", "▅", "▆", "▇", "█"]

const key_help = [
  ("↑↓", "steer"),
  ("I M", "nudge"),
  ("→ L", "hurry"),
  ("Space", "breath"),
  ("T", "twist"),
  ("S", "snip"),
  ("P", "pause"),
  ("Q", "quit"),
]

pub fn draw(edit frame: Frame, state: App) {
  current = state.round
  frame.put_row(1, 0, progress(current))
  frame.put_row(right_column, 0, clock(current))
  frame.put_row(68, 0, [label("Score "), strong("{current.score()}".pad_start(4), :usual)])

  below = rows_above + scene.rows
  message = if state.notice is some(notice) {
    announcement(notice, current)
  } else {
    advice(current)
  }

  if state.stage is :playing { frame.put_row(1, below, [message]) }
  frame.put_row(1, below + 2, breath_gauge(current.hand))
  frame.put_row(right_column, below + 2, tremor_trace(current.hand))
  frame.put_row(1, below + 3, thread_gauge(current))
  frame.put_row(right_column, below + 3, tip_gauge(current))
  frame.put_row(1, below + 4, key_help.flat_map(((key, use)) => [
    strong(key, :usual),
    label(" {use}  "),
  ]))
}

fn label(text: Str) -> Run { Run { text, style: Style { dim: true } } }

fn colored(text: Str, color: Color) -> Run { Run { text, style: Style { color } } }

fn strong(text: Str, color: Color) -> Run { Run { text, style: Style { color, bold: true } } }

fn progress(current: Round) -> List<Run> {
  [
    strong(current.morning.title, :usual),
    label("  Needles "),
    strong("ϕ".repeat(current.threaded), :green),
    label("│".repeat(needles.count - current.threaded)),
    strong(" {current.threaded}/{needles.count}", :usual),
  ]
}

fn clock(current: Round) -> List<Run> {
  seconds = current.ticks_left.ceil_div(round.ticks_per_second)
  color: Color = if seconds <= warning_seconds { :red } else { :usual }
  [label("Shop opens in "), strong(clock_time(seconds), color)]
}

pub fn clock_time(seconds: Int) -> Text { "{seconds / 60}:{(seconds % 60).zero_pad(2)}" }

fn announcement(notice: Notice, current: Round) -> Run {
  remedy = if current.snips_left() > 0 { "Twist or snip" } else { "Twist" }
  match notice {
    :threaded => strong("Through!", :green)
    :missed(count) => strong(
      "{count.with_noun("fiber", "fibers")} hit the rim and splayed. {remedy} to narrow the tip.",
      :red,
    )
    :twisted => colored("You roll the tip between your fingers.", :yellow)
    :nothing_to_twist => colored("The tip is as tight as twisting can make it.", :usual)
    :snipped => colored("Snip! A fresh tip, for {round.snip_cm} cm of thread.", :yellow)
    :nothing_to_snip => colored("The tip is fresh, so there's nothing to snip.", :usual)
    :too_short_to_snip => colored("The thread is too short to snip again.", :red)
    :out_of_breath => colored("You're still catching your breath.", :usual)
  }
}

fn advice(current: Round) -> Run {
  eye = current.next_eye() else return label("")
  if current.tip.fibers.size > eye.size() {
    strong("There are too many fibers for this eye. Only a snip will do.", :red)
  } else if current.is_tip_too_wide() {
    strong("The tip is wider than this eye. Twist it!", :yellow)
  } else if current.threaded % 2 == 0 {
    label("The tip will swing at the eye as at the chalk line, barring a twist or breath.")
  } else {
    label("A breath only lasts a second, so hold it just before the eye.")
  }
}

fn bar(title: Str, amount: Int, full: Int, color: Color, note: Str) -> List<Run> {
  filled = (amount * bar_width).ceil_div(full)
  [
    label(title.pad_end(8)),
    colored("━".repeat(filled), color),
    label("╌".repeat(bar_width - filled)),
    colored(" {note}", color),
  ]
}

fn breath_gauge(steadying: Hand) -> List<Run> {
  match steadying.breath {
    :ready => bar("Breath", 1, 1, :cyan, "ready")
    :held(left) => bar("Breath", left, hand.hold_ticks, :green, "holding")
    :recovering(left) =>
      bar("Breath", hand.recovery_ticks - left, hand.recovery_ticks, :blue, "panting")
  }
}

fn thread_gauge(current: Round) -> List<Run> {
  bar("Thread", current.length_cm, round.full_length_cm, :red, "{current.length_cm} cm")
}

// Returns the bar for this tremor, as a position in `tremor_bars`.
fn tremor_level(tremor: Tremor) -> Int {
  (hand.max_tremor - tremor) * tremor_bars.size / (2 * hand.max_tremor + 1)
}

// Heights are measured downward, so the gauge has to turn them over to rise when the tip does.
pub proof fn gauge_rises_with_the_tip(higher: Tremor, lower: Tremor) {
  claim if higher <= lower { tremor_level(higher) >= tremor_level(lower) }
  claim if higher <= lower - 3 { tremor_level(higher) > tremor_level(lower) }
  claim 0 <= tremor_level(higher) < tremor_bars.size
}

// Draws the whole pattern, two ticks to a cell, and picks out where the hand is in it.
fn tremor_trace(trembling: Hand) -> List<Run> {
  var runs: List<Run> = [label("Tremor  ")]
  for phase in 0..hand.tremor_period by 2 {
    level = tremor_bars[tremor_level(trembling.rhythm.at(phase))]
    runs.push(if phase / 2 == trembling.phase / 2 { strong(level, :cyan) } else { label(level) })
  }

  runs
}

fn tip_gauge(current: Round) -> List<Run> {
  width = current.tip.width()
  var runs: List<Run> = [
    label("Tip     "),
    colored("{current.tip.fibers.size} fibers, {width} wide", :usual),
  ]
  if current.next_eye() is some(eye) {
    runs.push(label("   Eye "))
    runs.push(strong("{eye.size()}", if current.is_tip_too_wide() { :red } else { :green }))
  }

  runs
}
