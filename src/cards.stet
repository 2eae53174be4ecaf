// The cards that are laid over the scene before a week, during a pause, between mornings and at
// the end.
import extra/tui { Frame, Run, Style }
import ./app { App }
import ./gauges
import ./needles
import ./round { Outcome, Round }
import ./week { Morning }

const padding = 2

const plain = Style { color: :numbered(236), background: :numbered(230) }
const heading = Style { ..plain, color: :numbered(124), bold: true }

// A card's lines are between its title and the prompts for the next key.
data Card { title: Text, lines: List<Text>, prompts: List<Text> }

// Draws the card that this stage has, if any, in the middle of the frame's first `rows` rows.
pub fn draw(edit frame: Frame, rows: Int, state: App) {
  card = match state.stage {
    :introduction => introduction()
    :playing => return
    :paused => Card {
      title: "Paused",
      lines: ["The shop can wait."],
      prompts: ["Press P to go on"],
    }
    :overnight => overnight(state.round)
    :results(outcome, _) => results(state, outcome)
  }

  var runs: List<Run> = [line(""), Run { text: card.title, style: heading }, line("")]
  runs.append(card.lines.map(text => line(text)))
  runs.push(line(""))
  runs.append(card.prompts.map(text => Run { text, style: heading }))
  runs.push(line(""))

  width = runs.map(run => run.text.char_count()).max() else panic("a card has a title")
  left = (frame.columns - width) / 2
  top = (rows - runs.size + 1) / 2
  for row, run in runs {
    frame.put(left - padding, top + row, " ".repeat(width + 2 * padding), plain)
    frame.put(left, top + row, run.text, run.style)
  }
}

fn line(text: Str) -> Run { Run { text, style: plain } }

fn introduction() -> Card {
  Card {
    title: "THROUGH THE NEEDLE'S EYE",
    lines: [
      "Thread a dozen needles each morning, Monday to Friday, on one spool.",
      "The shop opens sooner every day, and if you aren't done, the week ends.",
      "Every fiber has to pass inside the eye. Any that hit the rim will splay.",
      "The dotted line shows your aim, and a tremor swings the tip around it.",
      "The upright chalk line is one repeat of that tremor before the needle.",
      "",
      "↑ ↓    Steer. The tremor repeats, so learn it.",
      "I M    Nudge up or down, for a tight fit.",
      "→ L    Hurry to the chalk line. You'll need to on Friday.",
      "Space  Hold your breath, for one calm second.",
      "T      Twist bent fibers back in. Costs time.",
      "S      Snip for a fresh tip. Costs {round.snip_cm} cm.",
    ],
    prompts: ["Press Enter to begin"],
  }
}

fn overnight(done: Round) -> Card {
  next = done.morning.next() else panic("no night follows Friday")
  Card {
    title: "All twelve! {done.morning.title}'s work is done.",
    lines: [
      tally("Score so far", done.score()),
      "{done.length_cm} cm of thread left",
      "",
      "On {next.title}, the shop opens in {gauges.clock_time(next.seconds)}.",
    ],
    prompts: ["Press Enter to begin {next.title}, or Q to quit"],
  }
}

table verdict(outcome: Outcome) -> Str {
  :all_threaded => "All sixty! The tailor is delighted."
  :shop_opened  => "The bell rings, and the shop is open."
  :too_frayed   => "Too frayed to fit, and too short to snip."
}

fn results(state: App, outcome: Outcome) -> Card {
  ended = state.round
  (threaded, total) = (ended.threaded_this_week(), Morning.all.size * needles.count)
  var prompts: List<Text> = []
  if state.can_try_again() {
    prompts.push("Press R to try {ended.morning.title} again, with {ended.length_cm} cm of thread")
  }

  prompts.push(
    if state.is_asking() {
      "Press Y to give up this week, or Q to quit"
    } else {
      "Press Enter for a new week, or Q to quit"
    }
  )

  Card {
    title: verdict(outcome),
    lines: [
      "The week ended on {ended.morning.title}.",
      "",
      tally("{threaded} of {total} needles", threaded * round.points_per_needle),
      tally("{ended.length_cm} cm of thread left", ended.length_cm),
      tally("Score", ended.score()),
      "",
      tally("Best this sitting", state.best_score),
    ],
    prompts,
  }
}

fn tally(what: Str, points: Int) -> Text { what.pad_end(24) + "{points}".pad_start(5) }
