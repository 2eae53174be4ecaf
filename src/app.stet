// The state of the interface, and what the player can do to it. There are no ports here.
part app_spec

import ./hand { Step }
import ./needles
import ./round { Outcome, Round }
import ./tip { Tip }

const notice_ticks = 2 * round.ticks_per_second

pub type Stage =
  | introduction
  | playing
  | paused
  | overnight
  // The results may be asking the player to confirm that the week is given up.
  | results(outcome: Outcome, is_asking: Bool)

pub type Move = steer(Step) | hurry | hold_breath | twist | snip
pub type Action = move(Move) | begin | try_again | give_up | toggle_pause

// Something that has just happened, or the reason that a key did nothing.
pub type Notice =
  | threaded
  | missed(fibers_struck: Size)
  | twisted
  | nothing_to_twist
  | snipped
  | nothing_to_snip
  | too_short_to_snip
  | out_of_breath

pub type App {
  pub readonly round: Round,
  pub readonly stage: Stage = :introduction,
  pub readonly best_score: Int = 0,
  pub readonly notice: Notice? = none,
  notice_age: Size = 0,
}
  // The results only come when the rules have ended the week, and they give its reason.
  claim if @stage is :results(outcome, _) {
    @round.outcome() == outcome and @best_score >= @round.score()
  }
  claim if @stage is :results(:all_threaded, _) { @round.morning is :friday }
  claim if @stage is :overnight {
    @round.outcome() == :all_threaded and @round.morning is not :friday
  }
  claim if @is_asking() {
    @stage is :results(:shop_opened | :too_frayed, _) and @round.morning is not :monday
  }
  // Good news never covers the warning that the tip won't fit.
  claim if @notice is some(:threaded) and @round.next_eye() is some(eye) {
    @round.tip.width() <= eye.size()
  }
  // Every morning begins with a tip that fits the smallest eye.
  claim @round.first_tip.width() <= needles.smallest_eye
  claim every method { @best_score >= old @best_score }
  // The best score is that of a week that has ended.
  claim every method {
    @best_score == old @best_score or (@stage is :results(_, _) and @best_score == @round.score())
  }
  // Short of a new week, a morning is only reached by threading every needle of the one before.
  claim every method {
    @round.morning == (old @round).morning
      or (old @stage is :results(_, _) and @round.morning is :monday)
      or ((old @round).threaded == needles.count
        and Int(@round.morning) == Int((old @round).morning) + 1)
  }
  claim every pub method except [act, tick] { @round == old @round }
  claim every method except [act] { @is_asking() == (old self).is_asking() }

pub fn App.new() -> App { App { round: Round.first_of_week() } }

fn App.announce(edit self, notice: Notice) {
  proved require not (notice is :threaded and @round.is_tip_too_wide())

  (@notice, @notice_age) = (notice, 0)
}

pub fn App.is_asking(self) -> Bool { @stage is :results(_, true) }

pub fn App.can_try_again(self) -> Bool {
  claim result == (@stage is :results(_, _) and not @round.has_won_the_week())

  @stage is :results(:shop_opened | :too_frayed, _)
}

// Whether a new week would throw away finished mornings that another try would keep.
fn App.has_mornings_to_lose(self) -> Bool {
  claim result
    == (@stage is :results(_, _) and Int(@round.morning) > 0 and not @round.has_won_the_week())

  @can_try_again() and @round.morning is not :monday
}

pub fn App.act(edit self, action: Action) {
  // These rules are spelled out in app_spec.stet.
  claim changes_round_when_due(old self, action, self)
  claim keeps_one_spool(old self, action, self)
  claim if action is :move(move) { changes_only_its_part(old @round, move, @round) }
  claim if action is :move(:steer(step)) { steers(old self, step, self) }
  claim if action is :move(:hurry) { hurries(old self, self) }
  claim if action is :try_again { tries_again(old self, self) }
  claim keeps_finished_mornings(old self, action, self)
  claim asks_first(old self, action, self)

  match @stage {
    :introduction => if action is :begin { @stage = :playing }
    :playing => match action {
      :move(move) => @make_move(move)
      :toggle_pause => @pause()
      :begin | :try_again | :give_up => {}
    }
    :paused => if action is :toggle_pause | :begin { @stage = :playing }
    :overnight => if action is :begin {
      next = @round.tomorrow() else panic("a night only follows a finished morning before Friday")
      self = @beginning(next)
    }
    :results(outcome, is_asking) => match action {
      :try_again => if @can_try_again() { self = @beginning(@round.another_try()) }
      :begin => if @has_mornings_to_lose() {
        @stage = :results(outcome, is_asking: true)
      } else {
        self = @beginning(Round.first_of_week())
      }
      :give_up => if is_asking { self = @beginning(Round.first_of_week()) }
      :move(_) | :toggle_pause => {}
    }
  }
}

// Returns the state in which a round begins. Only the best score is kept from this one.
fn App.beginning(self, take next: Round) -> App {
  proved require next.first_tip.width() <= needles.smallest_eye

  App { round: next, stage: :playing, best_score: @best_score }
}

pub fn App.pause(edit self) {
  if @stage is :playing { @stage = :paused }
}

fn App.make_move(edit self, move: Move) {
  if @round.outcome() is not none { return }
  match move {
    :steer(step) => @round.steer(step)
    :hurry => @round.hurry()
    :hold_breath => {
      // Space repeats while it's down, which needs no complaint until the breath has run out.
      if not @round.hold_breath() and @round.hand.breath is :recovering(_) {
        @announce(:out_of_breath)
      }
    }
    :twist => @announce(if @round.twist() { :twisted } else { :nothing_to_twist })
    :snip => @announce(match @round.snip() {
      :cut => :snipped
      :already_fresh => :nothing_to_snip
      :too_short => :too_short_to_snip
    })
  }
}

pub fn App.tick(edit self) {
  claim if old @stage is not :playing { identical(self, old self) }

  // Time does just what the rules say, and never makes a move for the player.
  claim if old @stage is :playing { @round == round.after_tick(old @round) }
  claim @round.length_cm == (old @round).length_cm

  // The clock runs for as long as the round does, and a card follows as soon as it's over.
  claim if old @stage is :playing and (old @round).outcome() is none {
    @round.ticks_left == (old @round).ticks_left - 1
  }

  claim if old @stage is :playing {
    if @round.outcome() is none or @round.is_pulling_through() {
      @stage is :playing
    } else if @round.outcome() == :all_threaded and @round.morning is not :friday {
      @stage is :overnight
    } else {
      @stage is :results(_, _)
    }
  }

  // A needle that's threaded ends any older notice, and is announced unless the tip won't fit next.
  claim if @round.threaded > (old @round).threaded and @stage is :playing {
    if @round.next_eye() is some(eye) and @round.tip.width() > eye.size() {
      @notice is none
    } else {
      @notice is some(:threaded)
    }
  }

  if @stage is not :playing { return }
  if @notice_age < notice_ticks { @notice_age += 1 } else { @notice = none }
  if @round.tick() is some(attempt) {
    // With no notice, the screen gives its advice, which warns of a tip that's too wide.
    @notice = none
    match attempt {
      :threaded => if not @round.is_tip_too_wide() { @announce(:threaded) }
      :missed(fibers_struck) => @announce(:missed(fibers_struck))
    }
  }

  if @notice is some(:out_of_breath) and @round.hand.breath is :ready { @notice = none }

  if @round.outcome() is some(outcome) and not @round.is_pulling_through() {
    @notice = none
    if @round.tomorrow() is not none {
      @stage = :overnight
    } else {
      @stage = :results(outcome, is_asking: false)
      @best_score = max(@best_score, @round.score())
    }
  }
}
