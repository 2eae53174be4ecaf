// The state of the interface, and what the player can do to it. There are no ports here.
import ./game { Game, Outcome }
import ./hand { Step }
import ./tip { Tip }

const notice_ticks = 2 * game.ticks_per_second

pub type Stage = introduction | playing | paused | overnight | results(Outcome)
pub type Move = steer(Step) | hurry | hold_breath | twist | snip
pub type Action = move(Move) | begin | try_again | give_up | toggle_pause

// Something that has just happened, or the reason that a key did nothing.
pub type Notice =
  | threaded
  | missed(fibers_struck: Size)
  | twisted
  | nothing_to_twist
  | snipped
  | nothing_to_snip
  | too_short_to_snip
  | out_of_breath

pub type App {
  pub readonly game: Game,
  pub readonly stage: Stage = :introduction,
  // Whether the results are asking the player to confirm that the week is given up.
  pub readonly is_asking: Bool = false,
  pub readonly best_score: Int = 0,
  pub readonly notice: Notice? = none,
  notice_age: Size = 0,
}
  // The results only come when the rules have ended the week, and they give its reason.
  claim if @stage is :results(outcome) {
    @game.outcome() == outcome and @best_score >= @game.score()
  }
  claim if @stage is :results(:all_threaded) { @game.morning is :friday }
  claim if @stage is :overnight {
    @game.outcome() == :all_threaded and @game.morning is not :friday
  }
  claim if @is_asking {
    @stage is :results(:shop_opened | :too_frayed) and @game.morning is not :monday
  }
  // Good news never covers the warning that the tip won't fit.
  claim if @notice is some(:threaded) and @game.next_eye() is some(eye) {
    @game.tip.width() <= eye.size()
  }
  // Every morning begins with a tip that fits the smallest eye.
  claim @game.first_tip.width() <= 8
  claim every method { @best_score >= old @best_score }
  // The best score is that of a week that has ended.
  claim every method {
    @best_score == old @best_score or (@stage is :results(_) and @best_score == @game.score())
  }
  // Short of a new week, a morning is only reached by threading every needle of the one before.
  claim every method {
    @game.morning == (old @game).morning
      or (old @stage is :results(_) and @game.morning is :monday)
      or ((old @game).threaded == 12 and Int(@game.morning) == Int((old @game).morning) + 1)
  }
  claim every pub method except [act, tick] { @game == old @game }
  claim every method except [act] { @is_asking == old @is_asking }

pub fn App.new() -> App { App { game: Game.new() } }

fn App.announce(edit self, notice: Notice) {
  proved require not (notice is :threaded and @game.is_tip_too_wide())

  (@notice, @notice_age) = (notice, 0)
}

pub fn App.can_try_again(self) -> Bool {
  claim result == (@stage is :results(_) and @game.threaded_this_week() < 60)

  @stage is :results(:shop_opened | :too_frayed)
}

// Whether a new week would throw away finished mornings that another try would keep.
fn App.has_mornings_to_lose(self) -> Bool {
  claim result
    == (@stage is :results(_) and Int(@game.morning) > 0 and @game.threaded_this_week() < 60)

  @can_try_again() and @game.morning is not :monday
}

spec fn App.is_restarted_by(self, action: Action) -> Bool {
  if @has_mornings_to_lose() {
    @is_asking and action is :give_up
  } else {
    @stage is :results(_) and action is :begin
  }
}

spec fn App.is_cut_by(self, action: Action) -> Bool {
  action is :move(:snip)
    and @stage is :playing
    and @game.outcome() is none
    and @game.tip != Tip.fresh()
    and @game.length_cm > game.snip_cm
}

pub fn App.act(edit self, action: Action) {
  // A game is only replaced by the next morning's, or after the results. Otherwise no key wins back
  // time or threads a needle.
  claim if (old self).is_restarted_by(action) {
    @game == Game.new() and @stage is :playing
  } else if old @stage is :overnight and action is :begin {
    (old @game).tomorrow() == @game and @stage is :playing
  } else if (old self).can_try_again() and action is :try_again {
    @game == (old @game).another_try() and @stage is :playing and @notice is none
  } else {
    @game.morning == (old @game).morning
      and @game.first_tip == (old @game).first_tip
      and @game.threaded == (old @game).threaded
      and @game.ticks_left == (old @game).ticks_left
      and @game.hand.phase == (old @game).hand.phase
      and @game.length_cm
        == (old @game).length_cm - if (old self).is_cut_by(action) { game.snip_cm } else { 0 }
  }

  // The week has one spool. It's only full again in a new week, and only a snip shortens it.
  claim @game.length_cm
    == if (old self).is_restarted_by(action) {
      90
    } else {
      (old @game).length_cm - if (old self).is_cut_by(action) { 15 } else { 0 }
    }

  // Finished mornings of a week that isn't yet won are only lost by an answer to the question, and
  // it takes a different action to raise that.
  claim if Int(@game.morning) < Int((old @game).morning) and (old @game).threaded_this_week() < 60 {
    old @is_asking and action is :give_up
  }

  claim @is_asking
    == if old @is_asking {
      action is not :give_up | :try_again
    } else {
      action is :begin and (old self).has_mornings_to_lose()
    }

  // An answer does nothing at all, unless there's a question.
  claim if action is :give_up and not old @is_asking { identical(self, old self) }

  // Overnight, every action but one does nothing at all.
  claim if old @stage is :overnight and action is not :begin { identical(self, old self) }

  // Trying again does nothing at all, except at the results of a lost week.
  claim if action is :try_again and not (old self).can_try_again() { identical(self, old self) }

  // Trying again never adds to the score, and never costs the player their best.
  claim if action is :try_again {
    @game.score() <= (old @game).score() and @best_score == old @best_score
  }

  // Another try is never hopeless, even with no snip left: its tip fits all of the morning's eyes.
  claim if action is :try_again and old @stage is :results(_) and @stage is :playing {
    @game.outcome() is none and every eye in @game.morning.eyes { @game.tip.width() <= eye.size() }
  }

  // Each move only changes what it's for.
  claim if action is :move(move) {
    (move is :steer(_) or @game.hand.aim == (old @game).hand.aim)
      and (move is :hurry or @game.is_hurrying == (old @game).is_hurrying)
      and (move is :hold_breath or @game.hand.breath == (old @game).hand.breath)
      and (move is :twist | :snip or @game.tip.fibers == (old @game).tip.fibers)
      and (move is :twist | :snip or @game.twist_ticks_left == (old @game).twist_ticks_left)
  }

  // Every step works for as long as a game is being played, and changes nothing else.
  claim if action is :move(:steer(step)) {
    if old @stage is :playing and (old @game).outcome() is none {
      identical(self, App { ..old self, game: game.after_step(old @game, step) })
    } else {
      identical(self, old self)
    }
  }

  // A hurry counts when steering would, if the tip is short of the chalk line or backing off.
  claim if action is :move(:hurry) {
    if old @stage is :playing
        and (old @game).outcome() is none
        and ((old @game).gap > game.chalk_gap or (old @game).is_backing_off) {
      @game.is_hurrying
    } else {
      identical(self, old self)
    }
  }

  // Nothing can be done to the thread overnight or during a pause, or by starting or ending one.
  claim match (old @stage, action) {
    (:playing, :move(_)) | (:overnight, :begin) | (:results(_), :try_again) => true
    else => @game == old @game or (old self).is_restarted_by(action)
  }

  match (@stage, action) {
    (:playing, :move(move)) => @make_move(move)
    (:playing, :toggle_pause) => @pause()
    (:paused, :toggle_pause | :begin) | (:introduction, :begin) => @stage = :playing
    (:overnight, :begin) => {
      next = @game.tomorrow() else panic("a night only follows a finished morning before Friday")
      (@game, @stage) = (next, :playing)
    }
    (_, :begin) if @has_mornings_to_lose() => @is_asking = true
    (:results(_), :begin) => self = @new_week()
    (_, :give_up) if @is_asking => self = @new_week()
    (_, :try_again) if @can_try_again() => self = App {
      game: @game.another_try(),
      stage: :playing,
      best_score: @best_score,
    }
    else => {}
  }
}

fn App.new_week(self) -> App {
  App { game: Game.new(), stage: :playing, best_score: @best_score }
}

pub fn App.pause(edit self) {
  if @stage is :playing { @stage = :paused }
}

fn App.make_move(edit self, move: Move) {
  if @game.outcome() is not none { return }
  match move {
    :steer(step) => @game.steer(step)
    :hurry => @game.hurry()
    :hold_breath => {
      // Space repeats while it's down, which needs no complaint until the breath has run out.
      if not @game.hold_breath() and @game.hand.breath is :recovering(_) {
        @announce(:out_of_breath)
      }
    }
    :twist => @announce(if @game.twist() { :twisted } else { :nothing_to_twist })
    :snip => @announce(match @game.snip() {
      :cut => :snipped
      :already_fresh => :nothing_to_snip
      :too_short => :too_short_to_snip
    })
  }
}

// This is for the claim below, which can't call a method that edits.
fn after_tick(take state: Game) -> Game {
  _ = state.tick()
  state
}

pub fn App.tick(edit self) {
  claim if old @stage is not :playing { identical(self, old self) }

  // Time does just what the rules say, and never makes a move for the player.
  claim if old @stage is :playing { @game == after_tick(old @game) }
  claim @game.length_cm == (old @game).length_cm

  // The clock runs for as long as the game does, and a card follows as soon as it's over.
  claim if old @stage is :playing and (old @game).outcome() is none {
    @game.ticks_left == (old @game).ticks_left - 1
  }

  claim if old @stage is :playing {
    if @game.outcome() is none or @game.is_pulling_through() {
      @stage is :playing
    } else if @game.outcome() == :all_threaded and @game.morning is not :friday {
      @stage is :overnight
    } else {
      @stage is :results(_)
    }
  }

  // A needle that's threaded ends any older notice, and is announced unless the tip won't fit next.
  claim if @game.threaded > (old @game).threaded and @stage is :playing {
    if @game.next_eye() is some(eye) and @game.tip.width() > eye.size() {
      @notice is none
    } else {
      @notice is some(:threaded)
    }
  }

  if @stage is not :playing { return }
  if @notice_age < notice_ticks { @notice_age += 1 } else { @notice = none }
  if @game.tick() is some(attempt) {
    // With no notice, the screen gives its advice, which warns of a tip that's too wide.
    @notice = none
    match attempt {
      :threaded => if not @game.is_tip_too_wide() { @announce(:threaded) }
      :missed(fibers_struck) => @announce(:missed(fibers_struck))
    }
  }

  if @notice is some(:out_of_breath) and @game.hand.breath is :ready { @notice = none }

  if @game.outcome() is some(outcome) and not @game.is_pulling_through() {
    @notice = none
    if @game.tomorrow() is not none {
      @stage = :overnight
    } else {
      @stage = :results(outcome)
      @best_score = max(@best_score, @game.score())
    }
  }
}
