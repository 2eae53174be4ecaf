// The rules that App.act claims, by subject. Each compares the states before and after an action.
part of app

// ## The week

spec fn App.is_restarted_by(self, action: Action) -> Bool {
  if @has_mornings_to_lose() {
    @is_asking() and action is :give_up
  } else {
    @stage is :results(_, _) and action is :begin
  }
}

// The round only changes by a new week, a move in play, the next morning or another try. So nothing
// can be done to the thread during a pause, or by starting or ending one.
spec fn changes_round_when_due(before: App, action: Action, after: App) -> Bool {
  if before.is_restarted_by(action) {
    return after.round == Round.first_of_week() and after.stage is :playing
  }

  match (before.stage, action) {
    (:overnight, :begin) => before.round.tomorrow() == after.round and after.stage is :playing
    (:overnight, _) => identical(after, before)
    (:playing, :move(_)) | (:results(_, _), :try_again) => true  // These have their rules below.
    else => after.round == before.round
  }
}

// The week has one spool. It's only full again in a new week, and only a snip shortens it.
spec fn keeps_one_spool(before: App, action: Action, after: App) -> Bool {
  is_cut = action is :move(:snip)
    and before.takes_moves()
    and before.round.tip != Tip.fresh()
    and before.round.length_cm > 15

  // The bare numbers in this rule pin `full_length_cm` and `snip_cm`.
  after.round.length_cm
    == if before.is_restarted_by(action) {
      90
    } else {
      before.round.length_cm - if is_cut { 15 } else { 0 }
    }
}

// ## Moves

spec fn App.takes_moves(self) -> Bool { @stage is :playing and @round.outcome() is none }

// No move replaces the round, wins back time or threads a needle.
spec fn changes_only_its_part(before: Round, move: Move, after: Round) -> Bool {
  after.morning == before.morning
    and after.first_tip == before.first_tip
    and after.threaded == before.threaded
    and after.ticks_left == before.ticks_left
    and after.hand.phase == before.hand.phase
    and (move is :steer(_) or after.hand.aim == before.hand.aim)
    and (move is :hurry or after.is_hurrying == before.is_hurrying)
    and (move is :hold_breath or after.hand.breath == before.hand.breath)
    and (move is :twist | :snip or after.tip.fibers == before.tip.fibers)
    and (move is :twist | :snip or after.twist_ticks_left == before.twist_ticks_left)
}

// Every step works for as long as a round is being played, and changes nothing else.
spec fn steers(before: App, step: Step, after: App) -> Bool {
  if before.takes_moves() {
    identical(after, App { ..before, round: round.after_step(before.round, step) })
  } else {
    identical(after, before)
  }
}

// A hurry counts when steering would, if the tip is short of the chalk line or backing off.
spec fn hurries(before: App, after: App) -> Bool {
  if before.takes_moves() and (before.round.gap > round.chalk_gap or before.round.is_backing_off) {
    after.round.is_hurrying
  } else {
    identical(after, before)
  }
}

// ## Trying again

// Trying again does nothing at all, except at the results of a lost week.
spec fn tries_again(before: App, after: App) -> Bool {
  if not before.can_try_again() { return identical(after, before) }

  starts_over =
    after.round == before.round.another_try() and after.stage is :playing and after.notice is none

  // It never adds to the score, and never costs the player their best.
  is_fair = after.round.score() <= before.round.score() and after.best_score == before.best_score

  // It's never hopeless, even with no snip left: its tip fits all of the morning's eyes.
  has_hope = after.round.outcome() is none
    and every eye in after.round.morning.eyes { after.round.tip.width() <= eye.size() }

  starts_over and is_fair and has_hope
}

// ## Giving up

// Finished mornings of a week that isn't yet won are only lost by an answer to the question.
spec fn keeps_finished_mornings(before: App, action: Action, after: App) -> Bool {
  if Int(after.round.morning) < Int(before.round.morning) and not before.round.has_won_the_week() {
    before.is_asking() and action is :give_up
  }
}

// It takes a different action to raise the question, which stays until an answer or another try.
// Without it, an answer does nothing at all.
spec fn asks_first(before: App, action: Action, after: App) -> Bool {
  if before.is_asking() {
    after.is_asking() == (action is not :give_up | :try_again)
  } else if action is :give_up {
    identical(after, before)
  } else {
    after.is_asking() == (action is :begin and before.has_mornings_to_lose())
  }
}
