// The state of the interface, and what the player can do to it. There are no ports here.
import ./game { Game, Outcome }
import ./hand { Direction }

const notice_ticks = 2 * game.ticks_per_second

pub type Stage = introduction | playing | paused | results(Outcome)
pub type Move = steer(Direction) | hold_breath | twist | snip
pub type Action = move(Move) | begin | toggle_pause

// Something that has just happened, or the reason that a key did nothing.
pub type Notice =
  | threaded
  | missed(fibers_struck: Size)
  | twisted
  | nothing_to_twist
  | snipped
  | nothing_to_snip
  | too_short_to_snip
  | out_of_breath

pub type App {
  pub readonly game: Game,
  pub readonly stage: Stage = :introduction,
  pub readonly best_score: Int = 0,
  pub readonly notice: Notice? = none,
  notice_age: Size = 0,
}

pub fn App.new() -> App { App { game: Game.new() } }

fn App.announce(edit self, notice: Notice) { (@notice, @notice_age) = (notice, 0) }

pub fn App.act(edit self, action: Action) {
  match (@stage, action) {
    (:playing, :move(move)) => @make_move(move)
    (:playing, :toggle_pause) => @pause()
    (:paused, :toggle_pause | :begin) | (:introduction, :begin) => @stage = :playing
    (:results(_), :begin) => self = App {
      game: Game.new(),
      stage: :playing,
      best_score: @best_score,
    }
    else => {}
  }
}

pub fn App.pause(edit self) {
  if @stage is :playing { @stage = :paused }
}

fn App.make_move(edit self, move: Move) {
  if @game.outcome() is not none { return }
  match move {
    :steer(direction) => @game.steer(direction)
    :hold_breath => {
      // Space repeats while it's down, which needs no complaint until the breath has run out.
      if not @game.hold_breath() and @game.hand.breath is :recovering(_) {
        @announce(:out_of_breath)
      }
    }
    :twist => @announce(if @game.twist() { :twisted } else { :nothing_to_twist })
    :snip => @announce(match @game.snip() {
      :cut => :snipped
      :already_fresh => :nothing_to_snip
      :too_short => :too_short_to_snip
    })
  }
}

pub fn App.tick(edit self) {
  if @stage is not :playing { return }
  if @notice_age < notice_ticks { @notice_age += 1 } else { @notice = none }
  match @game.tick() {
    some(:threaded) => @announce(:threaded)
    some(:missed(fibers_struck)) => @announce(:missed(fibers_struck))
    none => {}
  }

  if @game.outcome() is some(outcome) and not @game.is_pulling_through() {
    @stage = :results(outcome)
    @best_score = max(@best_score, @game.score())
    @notice = none
  }
}
