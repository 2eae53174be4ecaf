// The state of the interface, and what the player can do to it. There are no ports here.
import ./game { Game }
import ./hand { Direction }

pub type Action = steer(Direction) | hold_breath | twist | snip

pub type App { pub readonly game: Game }

pub fn App.new() -> App { App { game: Game.new() } }

pub fn App.act(edit self, action: Action) {
  if @game.outcome() is not none { return }
  match action {
    :steer(direction) => @game.steer(direction)
    :hold_breath => _ = @game.hold_breath()
    :twist => _ = @game.twist()
    :snip => _ = @game.snip()
  }
}

pub fn App.tick(edit self) { _ = @game.tick() }
