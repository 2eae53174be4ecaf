// Keeps track of whether the terminal has taken all that's been drawn. term_ui only holds its
// timers for half a second while it waits for a terminal, and then lets them run without drawing.
import screen_io { ScreenIo }

pub shared port Backlog = Pending { add, remove, is_empty }

pub type Pending { frames: Size = 0 }

pub fn Pending.new() -> Pending { Pending {} }

fn Pending.add(edit self) { @frames += 1 }

fn Pending.remove(edit self) { @frames -= 1 }

fn Pending.is_empty(self) -> Bool { @frames == 0 }

// Passes everything on to the terminal, and keeps each frame in the backlog until it's been taken.
pub data WatchedScreen {}

pub WatchedScreen is ScreenIo {
  forward size, palette, is_full_screen, hold, release, write, read, wait_for_resize, suspend

  fn draw(self, text: Str) -> ScreenIo.draw {
    Backlog.add()
    outcome = ScreenIo.draw(text)
    Backlog.remove()
    outcome
  }
}
