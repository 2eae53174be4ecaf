// Keeps track of a terminal that's behind. While term_ui waits for a frame to be taken, it reads
// neither the keys nor the size, and after half a second it lets its timers run without drawing. So
// the keys are read here meanwhile, and each is kept with whether the game was in sight for it.
import screen_io { ScreenIo }
import tasks
import ./view { Sight }

// While a frame waits, the size is checked at each key and about this often.
const check_interval = 10ms
const bytes_per_read = 4096

// Ctrl-X is no key of the game's, and it ends any escape sequence that's unfinished.
const cancel: u8 = 0x18

pub shared port Backlog = Pending {
  add_frame,
  remove_frame,
  add_keys,
  has_keys,
  take_keys,
  hide,
  sight,
}

data Typed { byte: u8, is_hidden: Bool }

pub type Pending {
  frames: Size = 0,
  keys: Deque<Typed> = Deque(),
  // Whether the terminal was too small when its size was last checked.
  is_too_small: Bool = false,
  // Whether the game was hidden for the keys that term_ui took last.
  is_hidden: Bool = false,
}

pub fn Pending.new() -> Pending { Pending {} }

fn Pending.add_frame(edit self) { @frames += 1 }

fn Pending.remove_frame(edit self) { @frames -= 1 }

// Each spell of being too small begins and ends with a `cancel`. The first has the view see it even
// if no key is pressed. The second has term_ui deliver a last Esc within it, and not with later
// keys.
fn Pending.add_keys(edit self, bytes: [u8], is_too_small: Bool) {
  if is_too_small != @is_too_small { @keys.push_back(Typed { byte: cancel, is_hidden: true }) }
  @is_too_small = is_too_small
  for byte in bytes { @keys.push_back(Typed { byte, is_hidden: is_too_small }) }
}

fn Pending.has_keys(self) -> Bool { not @keys.is_empty() }

// Takes the oldest keys, as far as the point where the game went out of sight or came back.
fn Pending.take_keys(edit self, max_bytes: Size) -> List<u8> {
  require @has_keys()

  @is_hidden = @keys[0].is_hidden
  var bytes = List<u8>()
  while bytes.size < max_bytes and @keys.first() is some(next) and next.is_hidden == @is_hidden {
    bytes.push(next.byte)
    _ = @keys.pop_front()
  }

  bytes
}

// Hides the game for every key that has been read and not yet handled, and until there's a new one.
fn Pending.hide(edit self) {
  @is_hidden = true
  for index in 0..@keys.size { @keys[index].is_hidden = true }
}

fn Pending.sight(self) -> Sight {
  if @is_hidden { :hidden } else if @frames > 0 or @has_keys() { :behind } else { :caught_up }
}

// Waits for keys, and adds them to the backlog. It checks the size even if the wait is cut short.
fn listen() -> ScreenIo.read {
  outcome = ScreenIo.read(bytes_per_read)
  (columns, rows) = ScreenIo.size()
  bytes: [u8] = if outcome is :bytes(typed) { typed } else { [] }
  Backlog.add_keys(bytes, is_too_small: not view.fits(columns, rows))
  outcome
}

// Passes everything on to the terminal, and tells the backlog of each frame, key and suspension.
pub data WatchedScreen {}

pub WatchedScreen is ScreenIo {
  forward size, palette, is_full_screen, hold, release, write, wait_for_resize

  fn draw(self, text: Str) -> ScreenIo.draw {
    Backlog.add_frame()
    outcome = tasks.cancel_when(
      () => ScreenIo.draw(text),
      () => {
        while tasks.sleep(1ms) is :woke { _ = tasks.limit_waits(check_interval, listen) }
      },
    )

    Backlog.remove_frame()
    outcome
  }

  fn read(self, max_bytes: Size) -> ScreenIo.read {
    if not Backlog.has_keys() {
      outcome = listen()
      if outcome is not :bytes(_) { return outcome }
    }

    :bytes(Backlog.take_keys(max_bytes))
  }

  // term_ui calls this at Ctrl-Z. The view pauses a game that's hidden, so it comes back paused.
  fn suspend(self) -> ScreenIo.suspend {
    Backlog.hide()
    ScreenIo.suspend()
  }
}
