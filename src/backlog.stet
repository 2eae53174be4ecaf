// Keeps track of a terminal that's behind. While term_ui waits for a frame to be taken, it reads
// neither the keys nor the size, and after half a second it lets its timers run without drawing. So
// the keys are read here meanwhile, and each is kept with whether the game was in sight for it.
// sight.stet says what follows from that.
import screen_io { ScreenIo }
import tasks
import ./sight { Sight }
import ./view

// While a frame waits, the size is checked at each key and about this often.
const check_interval = 10ms
const bytes_per_read = 4096

// Ctrl-X is no key of the game's, and it ends any escape sequence that's unfinished.
const cancel: u8 = 0x18

pub shared port Backlog = Pending {
  add_frame,
  remove_frame,
  add_keys,
  has_keys,
  take_keys,
  lose_sight,
  sight_at_keys,
  is_behind,
}

data Typed { byte: u8, sight: Sight }

pub type Pending {
  frames: Size = 0,
  keys: Deque<Typed> = Deque(),
  // These are for the two ends of `keys`: the last check of the size, and the keys last taken.
  last_checked: Sight = :in_sight,
  last_taken: Sight = :in_sight,
}

pub fn Pending.new() -> Pending { Pending {} }

fn Pending.add_frame(edit self) { @frames += 1 }

fn Pending.remove_frame(edit self) { @frames -= 1 }

// Each spell of being too small begins and ends with a `cancel`. The first has the view see it even
// if no key is pressed. The second has term_ui deliver a last Esc within it, and not with later
// keys.
fn Pending.add_keys(edit self, bytes: [u8], sight: Sight) {
  if sight != @last_checked {
    @keys.push_back(Typed { byte: cancel, sight: :out_of_sight })
  }

  @last_checked = sight
  for byte in bytes { @keys.push_back(Typed { byte, sight }) }
}

fn Pending.has_keys(self) -> Bool { not @keys.is_empty() }

// Takes the oldest keys, as far as the point where the game went out of sight or came back.
fn Pending.take_keys(edit self, max_bytes: Size) -> List<u8> {
  require @has_keys()

  @last_taken = @keys[0].sight
  var bytes = List<u8>()
  while bytes.size < max_bytes and @keys.first() is some(next) and next.sight == @last_taken {
    bytes.push(next.byte)
    _ = @keys.pop_front()
  }

  bytes
}

// Puts the game out of sight for every key that has been read and not yet handled, and until
// there's a new one.
fn Pending.lose_sight(edit self) {
  @last_taken = :out_of_sight
  for index in 0..@keys.size { @keys[index].sight = :out_of_sight }
}

fn Pending.sight_at_keys(self) -> Sight { @last_taken }

fn Pending.is_behind(self) -> Bool { @frames > 0 or @has_keys() }

// Waits for keys, and adds them to the backlog. It checks the size even if the wait is cut short.
fn listen() -> ScreenIo.read {
  outcome = ScreenIo.read(bytes_per_read)
  (columns, rows) = ScreenIo.size()
  bytes: [u8] = if outcome is :bytes(typed) { typed } else { [] }
  Backlog.add_keys(bytes, view.sight_at(columns, rows))
  outcome
}

// This starts before the frame is sent, and most frames are taken at once. So it sleeps first,
// which spares those a read and a check of the size. The sleep also tells it when it's canceled.
fn listen_until_canceled() {
  while tasks.sleep(1ms) is :woke { _ = tasks.limit_waits(check_interval, listen) }
}

// Passes everything on to the terminal, and tells the backlog of each frame, key and suspension.
pub data WatchedScreen {}

pub WatchedScreen is ScreenIo {
  forward size, palette, is_full_screen, hold, release, write, wait_for_resize

  // A second task listens until the terminal has taken the frame. Canceling it loses no key, since
  // it adds each to the backlog before it waits again.
  fn draw(self, text: Str) -> ScreenIo.draw {
    Backlog.add_frame()
    outcome = tasks.cancel_when(() => ScreenIo.draw(text), listen_until_canceled)
    Backlog.remove_frame()
    outcome
  }

  fn read(self, max_bytes: Size) -> ScreenIo.read {
    if not Backlog.has_keys() {
      outcome = listen()
      if outcome is not :bytes(_) { return outcome }
    }

    :bytes(Backlog.take_keys(max_bytes))
  }

  // term_ui calls this at Ctrl-Z. Play pauses when it's out of sight, so it comes back paused.
  fn suspend(self) -> ScreenIo.suspend {
    Backlog.lose_sight()
    ScreenIo.suspend()
  }
}
