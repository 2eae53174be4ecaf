import ./players

// Returns the character in each row of the column where the next needle's middle is.
fn needle_column(state: Game) -> List<Char> {
  var frame = Frame.new((columns, rows))
  draw(edit frame, 0, state)
  frame.text().lines().map(line => line.pad_end(columns).char_list()[68])
}

// Returns the heights of the dots that are in the left half of these cells.
fn dot_heights(cells: [Char]) -> List<Int> {
  var heights = List<Int>()
  for row, cell in cells {
    if cell is not '⠁'..='⣿' { continue }
    for down, bit in [1, 2, 4, 64] {
      if (Int(cell) & bit) != 0 { heights.push(row * 4 + down) }
    }
  }

  heights
}

test "every eye is drawn with exactly the opening that the rules use" {
  var state = Game.new()
  for eye in needles.eyes {
    while state.gap > run_up { _ = state.tick() }
    cells = needle_column(state)
    for y in 0..needles.view_height { expect (cells[y / 4] != '█') == eye.admits(y) }
    expect players.attempt(edit state, players.expert_steering) == :threaded
  }
}

test "at a miss, each fiber's end is drawn where the rules have it" (aims: [needles.Height; 4]) {
  var state = Game.new()
  for aim in aims {
    result = players.attempt(edit state, now => players.steering_toward(now.hand.aim, aim))
    if result is not some(:missed(_)) { continue }

    ends = state.tip.fibers.map(fiber => fiber.height(state.hand.height()))
    in_view = Set.of(ends.filter(y => 0 <= y < needles.view_height))
    drawn = Set.of(dot_heights(needle_column(state)))
    expect drawn == in_view
  }
}
