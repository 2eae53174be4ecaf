// Returns the characters of a picture that's three cells wide and one high.
fn drawn(draw: fn(edit Picture)) -> Text {
  var picture = Picture.new(3, 1, :usual), frame = Frame.new((3, 1))
  draw(edit picture)
  picture.put_on(edit frame, 0)
  frame.text().trim_end()
}

test "dots in one cell make one braille character" {
  expect drawn((edit picture) => for y in 0..4 { picture.dot(y, y, :red) }) == "⠑⢄"
}

test "blocks fill half a cell each, and hide the dots under them" {
  text = drawn((edit picture) => {
    picture.dot(0, 3, :red)
    for (x, y) in [(0, 0), (2, 2), (4, 1), (5, 3)] { picture.block(x, y, :white) }
  })

  expect text == "▀▄█"
}

test "a background dot stays out of a cell that's in use" {
  text = drawn((edit picture) => {
    picture.dot(0, 0, :red)
    picture.block(2, 0, :white)
    for x in 0..6 { picture.background_dot(x, 3, :blue) }
  })

  expect text == "⠁▀⣀"
}

test "what falls outside is left out" {
  (x, y) = each((-1, 0), (6, 0), (0, -1), (0, 4))
  expect drawn((edit picture) => picture.dot(x, y, :red)) == ""
  expect drawn((edit picture) => picture.block(x, y, :red)) == ""
}

test "a cell that's filled with two shades is still solid on a terminal with no color" {
  text = drawn((edit picture) => {
    picture.block(0, 0, :white)
    picture.block(0, 2, :blue)
  })

  expect text == "█"
}
