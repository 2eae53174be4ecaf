// A picture on terminal cells. Solid shapes are made of half blocks, and fine lines of braille
// dots. Anything outside the picture is left out.
import extra/tui { Color, Frame, Style }

pub const dots_across = 2
pub const dots_down = 4

const blank_braille = 0x2800

// The bit for each dot of a braille character, by its column and then its row.
const braille_bits: [[u8; dots_down]; dots_across] = [[1, 2, 4, 64], [8, 16, 32, 128]]

// Dots cast this on a solid shape, since they'd be hard to see against a bright one.
const shadow: Color = :numbered(239)

data Cell { upper: Color? = none, lower: Color? = none, dots: u8 = 0, ink: Color = :usual }

pub type Picture { columns: Size, rows: Size, backdrop: Color, cells: List<Cell> }

pub fn Picture.new(columns: Size, rows: Size, backdrop: Color) -> Picture {
  Picture { columns, rows, backdrop, cells: List.filled(columns * rows, Cell {}) }
}

// Returns the position in `cells` of the cell that holds this dot.
fn Picture.cell_index(self, x: Int, y: Int) -> Int? {
  column = x.floor_div(dots_across)
  row = y.floor_div(dots_down)
  if 0 <= column < @columns and 0 <= row < @rows { row * @columns + column } else { none }
}

// Fills the half of a cell that holds this dot, which hides any dots that were drawn in the cell.
pub fn Picture.block(edit self, x: Int, y: Int, color: Color) {
  index = @cell_index(x, y) else return
  edit cell = @cells[index]
  if y % dots_down < dots_down / 2 { cell.upper = color } else { cell.lower = color }
  cell.dots = 0
}

// All the dots in a cell take the color of the last one that was drawn there.
pub fn Picture.dot(edit self, x: Int, y: Int, color: Color) {
  index = @cell_index(x, y) else return
  edit cell = @cells[index]
  cell.dots |= braille_bits[x % dots_across][y % dots_down]
  cell.ink = color
}

// Draws a dot only if its cell has nothing of another color, so it can't be mistaken for part of
// something else.
pub fn Picture.background_dot(edit self, x: Int, y: Int, color: Color) {
  index = @cell_index(x, y) else return
  cell = @cells[index]
  if cell == Cell {} or cell.ink == color { @dot(x, y, color) }
}

// The characters alone carry every shape, so the picture can be read on a terminal with no color.
fn Cell.look(self, backdrop: Color) -> (Char, Style) {
  if @dots != 0 {
    braille = Char.of(blank_braille + u32(@dots)) else panic("braille has all 256 patterns")
    background = if @upper is none or @lower is none { backdrop } else { shadow }
    return (braille, Style { color: @ink, background, bold: true })
  }

  match (@upper, @lower) {
    (none, none) => (' ', Style { background: backdrop })
    (some(color), none) => ('▀', Style { color, background: backdrop })
    (none, some(color)) => ('▄', Style { color, background: backdrop })
    (some(color), some(_)) => ('█', Style { color, background: color })
  }
}

pub fn Picture.put_on(self, edit frame: Frame, top: Int) {
  for index, cell in @cells {
    (char, style) = cell.look(@backdrop)
    frame.put(index % @columns, top + index / @columns, "{char}", style)
  }
}
