// The tailor's needles: a dozen for each morning.
//
// All distances in the game are in dots, of which a terminal cell has two across and four down.
// Heights are measured downward from the top of the magnified view.

pub const count = 12
pub const view_height = 72

// The size of each morning's last eye. No eye of the week is smaller.
pub const smallest_eye = 8

pub type Height = Int where 0 <= it <= view_height

// The opening runs from `top` to just before `bottom`. All that's above or below it is metal.
pub data Eye { top: Height, bottom: Height } where top < bottom

// Each rim is on the edge of a terminal row, so that the screen can show exactly where it is.
pub const monday: [Eye; count] = [
  Eye { top: 12, bottom: 40 },
  Eye { top: 32, bottom: 56 },
  Eye { top: 16, bottom: 40 },
  Eye { top: 36, bottom: 56 },
  Eye { top: 12, bottom: 32 },
  Eye { top: 28, bottom: 44 },
  Eye { top: 44, bottom: 60 },
  Eye { top: 20, bottom: 36 },
  Eye { top: 36, bottom: 48 },
  Eye { top: 16, bottom: 28 },
  Eye { top: 40, bottom: 52 },
  Eye { top: 24, bottom: 32 },
]

pub const tuesday: [Eye; count] = [
  Eye { top: 32, bottom: 56 },
  Eye { top: 12, bottom: 32 },
  Eye { top: 36, bottom: 56 },
  Eye { top: 20, bottom: 36 },
  Eye { top: 44, bottom: 60 },
  Eye { top: 28, bottom: 44 },
  Eye { top: 12, bottom: 28 },
  Eye { top: 32, bottom: 44 },
  Eye { top: 48, bottom: 60 },
  Eye { top: 24, bottom: 36 },
  Eye { top: 40, bottom: 52 },
  Eye { top: 20, bottom: 28 },
]

pub const wednesday: [Eye; count] = [
  Eye { top: 16, bottom: 36 },
  Eye { top: 40, bottom: 56 },
  Eye { top: 24, bottom: 40 },
  Eye { top: 44, bottom: 60 },
  Eye { top: 12, bottom: 28 },
  Eye { top: 28, bottom: 40 },
  Eye { top: 48, bottom: 60 },
  Eye { top: 20, bottom: 32 },
  Eye { top: 36, bottom: 48 },
  Eye { top: 12, bottom: 24 },
  Eye { top: 32, bottom: 40 },
  Eye { top: 48, bottom: 56 },
]

pub const thursday: [Eye; count] = [
  Eye { top: 40, bottom: 56 },
  Eye { top: 16, bottom: 32 },
  Eye { top: 36, bottom: 52 },
  Eye { top: 12, bottom: 24 },
  Eye { top: 44, bottom: 56 },
  Eye { top: 24, bottom: 36 },
  Eye { top: 48, bottom: 60 },
  Eye { top: 16, bottom: 28 },
  Eye { top: 32, bottom: 44 },
  Eye { top: 12, bottom: 20 },
  Eye { top: 44, bottom: 52 },
  Eye { top: 28, bottom: 36 },
]

pub const friday: [Eye; count] = [
  Eye { top: 20, bottom: 36 },
  Eye { top: 44, bottom: 56 },
  Eye { top: 12, bottom: 24 },
  Eye { top: 36, bottom: 48 },
  Eye { top: 16, bottom: 28 },
  Eye { top: 48, bottom: 60 },
  Eye { top: 28, bottom: 40 },
  Eye { top: 12, bottom: 24 },
  Eye { top: 40, bottom: 48 },
  Eye { top: 20, bottom: 28 },
  Eye { top: 52, bottom: 60 },
  Eye { top: 32, bottom: 40 },
]

pub fn Eye.size(self) -> Int { @bottom - @top }

pub fn Eye.middle(self) -> Int { (@top + @bottom) / 2 }

pub fn Eye.admits(self, height: Int) -> Bool { @top <= height < @bottom }
