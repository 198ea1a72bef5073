// Masks for the tests to work on.

import random
import ./grid { Grid }

pub data Picture { grid: Grid, pixels: List<u8> }

// A dot is bare tray, and any other character is shell.
pub fn Picture.parse(drawing: Str) -> Picture {
  rows = drawing.lines()
  var pixels = List<u8>()
  for row in rows {
    for character in row.bytes { pixels.push(u8(character != '.')) }
  }

  Picture { grid: Grid { width: rows[0].size, height: rows.size }, pixels }
}

pub type SmallSide = Int where 1 <= it <= 20

// Scattered pixels. The seed also chooses how dense they are, from none to all.
pub fn Picture.noise(width: SmallSide, height: SmallSide, seed: u32) -> Picture {
  var rng = random.new(seed)
  tenths = rng.below(11)
  pixels = List.filled_by(width * height, _ => u8(rng.below(10) < tenths))
  Picture { grid: Grid { width, height }, pixels }
}
