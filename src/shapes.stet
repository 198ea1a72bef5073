// An oyster's shape, which follows from its elongation: its length over its width.

import ./settings { Settings }

pub type Shape = round | oval | long

// Shapes are numbered from 0 to this one. Exporting it also gives C the names of all three.
export const last_shape = Shape.long

// A Grade holds its shape as a number, for the reason that it gives. This and `from_number` are the
// only ways between the two.
pub fn Shape.number(self) -> u8 { u8(Int(self)) }

// Returns none for a number that no shape has, as in a damaged record.
pub fn Shape.from_number(number: u8) -> Shape? {
  claim (result is none) == (number >= 3)
  claim if result is some(shape) { Int(shape) == number }

  Shape.all.get(number)
}

// Whether an elongation of `high` has reached the start of this shape, and one of `low` hasn't
// reached that of the next.
pub spec fn Shape.allows(self, low: F64, high: F64, settings: Settings) -> Bool {
  match self {
    :round => not low >= settings.oval_elongation
    :oval => high >= settings.oval_elongation and not low >= settings.long_elongation
    :long => high >= settings.long_elongation
  }
}

pub fn shape_of(elongation: F64, settings: Settings) -> Shape {
  if elongation >= settings.long_elongation { return :long }
  if elongation >= settings.oval_elongation { :oval } else { :round }
}
