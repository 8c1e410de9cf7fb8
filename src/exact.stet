// Turns floats into big whole numbers, for arithmetic that mustn't round.

import big { Integer }

// Any float's 53 digits are a whole number once they're shifted left by this many bits.
pub const fraction_bits = 1126

// Returns a finite coordinate as a whole number. All are scaled alike.
pub fn exact(coordinate: F64) -> Integer {
  (fraction, exponent) = coordinate.frexp()
  digits = fraction.ldexp(53).to_int() else panic("the coordinate is finite")
  Integer.from_int(digits).shl(fraction_bits + exponent - 53)
}
