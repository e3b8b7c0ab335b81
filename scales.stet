// Finds whether a component's scales mirror it, and which way they make it face.

import ./component { Facing, Mirroring }

const max_digits: i128 = 100_000_000_000_000_000

// The number `digits` × 10^`exponent`. With floats, 0.1 × 0.9 would be more than 0.3 × 0.3, and the
// product of two tiny or two huge scales would be lost.
pub data Scale { digits: i128, exponent: Int }
  where -max_digits <= digits <= max_digits and -400 <= exponent <= 400

// Returns the number as it would be written, or none if it isn't finite.
pub fn Scale.of(number: F64) -> Scale? {
  (digits, exponent) = try number.decimal_digits()
  Scale { digits, exponent }
}

pub fn facing_of(x: Scale, xy: Scale, yx: Scale, y: Scale) -> Facing {
  Facing { x: x.digits < 0, xy: xy.digits < 0, yx: yx.digits < 0, y: y.digits < 0 }
}

pub fn mirroring_of(x: Scale, xy: Scale, yx: Scale, y: Scale) -> Mirroring {
  claim never panics
  claim terminates

  (straight, across) = (x.digits * y.digits, xy.digits * yx.digits)
  shift = x.exponent + y.exponent - xy.exponent - yx.exponent
  difference = shifted(straight, shift) - shifted(across, -shift)
  if difference < 0 { :mirrored } else if difference > 0 { :unmirrored } else { :neither }
}

const max_product = max_digits * max_digits

// Adds that many zeros, if it's a positive count. It stops once the number is beyond any product of
// two scales' digits, since more zeros wouldn't change how it compares with one.
fn shifted(product: i128, zeros: Int) -> i128 {
  proved require -max_product <= product <= max_product
  claim -10 * max_product <= result <= 10 * max_product

  var number = product
  for _ in 0..zeros {
    if not (-max_product <= number <= max_product) { break }
    number *= 10
  }

  number
}
