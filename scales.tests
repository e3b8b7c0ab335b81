fn scale(number: F64) -> Scale { Scale.of(number) else panic("the number isn't finite") }

fn mirroring(x: F64, xy: F64, yx: F64, y: F64) -> Mirroring {
  mirroring_of(scale(x), scale(xy), scale(yx), scale(y))
}

test "scales are multiplied exactly, however small or large they are" {
  expect mirroring(0.1, 0.3, 0.3, 0.9) == :neither
  expect mirroring(-1e-300, 0.0, 0.0, 1e-300) == :mirrored
  expect mirroring(1e300, 1e300, 1e300, 2e300) == :unmirrored
  expect mirroring(5e-324, F64.max_value(), F64.max_value(), 5e-324) == :mirrored
  expect mirroring(1.0000000000000002, 1.0, 1.0, 0.9999999999999998) == :mirrored
  expect mirroring(1e17, 0.9999999999999999, 0.9999999999999999, 1e-17) == :unmirrored
  expect mirroring(-0.0, 0.0, 5.0, 1.0) == :neither
}

type Exponent = Int where -150 <= it <= 150

test "stretching a component along either axis, before or after, keeps its mirroring" (
  digits: (i8, i8, i8, i8),
  rows: (Exponent, Exponent),
  columns: (Exponent, Exponent),
) {
  (x, xy, yx, y) = digits
  area = Int(x) * y - Int(xy) * yx
  expect mirroring(
    F64.from_decimal(x, rows.0 + columns.0),
    F64.from_decimal(xy, rows.0 + columns.1),
    F64.from_decimal(yx, rows.1 + columns.0),
    F64.from_decimal(y, rows.1 + columns.1),
  ) == if area < 0 { :mirrored } else if area > 0 { :unmirrored } else { :neither }
}
