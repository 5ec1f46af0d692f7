// The answers for -5/2, -3/2, -1/4, 0, 1/4, 3/4, 3/2 and 5/2.
fn quarters(rounding: Rounding) -> Text {
  scaling = Scaling { numerator: Integer.from_int(1), denominator: Integer.from_int(4), rounding }
  [-10, -6, -1, 0, 1, 3, 6, 10].map(x => "{scaling.answer(Integer.from_int(x))}").join(" ")
}

test "each rounding rule means what its name says" {
  expect quarters(:floor) == "-3 -2 -1 0 0 0 1 2"
  expect quarters(:ceiling) == "-2 -1 0 0 1 1 2 3"
  expect quarters(:toward_zero) == "-2 -1 0 0 0 0 1 2"
  expect quarters(:away_from_zero) == "-3 -2 -1 0 1 1 2 3"
  expect quarters(:half_toward_zero) == "-2 -1 0 0 0 1 1 2"
  expect quarters(:half_away) == "-3 -2 0 0 0 1 2 3"
  expect quarters(:half_even) == "-2 -2 0 0 0 1 2 2"
}
