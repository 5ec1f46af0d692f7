import ./helpers { between, line_of }

fn tens() -> Staircase {
  Staircase { line: line_of(1, 0, 10), tight: between(0, 1020), loose: between(9, 1019) }
}

test "corners hold only until the range gains or loses one" {
  expect tens().spans(between(0, each(1020, 1028)))
  expect not tens().spans(between(0, each(1019, 1029)))
  expect not tens().spans(between(each(-1, 1), 1028))
}

test "corners with the wrong remainders are refused" {
  expect not Staircase { ..tens(), tight: between(0, 1021) }.spans(between(0, 1028))
  expect not Staircase { ..tens(), loose: between(8, 1019) }.spans(between(0, 1028))
}

test "two corners aren't enough to pin a staircase down" {
  single_period = Staircase { ..tens(), tight: between(0, 0), loose: between(9, 9) }
  expect not single_period.spans(between(0, 9))
}

test "a line has to meet every corner" {
  expect tens().meets(line_of(205, 0, 2048))
  expect not tens().meets(line_of(each(204, 206), 0, 2048))
}
