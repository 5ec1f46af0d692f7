import big { Integer, Nat }
import ../helpers { between, line_of }

fn is_located(line: Line, range: Range) -> Bool {
  found = Corners.locate(line, range)
  found.spans(range) and found.meets(line)
}

test "the corners of division by ten" {
  expect Corners.locate(line_of(1, 0, 10), between(0, 65535))
    == Staircase { line: line_of(1, 0, 10), tight: between(0, 65530), loose: between(9, 65529) }
}

test "over a short range, a simpler line makes the same staircase" {
  expect Corners.locate(line_of(314159, 0, 100000), between(1, 50)).line == line_of(22, -1, 7)
}

test "every small line's corners pass the check" {
  for divisor in 1..=11 {
    for slope in 0..=divisor + 2 {
      for offset in 0..divisor {
        for high in 3..=4 + 2 * divisor {
          expect is_located(line_of(slope, offset, divisor), between(3, high))
        }
      }
    }
  }
}

fn wide(limbs: [u64]) -> Integer { Nat.from_limbs(limbs).to_integer() }

test "a large line's corners pass the check" (
  slope: [u64; 2],
  offset: [u64; 2],
  divisor: [u64; 2],
  low: Int,
  length: [u64; 2],
) {
  line = Line { slope: wide(slope), offset: wide(offset), divisor: wide(divisor).add_int(1) }
  expect is_located(line, Range { low: Integer.from_int(low), high: wide(length).add_int(low) })
}
