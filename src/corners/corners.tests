import big { Integer, Nat }
import random
import ../helpers { between, line_of, number }

fn is_located(line: Line, range: Range) -> Bool {
  found = Corners.locate(line, range)
  found.spans(range) and found.meets(line)
}

test "the corners of division by ten" {
  expect Corners.locate(line_of(1, 0, 10), between(0, 65535))
    == Staircase { line: line_of(1, 0, 10), tight: between(0, 65530), loose: between(9, 65529) }
}

test "over a short range, a simpler line makes the same staircase" {
  expect Corners.locate(line_of(314159, 0, 100000), between(1, 50)).line == line_of(22, -1, 7)
}

test "every small line's corners pass the check" {
  for divisor in 1..=11 {
    for slope in 0..=divisor + 2 {
      for offset in 0..divisor {
        for high in 3..=4 + 2 * divisor {
          expect is_located(line_of(slope, offset, divisor), between(3, high))
        }
      }
    }
  }
}

fn wide(limbs: [u64]) -> Integer { Nat.from_limbs(limbs).to_integer() }

test "a large line's corners pass the check" (
  slope: [u64; 2],
  offset: [u64; 2],
  divisor: [u64; 2],
  low: Int,
  length: [u64; 2],
) {
  line = Line { slope: wide(slope), offset: wide(offset), divisor: wide(divisor).add_int(1) }
  expect is_located(line, Range { low: Integer.from_int(low), high: wide(length).add_int(low) })
}

test "the first difference is the one that walking along both lines meets" {
  var rng = random.new(1)
  for _ in 0..5000 {
    divisor = 1 + rng.below(60)
    slope = rng.below(3 * divisor)
    offset = rng.below(3 * divisor) - divisor
    a = line_of(slope, offset, divisor)

    // The second line is close to the first, so that they often agree for a long way.
    scale = 1 + rng.below(1 << rng.below(7))
    b = line_of(
      scale * slope + rng.below(5) - 2,
      scale * offset + rng.below(scale + 1),
      scale * divisor,
    )

    start = rng.below(100) - 50
    direction = 2 * rng.below(2) - 1
    inputs = List.filled_by(1 + rng.below(150), at => number(start + direction * at))
    expected = inputs.first_where(x => a.divide(x).quotient != b.divide(x).quotient)
    expect Corners.first_difference(a, b, inputs[0], inputs[inputs.size - 1]) == expected
  }
}
