import big { Integer }

// The integers from low to high, including both.
pub data Range { low: Integer, high: Integer }

pub spec fn Range.covers(self, x: Int) -> Bool { @low.value() <= x <= @high.value() }

pub fn Range.has(self, x: Integer) -> Bool {
  claim result == @covers(x.value())

  @low.compare(x) <= 0 and x.compare(@high) <= 0
}

pub fn Range.is_empty(self) -> Bool {
  claim result == (@low.value() > @high.value())

  @low.compare(@high) > 0
}

pub fn Range.nearest(self, x: Integer) -> Integer {
  claim if @low.value() <= @high.value() {
    result.value() == min(max(x.value(), @low.value()), @high.value())
  }

  if x.compare(@low) < 0 { @low } else if x.compare(@high) > 0 { @high } else { x }
}

// The ends of the range's negative part, and of the rest. Some may be the same.
pub fn Range.ends_by_sign(self) -> List<Integer> {
  [@low, @nearest(Integer.from_int(-1)), @nearest(Integer.from_int(0)), @high]
}

pub spec fn is_among(x: Int, numbers: [Integer]) -> Bool {
  any number in numbers { number.value() == x }
}

// The narrowest range that has all the numbers.
pub fn around(numbers: [Integer]) -> Range {
  require not numbers.is_empty()
  claim every number in numbers { result.covers(number.value()) }
  claim numbers.has(result.low) and numbers.has(result.high)

  var range = Range { low: numbers[0], high: numbers[0] }
  for number in numbers {
    if number.compare(range.low) < 0 { range.low = number }
    if number.compare(range.high) > 0 { range.high = number }
  }

  range
}

// Sorts the numbers, and drops repeats.
pub fn ascending(take numbers: List<Integer>) -> List<Integer> {
  claim every number: Integer { result.has(number) == (old numbers).has(number) }

  numbers.sort_with((a, b) => a.compare(b) < 0)
  numbers.dedup()
  numbers
}
