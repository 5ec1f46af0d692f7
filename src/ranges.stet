import big { Integer }

// The integers from low to high, including both.
pub data Range { low: Integer, high: Integer }

pub spec fn Range.covers(self, x: Int) -> Bool { @low.value() <= x <= @high.value() }

pub fn Range.has(self, x: Integer) -> Bool {
  claim result == @covers(x.value())

  @low.compare(x) <= 0 and x.compare(@high) <= 0
}

pub fn Range.is_empty(self) -> Bool {
  claim result == (@low.value() > @high.value())

  @low.compare(@high) > 0
}

// Sorts the numbers, and drops repeats.
pub fn ascending(take numbers: List<Integer>) -> List<Integer> {
  numbers.sort_with((a, b) => a.compare(b) < 0)
  numbers.dedup()
  numbers
}
