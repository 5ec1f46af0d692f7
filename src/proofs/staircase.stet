part of staircase

// How much steeper `other` is than `line`, times both divisors.
spec fn drift(line: Line, other: Line) -> Int {
  other.slope.value() * line.divisor.value() - line.slope.value() * other.divisor.value()
}

// Between two points, one line's remainder changes as the other's does, plus the drift.
proof fn remainders_drift(line: Line, other: Line, x0: Int, y0: Int, x1: Int, y1: Int) {
  claim line.divisor.value() * (other.excess(x1, y1) - other.excess(x0, y0))
    == other.divisor.value() * (line.excess(x1, y1) - line.excess(x0, y0))
      + drift(line, other) * (x1 - x0)
}

// A gap's drift is under one unit, so that of a move of at most `steps` gaps is at most `steps`
// units.
proof fn drift_is_bounded(rate: Int, gap: Int, unit: Int, move: Int, steps: Int) {
  require rate >= 0, steps >= 0, rate * gap <= unit, move <= steps * gap
  claim rate * move <= steps * unit
}

// `direction` is the way in which `other` rises against `line`. `tight` is the corner that's
// furthest back in that direction, and `loose` the one that's furthest on.
//
// Moving on by the gap between them takes one from the line's remainder, modulo its period. So an x
// whose remainder is r is at most r gaps behind `tight`, which is too near for `other` to have sunk
// by r. In the same way, it's too near to `loose` for `other` to have risen to the next step.
proof fn stays_between(line: Line, other: Line, direction: Int, tight: Int, loose: Int, x: Int) {
  require direction == 1 or direction == -1
  require direction * drift(line, other) >= 0, direction * (loose - tight) >= 0
  require line.excess(tight, line.at(tight)) == 0
  require line.excess(loose, line.at(loose)) == line.divisor.value() - 1
  require direction * (tight - x) < line.divisor.value()
  require direction * (x - loose) < line.divisor.value()
  require other.gives(tight, line.at(tight)), other.gives(loose, line.at(loose))
  claim other.gives(x, line.at(x))

  period = line.divisor.value()
  unit = other.divisor.value()
  slope = direction * line.slope.value()
  rate = direction * drift(line, other)
  gap = direction * (loose - tight)
  rise = line.at(loose) - line.at(tight) + 1

  // One gap takes one from the remainder.
  prove slope * gap == rise * period - 1 by { cases direction == 1 }
  remainders_drift(line, other, tight, line.at(tight), loose, line.at(loose))
  mul_monotonic(
    other.excess(loose, line.at(loose)) - other.excess(tight, line.at(tight)),
    unit,
    period,
  )

  // `other` is right at both ends of the gap, so it drifts by at most one unit across it.
  prove rate * gap <= unit by { cases direction == 1 }

  y = line.at(x)
  remainder = line.excess(x, y)
  prove other.excess(x, y) >= other.excess(tight, line.at(tight)) by {
    behind = direction * (tight - x)
    within_gaps(slope, period, gap, rise, behind, line.at(tight) - y, remainder)
    drift_is_bounded(rate, gap, unit, behind, remainder)
    remainders_drift(line, other, tight, line.at(tight), x, y)
  }

  prove other.excess(x, y) <= other.excess(loose, line.at(loose)) by {
    ahead = direction * (x - loose)
    within_gaps(slope, period, gap, rise, ahead, y - line.at(loose), period - 1 - remainder)
    drift_is_bounded(rate, gap, unit, ahead, period - 1 - remainder)
    remainders_drift(line, other, loose, line.at(loose), x, y)
  }
}

// If moving by `gap` takes one from the remainder, a move that takes `steps` from it, and is under
// one period, is at most that many gaps.
proof fn within_gaps(
  slope: Int,
  period: Int,
  gap: Int,
  rise: Int,
  move: Int,
  climb: Int,
  steps: Int,
) {
  require period > 0, gap >= 0, steps >= 0, move < period
  require slope * gap == rise * period - 1, slope * move == climb * period - steps
  claim move <= steps * gap

  prove (rise * period - 1) * move == (climb * period - steps) * gap
}
