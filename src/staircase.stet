// The theorem that spares us from trying every input.
//
// A straight line, rounded down, makes a staircase. Over any range, that staircase has four corners
// that pin it down: another line that gives the same answers at the corners gives the same answers
// throughout the range. (In digital geometry they're the leaning points of a straight segment.)
part proofs/staircase

import big { Integer }
import ./ranges { Range }
import ./scaling { Positive }

// The function floor((slope * x + offset) / divisor).
pub data Line { slope: Integer, offset: Integer, divisor: Positive }

// What's left over if the line's answer for x is taken to be y.
pub spec fn Line.excess(self, x: Int, y: Int) -> Int {
  @slope.value() * x + @offset.value() - y * @divisor.value()
}

pub spec fn Line.gives(self, x: Int, y: Int) -> Bool { 0 <= @excess(x, y) < @divisor.value() }

pub spec fn Line.at(self, x: Int) -> Int {
  claim @gives(x, result)

  (@slope.value() * x + @offset.value()).floor_div(@divisor.value())
}

pub proof fn Line.gives_one_answer(self, x: Int, y: Int) {
  require @gives(x, y)
  claim @at(x) == y
}

pub fn Line.divide(self, x: Integer) -> big.Division {
  claim result.quotient.value() == @at(x.value())
  claim result.remainder.value() == @excess(x.value(), @at(x.value()))

  @slope.mul(x).add(@offset).div_rem_floor(@divisor) else panic("the divisor is positive")
}

// The simplest line that makes a staircase. Its remainder is 0 at the first and last `tight` inputs
// in the range, and as large as it can be at the first and last `loose` ones.
pub data Staircase { line: Line, tight: Range, loose: Range }

pub fn Staircase.corners(self) -> List<Integer> {
  [@tight.low, @tight.high, @loose.low, @loose.high]
}

// Whether the line has this remainder at both `ends`, and one more period either way would leave
// the range.
spec fn are_outermost(line: Line, remainder: Int, ends: Range, range: Range) -> Bool {
  first = ends.low.value()
  last = ends.high.value()
  range.covers(first)
    and range.covers(last)
    and line.excess(first, line.at(first)) == remainder
    and line.excess(last, line.at(last)) == remainder
    and first - line.divisor.value() < range.low.value()
    and last + line.divisor.value() > range.high.value()
}

// Whether the corners really are the corners for this range.
pub spec fn Staircase.has_corners_of(self, range: Range) -> Bool {
  are_outermost(@line, 0, @tight, range)
    and are_outermost(@line, @line.divisor.value() - 1, @loose, range)
    and @tight.low.value() <= @loose.high.value()
    and @loose.low.value() <= @tight.high.value()
}

fn has_outermost(line: Line, remainder: Integer, ends: Range, range: Range) -> Bool {
  range.has(ends.low)
    and range.has(ends.high)
    and line.divide(ends.low).remainder.compare(remainder) == 0
    and line.divide(ends.high).remainder.compare(remainder) == 0
    and ends.low.sub(line.divisor).compare(range.low) < 0
    and ends.high.add(line.divisor).compare(range.high) > 0
}

pub fn Staircase.spans(self, range: Range) -> Bool {
  claim result == @has_corners_of(range)

  has_outermost(@line, Integer.from_int(0), @tight, range)
    and has_outermost(@line, @line.divisor.sub_int(1), @loose, range)
    and @tight.low.compare(@loose.high) <= 0
    and @loose.low.compare(@tight.high) <= 0
}

pub spec fn Staircase.is_met_by(self, other: Line) -> Bool {
  other.at(@tight.low.value()) == @line.at(@tight.low.value())
    and other.at(@tight.high.value()) == @line.at(@tight.high.value())
    and other.at(@loose.low.value()) == @line.at(@loose.low.value())
    and other.at(@loose.high.value()) == @line.at(@loose.high.value())
}

pub fn Staircase.meets(self, other: Line) -> Bool {
  claim result == @is_met_by(other)

  @corners().all(x => other.divide(x).quotient.compare(@line.divide(x).quotient) == 0)
}

// A line that agrees with a staircase at its corners agrees with it at every input in the range.
pub proof fn corners_decide(staircase: Staircase, range: Range, other: Line, x: Int) {
  require staircase.has_corners_of(range), staircase.is_met_by(other), range.covers(x)
  claim other.at(x) == staircase.line.at(x)

  line = staircase.line
  if drift(line, other) >= 0 {
    stays_between(line, other, 1, staircase.tight.low.value(), staircase.loose.high.value(), x)
  } else {
    stays_between(line, other, -1, staircase.tight.high.value(), staircase.loose.low.value(), x)
  }
}
