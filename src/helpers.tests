// Short ways for tests to write small numbers, ranges and lines.
import big { Integer }
import ./ranges { Range }
import ./staircase { Line }

pub fn number(n: Int) -> Integer { Integer.from_int(n) }

pub fn between(low: Int, high: Int) -> Range { Range { low: number(low), high: number(high) } }

pub fn line_of(slope: Int, offset: Int, divisor: Int) -> Line {
  Line { slope: number(slope), offset: number(offset), divisor: number(divisor) }
}
