// What the user wants computed: an integer times a fraction, rounded by a rule.
import big { Integer }

pub table Rounding | mode: Round | description: Str {
  floor            | :floor      | "toward minus infinity"
  ceiling          | :ceiling    | "toward plus infinity"
  toward_zero      | :down       | "toward zero"
  away_from_zero   | :up         | "away from zero"
  half_toward_zero | :half_down  | "to nearest, ties toward zero"
  half_away        | :half_up    | "to nearest, ties away from zero"
  half_even        | :half_even  | "to nearest, ties to even"
}

pub type Natural = Integer where not it.negative, "can't be negative"
pub type Positive = Integer where it.compare(Integer.from_int(0)) > 0

pub data Scaling { numerator: Natural, denominator: Positive, rounding: Rounding }

// Whether y is the exactly rounded answer for x. The library's definition of rounding shares
// nothing with the way that a recipe rounds.
pub spec fn Scaling.is_answer(self, x: Int, y: Int) -> Bool {
  big.is_rounded_quotient(y, x * @numerator.value(), @denominator.value(), @rounding.mode)
}

// That answer, which is one of the two integers around the fraction.
pub spec fn Scaling.rounded(self, x: Int) -> Int {
  claim @is_answer(x, result)
  claim if x < 0 { result <= 0 } else { result >= 0 }

  below = (x * @numerator.value()).floor_div(@denominator.value())
  if @is_answer(x, below) { below } else { below + 1 }
}

// Works out the answer the slow way, by dividing.
pub fn Scaling.answer(self, x: Integer) -> Integer {
  claim @is_answer(x.value(), result.value()) and result.value() == @rounded(x.value())

  x.mul(@numerator).div_rounded(@denominator, @rounding.mode)
    else panic("the denominator is positive")
}

pub proof fn Scaling.answer_is_unique(self, x: Int, first: Int, second: Int) {
  require @is_answer(x, first), @is_answer(x, second)
  claim first == second
}

// Rounding never takes an answer past an integer.
pub proof fn Scaling.stays_within(self, x: Int, limit: Int) {
  claim if x * @numerator.value() <= limit * @denominator.value() { @rounded(x) <= limit }
  claim if x * @numerator.value() >= limit * @denominator.value() { @rounded(x) >= limit }
}

// Whether an answer may depend on which neighbor is even. An odd denominator gives no ties.
pub fn Scaling.has_even_ties(self) -> Bool {
  @rounding == :half_even and not @denominator.magnitude.is_odd()
}
