// Finds how far a recipe stays exact. Go points at the first failure each way, and then those
// failures and the range between them are judged.
import big { Integer }
import ./bounds
import ./corners/corners { Corners }
import ./formula { Formula }
import ./ranges { Range }
import ./recipe { Recipe, Value }
import ./staircase { Line }
import ./survey { Problem }
import ./verdict { Accepted, Counterexample }
import ./words { two_to }

// A recipe's widest range, and how it fails just past each end that isn't the end of its word.
pub data Reach { widest: Accepted, failures: List<Counterexample> }

// Starts from the input nearest zero. Gives none if the recipe fails there, or if Go is wrong.
pub fn measure(problem: Problem, recipe: Recipe) -> Reach? {
  // The wider range is proved for the same recipe, fraction and rounding.
  claim if result is some(reach) { reach.is_about(problem, recipe) }

  // It's around that input, and couldn't be any wider.
  claim if result is some(reach) { reach.is_widest_for(problem) }

  start = problem.range.nearest(Integer.from_int(0))
  word = recipe.word.range()
  below = first_failure(problem, recipe, Range { ..word, high: start }, toward: :low)
  above = first_failure(problem, recipe, Range { ..word, low: start }, toward: :high)
  range = Range {
    low: below.map(x => x.add_int(1)) else word.low,
    high: above.map(x => x.sub_int(1)) else word.high,
  }

  if not range.has(start) { return none }
  :accepted(widest) = verdict.judge(Problem { ..problem, range }, recipe) else return none

  var failures = List<Counterexample>()
  if below is some(x) { failures.push(try counterexample_at(x, problem, recipe)) }
  if above is some(x) { failures.push(try counterexample_at(x, problem, recipe)) }
  Reach { widest, failures }
}

pub spec fn Reach.is_about(self, problem: Problem, recipe: Recipe) -> Bool {
  @widest.recipe == recipe
    and @widest.problem.scaling == problem.scaling
    and every failure in @failures {
      failure.recipe == recipe and failure.scaling == problem.scaling
    }
}

pub spec fn Reach.is_widest_for(self, problem: Problem) -> Bool {
  low = problem.range.low.value()
  high = problem.range.high.value()
  (low > high or @widest.problem.range.covers(min(max(0, low), high)))
    and @is_stopped_at(:low)
    and @is_stopped_at(:high)
    and every failure in @failures {
      @is_just_past(:low, failure) or @is_just_past(:high, failure)
    }
}

// Either the word has no further input, or the next one is a counterexample.
spec fn Reach.is_stopped_at(self, end: End) -> Bool {
  not @widest.recipe.word.holds(end.beyond(@widest.problem.range))
    or any failure in @failures { @is_just_past(end, failure) }
}

spec fn Reach.is_just_past(self, end: End, failure: Counterexample) -> Bool {
  failure.input.value() == end.beyond(@widest.problem.range)
    and @widest.recipe.word.holds(failure.input.value())
}

type End = low | high

// The first integer outside the range, at this end.
spec fn End.beyond(self, range: Range) -> Int {
  if self == :low { range.low.value() - 1 } else { range.high.value() + 1 }
}

fn counterexample_at(x: Integer, problem: Problem, recipe: Recipe) -> Counterexample? {
  claim if result is some(found) {
    found.input.value() == x.value()
      and recipe.word.holds(x.value())
      and found.recipe == recipe
      and found.scaling == problem.scaling
  }

  if not recipe.word.has(x) { return none }
  alone = Problem { ..problem, range: Range { low: x, high: x } }
  :refuted(found) = verdict.judge(alone, recipe) else return none
  found
}

// Proposes the first of the inputs at which the recipe fails, on the way toward one of their ends.
fn first_failure(problem: Problem, recipe: Recipe, inputs: Range, toward: End) -> Integer? {
  zero = Line {
    slope: Integer.from_int(0),
    offset: Integer.from_int(0),
    divisor: Integer.from_int(1),
  }

  var failures = List<Integer>()
  for track in survey.tracks(inputs, bounds.has_ties(problem, recipe)) {
    Range { low, high } = track.magnitudes(inputs)
    (start, stop) = if track.is_negative == (toward == :low) { (low, high) } else { (high, low) }
    var pairs: List<(Line, Line)> = [(track.exact_line(problem.scaling), track.recipe_line(recipe))]
    for value in values_to_watch(recipe) {
      pairs.push((zero, overflow(recipe, value, track.is_negative)))
    }

    for (a, b) in pairs {
      if Corners.first_difference(a, b, start, stop) is some(n) { failures.push(track.input(n)) }
    }
  }

  in_order = ranges.ascending(failures)
  if toward == :low { in_order.last() } else { in_order.first() }
}

// With unsigned values, a part overflows no sooner than its sum, and y no sooner than the output.
fn values_to_watch(recipe: Recipe) -> List<Value> {
  if not recipe.bias.is_zero() { return [:biased, :product, :output] }
  if not recipe.is_signed_product { return [:product, :output] }
  [:product, :multiple, :scaled, :whole_term, :unstepped, :output]
}

// A line in the input's magnitude, which gives 0 wherever the value fits.
fn overflow(recipe: Recipe, value: Value, is_negative: Bool) -> Line {
  nothing = Integer.from_int(0)
  from_bias = recipe.bias.mul(recipe.multiplier)
  addend = from_bias.add(if is_negative { recipe.negative_addend } else { recipe.addend })
  sign_step = if is_negative and recipe.has_sign_step { two_to(recipe.shift) } else { nothing }
  rise = recipe.whole.shl(recipe.shift).add(recipe.multiplier)

  // The value is (operand * factor + offset) >> shift.
  (factor, offset, shift) = match value {
    :biased => (Integer.from_int(1), recipe.bias, 0)
    :product => (recipe.multiplier, addend, 0)
    :multiple => (recipe.multiplier, from_bias, 0)
    :scaled => (rise, addend.add(sign_step), recipe.shift)
    :whole_term => (recipe.whole, nothing, 0)
    :unstepped => (rise, addend, recipe.shift)
    :input => panic("the inputs are all in the word")
    :output => return output_overflow(recipe, is_negative)
  }

  room = recipe.type_of(value)
  Line {
    slope: if is_negative and recipe.is_signed_product { factor.neg() } else { factor },
    offset: offset.sub(room.range().low.shl(shift)),
    divisor: two_to(room.bits + shift),
  }
}

fn output_overflow(recipe: Recipe, is_negative: Bool) -> Line {
  Formula { line, tie } = Formula.of_recipe(recipe, is_negative)
  word = recipe.word.range()
  too_large = (if is_negative { word.low } else { word.high }).abs().add_int(1)

  // The tie step puts off each odd output.
  limit = too_large.mul(line.divisor)
  Line { ..line, divisor: if too_large.magnitude.is_odd() { limit.add(tie) } else { limit } }
}
