// Finds how far a recipe stays exact. Go points at the first failure each way, and then those
// failures and the range between them are judged.
import big { Integer }
import ./bounds
import ./corners/corners { Corners }
import ./formula { Formula }
import ./ranges { Range }
import ./recipe { Recipe, Value }
import ./staircase { Line }
import ./survey { Problem }
import ./verdict { Accepted, Counterexample }
import ./words { IntegerType }

// A recipe's widest range, and how it fails just past each end that isn't the end of its word.
pub data Reach { widest: Accepted, failures: List<Counterexample> }

// Starts from the input nearest zero. Gives none if the recipe fails there, or if Go is wrong.
pub fn measure(problem: Problem, recipe: Recipe) -> Reach? {
  // The wider range is proved for the same recipe, fraction and rounding.
  claim if result is some(reach) { reach.is_about(problem, recipe) }

  // It's around that input, and couldn't be any wider.
  claim if result is some(reach) { reach.is_widest_for(problem) }

  start = problem.range.nearest(Integer.from_int(0))
  word = recipe.word.range()
  below = first_failure(problem, recipe, Range { ..word, high: start }, toward: :low)
  above = first_failure(problem, recipe, Range { ..word, low: start }, toward: :high)
  range = Range {
    low: below.map(x => x.add_int(1)) else word.low,
    high: above.map(x => x.sub_int(1)) else word.high,
  }

  if not range.has(start) { return none }
  :accepted(widest) = verdict.judge(Problem { ..problem, range }, recipe) else return none

  var failures = List<Counterexample>()
  if below is some(x) { failures.push(try counterexample_at(x, problem, recipe)) }
  if above is some(x) { failures.push(try counterexample_at(x, problem, recipe)) }
  Reach { widest, failures }
}

pub spec fn Reach.is_about(self, problem: Problem, recipe: Recipe) -> Bool {
  @widest.recipe == recipe
    and @widest.problem.scaling == problem.scaling
    and every failure in @failures {
      failure.recipe == recipe and failure.scaling == problem.scaling
    }
}

pub spec fn Reach.is_widest_for(self, problem: Problem) -> Bool {
  low = problem.range.low.value()
  high = problem.range.high.value()
  (low > high or @widest.problem.range.covers(min(max(0, low), high)))
    and @is_stopped_at(:low)
    and @is_stopped_at(:high)
    and every failure in @failures {
      @is_just_past(:low, failure) or @is_just_past(:high, failure)
    }
}

// Either the word has no further input, or the next one is a counterexample.
spec fn Reach.is_stopped_at(self, end: End) -> Bool {
  not @widest.recipe.word.holds(end.beyond(@widest.problem.range))
    or any failure in @failures { @is_just_past(end, failure) }
}

spec fn Reach.is_just_past(self, end: End, failure: Counterexample) -> Bool {
  failure.input.value() == end.beyond(@widest.problem.range)
    and @widest.recipe.word.holds(failure.input.value())
}

type End = low | high

// The first integer outside the range, at this end.
spec fn End.beyond(self, range: Range) -> Int {
  if self == :low { range.low.value() - 1 } else { range.high.value() + 1 }
}

fn counterexample_at(x: Integer, problem: Problem, recipe: Recipe) -> Counterexample? {
  claim if result is some(found) {
    found.input.value() == x.value()
      and recipe.word.holds(x.value())
      and found.recipe == recipe
      and found.scaling == problem.scaling
  }

  if not recipe.word.has(x) { return none }
  alone = Problem { ..problem, range: Range { low: x, high: x } }
  :refuted(found) = verdict.judge(alone, recipe) else return none
  found
}

// Proposes the first of the inputs at which the recipe fails, on the way toward one of their ends.
fn first_failure(problem: Problem, recipe: Recipe, inputs: Range, toward: End) -> Integer? {
  zero = Line {
    slope: Integer.from_int(0),
    offset: Integer.from_int(0),
    divisor: Integer.from_int(1),
  }

  var failures = List<Integer>()
  for track in survey.tracks(inputs, bounds.has_ties(problem, recipe)) {
    Range { low, high } = track.magnitudes(inputs)
    (start, stop) = if track.is_negative == (toward == :low) { (low, high) } else { (high, low) }
    var pairs: List<(Line, Line)> = [(track.exact_line(problem.scaling), track.recipe_line(recipe))]
    for line in overflow_lines(recipe, track.is_negative) { pairs.push((zero, line)) }

    for (a, b) in pairs {
      if Corners.first_difference(a, b, start, stop) is some(n) { failures.push(track.input(n)) }
    }
  }

  in_order = ranges.ascending(failures)
  if toward == :low { in_order.last() } else { in_order.first() }
}

// Lines in the input's magnitude. From an input where the recipe is right, they all give 0 until it
// fails, and at an overflow one of them doesn't.
fn overflow_lines(recipe: Recipe, is_negative: Bool) -> List<Line> {
  var lines: List<Line> = [output_overflow(recipe, is_negative)]
  for (value, source) in values_to_watch(recipe) {
    lines.push(overflow(source, recipe.type_of(value), is_negative))
  }

  lines
}

// The values that can overflow before the output does. Each comes with a cut-down recipe whose y is
// that value, so that Formula can give its line.
fn values_to_watch(recipe: Recipe) -> List<(Value, Recipe)> {
  zero = Integer.from_int(0)
  scaled = Recipe { ..recipe, tie: zero }
  unstepped = Recipe { ..scaled, has_sign_step: false }
  product = Recipe { ..unstepped, whole: zero, shift: 0 }
  multiple = Recipe { ..product, addend: zero, negative_addend: zero }

  // A signed value can fall below its type, and be brought back by the next term. So each counts.
  if recipe.is_signed_product {
    return [
      (:product, product),
      (:multiple, multiple),
      (:scaled, scaled),
      (:whole_term, Recipe { ..multiple, multiplier: recipe.whole }),
      (:unstepped, unstepped),
    ]
  }

  // With unsigned values, a part overflows no sooner than its sum, and y no sooner than the output.
  // Without a bias, b is |x|, which always fits.
  if recipe.bias.is_zero() { return [(:product, product)] }

  // b has only one word, so it can overflow while the product still fits.
  [(:product, product), (:biased, Recipe { ..multiple, multiplier: Integer.from_int(1) })]
}

// A line that gives 0 just where the source's y fits the room. The source has no tie step.
fn overflow(source: Recipe, room: IntegerType, is_negative: Bool) -> Line {
  line = Formula.of_recipe(source, is_negative).line

  // For a signed product's negative inputs, that line gives -y, so the room's ends change places.
  Range { low, high } = room.range()
  least = if is_negative and source.is_signed_product { high.neg() } else { low }

  // y fits if the line gives one of the 2^bits numbers from `least` up. The new offset lowers each
  // answer by `least`, so that those start at 0. The new divisor then divides the answer by 2^bits
  // and rounds down, which leaves 0 for those alone.
  Line {
    slope: line.slope,
    offset: line.offset.sub(least.shl(source.shift)),
    divisor: line.divisor.shl(room.bits),
  }
}

// A line that gives 0 while the output's magnitude is from 0 to the most that the word holds. Below
// 0, the output has the wrong sign, which is a failure too.
fn output_overflow(recipe: Recipe, is_negative: Bool) -> Line {
  Formula { line, tie } = Formula.of_recipe(recipe, is_negative)
  word = recipe.word.range()
  too_large = (if is_negative { word.low } else { word.high }).abs().add_int(1)

  // The magnitude gets too large when the line's dividend gets to this, so it's the new divisor.
  // But the tie step puts off each odd output, until the dividend is larger by `tie`.
  limit = too_large.mul(line.divisor)
  Line { ..line, divisor: if too_large.magnitude.is_odd() { limit.add(tie) } else { limit } }
}
