// Decides whether a recipe solves a problem. Go only points at the inputs that matter. All that it
// says is checked here, and only this module can make an Accepted or a Counterexample.
part proofs/verdict

import big { Integer }
import ./bounds { ErrorBound }
import ./formula { Share }
import ./ranges { Range }
import ./recipe { Misfit, Recipe, Value }
import ./scaling { Scaling }
import ./staircase
import ./survey { Problem, Section, Track }

// For this input, nothing overflows, and the output is the exactly rounded answer.
pub spec fn is_right(recipe: Recipe, scaling: Scaling, x: Int) -> Bool {
  recipe.all_fit(x) and scaling.is_answer(x, recipe.value_at(:output, x))
}

pub type Accepted {
  pub readonly problem: Problem,
  pub readonly recipe: Recipe,
  pub readonly error_bounds: List<ErrorBound>,
}
  // An accepted recipe gives the exactly rounded answer throughout the range, with no overflow.
  claim every x in @problem.range.low.value()..=@problem.range.high.value() {
    is_right(@recipe, @problem.scaling, x)
  }
  // Its constants and its shift fit the machine.
  claim @recipe.misfit() is none
  // Each error bound is true all along its span, and between them they leave out no input.
  claim every bound in @error_bounds { bound.is_true_of(@problem, @recipe) }
  claim every x in @problem.range.low.value()..=@problem.range.high.value() {
    bounds.cover(@error_bounds, x)
  }

// The least and greatest that a value gets. It moves one way on each side of zero, but it may jump
// between -1 and 0.
pub fn Accepted.extremes(self, value: Value) -> Range {
  require value is :product | :scaled

  spec low = @problem.range.low.value()
  spec high = @problem.range.high.value()
  claim every x in low..=high { result.covers(@recipe.value_at(value, x)) }
  claim if low <= high { @reaches(value, result.low) and @reaches(value, result.high) }

  values = @problem.range.ends_by_sign().map(x => @recipe.compute(value, x))
  extremes = ranges.around(values)
  prove every x in low..=high { extremes.covers(@recipe.value_at(value, x)) } by {
    ends_bound_value(@recipe, @problem.range, value, x)
  }

  extremes
}

// Whether some input in the range gives the value this size, which fits its type.
pub spec fn Accepted.reaches(self, value: Value, size: Integer) -> Bool {
  @recipe.type_of(value).holds(size.value())
    and any x in @problem.range.low.value()..=@problem.range.high.value() {
      @recipe.value_at(value, x) == size.value()
    }
}

// `overflow` is the first value that doesn't fit. If they all fit, the answer is wrong.
pub type Counterexample {
  pub readonly scaling: Scaling,
  pub readonly recipe: Recipe,
  pub readonly input: Integer,
  pub readonly overflow: Value?,
}
  // A counterexample really fails, and in the way that it says.
  claim not is_right(@recipe, @scaling, @input.value())
  claim if @overflow is some(value) {
    not @recipe.fits(value, @input.value())
  } else {
    @recipe.all_fit(@input.value())
  }
  claim @recipe.misfit() is none

fn Counterexample.at(x: Integer, scaling: Scaling, recipe: Recipe) -> Counterexample? {
  proved require recipe.misfit() is none
  claim (result is none) == is_right(recipe, scaling, x.value())
  claim if result is some(found) {
    found.input == x and found.scaling == scaling and found.recipe == recipe
  }

  overflow = recipe.first_overflow(x)
  output = recipe.compute(:output, x)
  answer = scaling.answer(x)
  if overflow is none and output.compare(answer) == 0 { return none }

  // There's only one right answer, so an output that differs from it is wrong.
  prove if scaling.is_answer(x.value(), output.value()) { output.value() == answer.value() }

  Counterexample { scaling, recipe, input: x, overflow }
}

pub type Verdict =
  | accepted(Accepted)
  | refuted(Counterexample)
  | misfit(Misfit)
  | undecided  // Go's corners were wrong, and showed no failure either.

pub fn judge(problem: Problem, recipe: Recipe) -> Verdict {
  // The verdict is about what was asked, and a counterexample is in the range.
  claim if result is :accepted(found) { found.problem == problem and found.recipe == recipe }
  claim if result is :refuted(found) {
    found.scaling == problem.scaling
      and found.recipe == recipe
      and problem.range.covers(found.input.value())
  }

  claim (result is :misfit(_)) != recipe.fits_machine()

  if recipe.misfit() is some(misfit) { return :misfit(misfit) }

  sections = problem.survey(bounds.has_ties(problem, recipe))

  // An overflow of b is the last resort, since the larger addends that a bias comes to have none.
  var last_resort: Counterexample? = none
  for x in problem.decisive_inputs(sections) {
    if problem.range.has(x) and Counterexample.at(x, problem.scaling, recipe) is some(found) {
      if found.overflow != :biased { return :refuted(found) }
      if last_resort is none { last_resort = found }
    }
  }

  if last_resort is some(found) { return :refuted(found) }

  accepted = Accepted.checked(problem, recipe, sections) else return :undecided
  :accepted(accepted)
}

fn Accepted.checked(problem: Problem, recipe: Recipe, sections: [Section]) -> Accepted? {
  require recipe.misfit() is none
  claim if result is some(found) { found.problem == problem and found.recipe == recipe }

  var error_bounds = List<ErrorBound>()
  for section in sections {
    error_bounds.push(try ErrorBound.checked(section, problem, recipe))
  }

  needed = survey.tracks(problem.range, bounds.has_ties(problem, recipe))
  is_proof = needed.all(track => error_bounds.any(bound => bound.section.track == track))
    and problem.range.ends_by_sign().all(x => recipe.first_overflow(x) is none)
  if not is_proof { return none }

  prove every x in problem.range.low.value()..=problem.range.high.value() {
    bounds.cover(error_bounds, x)
  } by {
    tracks_cover(problem.range, bounds.has_ties(problem, recipe), error_bounds, x)
  }

  prove every x in problem.range.low.value()..=problem.range.high.value() {
    is_right(recipe, problem.scaling, x)
  } by {
    ends_decide_overflow(recipe, problem.range, x)
    bounds_decide_answer(problem, recipe, error_bounds, x)
  }

  Accepted { problem, recipe, error_bounds }
}
