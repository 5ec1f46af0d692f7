// Finds how far a recipe stays exact, by bisecting on each end of its range.
import big { Integer }
import ./ranges { Range }
import ./recipe { Recipe }
import ./survey { Problem }
import ./verdict { Accepted, Counterexample }

// A recipe's widest range, and how it fails just past each end that isn't the end of its word.
pub data Reach { widest: Accepted, failures: List<Counterexample> }

// Starts from the input nearest zero. Gives none if the recipe fails there, or a step is undecided.
pub fn measure(problem: Problem, recipe: Recipe) -> Reach? {
  // The wider range is proved for the same recipe, fraction and rounding.
  claim if result is some(reach) { reach.is_about(problem, recipe) }

  start = problem.range.nearest(Integer.from_int(0))
  alone = Problem { ..problem, range: Range { low: start, high: start } }
  :accepted(widest) = verdict.judge(alone, recipe) else return none
  lowered = try Reach { widest, failures: [] }.extended(:low, problem, recipe)
  lowered.extended(:high, problem, recipe)
}

pub spec fn Reach.is_about(self, problem: Problem, recipe: Recipe) -> Bool {
  @widest.recipe == recipe
    and @widest.problem.scaling == problem.scaling
    and every failure in @failures {
      failure.recipe == recipe and failure.scaling == problem.scaling
    }
}

type End = low | high

fn End.of(self, range: Range) -> Integer {
  if self == :low { range.low } else { range.high }
}

fn End.moved(self, range: Range, to: Integer) -> Range {
  if self == :low { Range { ..range, low: to } } else { Range { ..range, high: to } }
}

fn Reach.extended(self, end: End, problem: Problem, recipe: Recipe) -> Reach? {
  claim if @is_about(problem, recipe) and result is some(reach) { reach.is_about(problem, recipe) }

  var widest = @widest, failure: Counterexample? = none
  var trial = end.of(recipe.word.range())
  while trial != end.of(widest.problem.range) {
    wider = Problem { ..problem, range: end.moved(widest.problem.range, trial) }
    match verdict.judge(wider, recipe) {
      :accepted(accepted) => widest = accepted
      :refuted(counterexample) => failure = counterexample
      :misfit(_) | :undecided => return none
    }

    if failure is some(nearest) {
      trial = ranges.halfway(end.of(widest.problem.range), nearest.input)
    }
  }

  var failures = @failures
  if failure is some(nearest) { failures.push(nearest) }
  Reach { widest, failures }
}
