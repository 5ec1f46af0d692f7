// Finds how far a recipe stays exact, by bisecting on each end of its range.
import big { Integer }
import ./ranges { Range }
import ./recipe { Recipe }
import ./survey { Problem }
import ./verdict { Accepted, Counterexample }

// A recipe's widest range, and how it fails just past each end that isn't the end of its word.
pub data Reach { widest: Accepted, failures: List<Counterexample> }

// Starts from the input nearest zero. Gives none if the recipe fails there, or a step is undecided.
pub fn measure(problem: Problem, recipe: Recipe) -> Reach? {
  // The wider range is proved for the same recipe, fraction and rounding.
  claim if result is some(reach) { reach.is_about(problem, recipe) }

  // It's around that input, and couldn't be any wider.
  claim if result is some(reach) { reach.is_widest_for(problem) }

  start = problem.range.nearest(Integer.from_int(0))
  alone = Problem { ..problem, range: Range { low: start, high: start } }
  :accepted(widest) = verdict.judge(alone, recipe) else return none
  lowered = try Reach { widest, failures: [] }.extended(:low, problem, recipe)
  lowered.extended(:high, problem, recipe)
}

pub spec fn Reach.is_about(self, problem: Problem, recipe: Recipe) -> Bool {
  @widest.recipe == recipe
    and @widest.problem.scaling == problem.scaling
    and every failure in @failures {
      failure.recipe == recipe and failure.scaling == problem.scaling
    }
}

pub spec fn Reach.is_widest_for(self, problem: Problem) -> Bool {
  low = problem.range.low.value()
  high = problem.range.high.value()
  (low > high or @widest.problem.range.covers(min(max(0, low), high)))
    and @is_stopped_at(:low)
    and @is_stopped_at(:high)
    and every failure in @failures {
      @is_just_past(:low, failure) or @is_just_past(:high, failure)
    }
}

// Either the word has no further input, or the next one is a counterexample.
spec fn Reach.is_stopped_at(self, end: End) -> Bool {
  not @widest.recipe.word.holds(end.beyond(@widest.problem.range))
    or any failure in @failures { @is_just_past(end, failure) }
}

spec fn Reach.is_just_past(self, end: End, failure: Counterexample) -> Bool {
  failure.input.value() == end.beyond(@widest.problem.range)
    and @widest.recipe.word.holds(failure.input.value())
}

type End = low | high

// The first integer outside the range, at this end.
spec fn End.beyond(self, range: Range) -> Int {
  if self == :low { range.low.value() - 1 } else { range.high.value() + 1 }
}

// How far out a number is, toward this end.
spec fn End.outward(self, x: Integer) -> Int {
  if self == :low { -x.value() } else { x.value() }
}

// Whether `wider` is the range with at most this end moved out.
spec fn End.widens(self, range: Range, wider: Range) -> Bool {
  if self == :low {
    wider.low.value() <= range.low.value() and wider.high == range.high
  } else {
    wider.low == range.low and wider.high.value() >= range.high.value()
  }
}

fn End.of(self, range: Range) -> Integer {
  if self == :low { range.low } else { range.high }
}

fn End.moved(self, range: Range, to: Integer) -> Range {
  if self == :low { Range { ..range, low: to } } else { Range { ..range, high: to } }
}

fn Reach.extended(self, end: End, problem: Problem, recipe: Recipe) -> Reach? {
  proved require @is_about(problem, recipe)
  proved require @widest.problem.range.low.value() <= @widest.problem.range.high.value()
  claim if result is some(reach) {
    reach.is_about(problem, recipe)
      and end.widens(@widest.problem.range, reach.widest.problem.range)
      and reach.is_stopped_at(end)
      and (every failure in @failures { reach.failures.has(failure) })
      and every failure in reach.failures {
        @failures.has(failure) or reach.is_just_past(end, failure)
      }
  }

  spec start = @widest.problem.range
  prove verdict.is_right(recipe, problem.scaling, start.low.value())
  prove verdict.is_right(recipe, problem.scaling, start.high.value())
  prove recipe.word.holds(start.low.value()) and recipe.word.holds(start.high.value())

  var widest = @widest, failure: Counterexample? = none
  var trial = end.of(recipe.word.range())
  spec limit = end.outward(trial)
  while trial.compare(end.of(widest.problem.range)) != 0 {
    invariant widest.recipe == recipe and widest.problem.scaling == problem.scaling
    invariant end.widens(@widest.problem.range, widest.problem.range)

    // The nearest known failure is past the proved range, and the trial is halfway to it.
    spec reached = end.outward(end.of(widest.problem.range))

    invariant reached <= end.outward(trial) <= limit
    invariant if failure is some(nearest) {
      nearest.recipe == recipe
        and nearest.scaling == problem.scaling
        and reached < end.outward(nearest.input) <= limit
        and end.outward(trial) == reached + (end.outward(nearest.input) - reached) / 2
    } else {
      end.outward(trial) == limit
    }

    wider = Problem { ..problem, range: end.moved(widest.problem.range, trial) }
    match verdict.judge(wider, recipe) {
      :accepted(accepted) => widest = accepted
      :refuted(counterexample) => failure = counterexample
      :misfit(_) | :undecided => return none
    }

    if failure is some(nearest) {
      trial = ranges.halfway(end.of(widest.problem.range), nearest.input)
    }
  }

  var failures = @failures
  if failure is some(nearest) { failures.push(nearest) }
  Reach { widest, failures }
}
