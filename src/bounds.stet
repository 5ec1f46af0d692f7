// The inequalities that a proof rests on. The verdict is drawn from these very values, and
// evidence.stet lays them out for the user.
import big { Integer, power }
import ./formula { Formula, Share }
import ./ranges { Range }
import ./recipe { Recipe }
import ./staircase { Line }
import ./survey { Problem, Section, Track }

// For each magnitude n, the track's share of the answer is the staircase's step k. The fraction's
// line and the recipe's both give that k, so each leaves a remainder that's less than its divisor.
pub data ErrorBound { section: Section, magnitudes: Range, exact: Line, actual: Line }

pub spec fn ErrorBound.holds_at(self, problem: Problem, recipe: Recipe, n: Int) -> Bool {
  x = formula.signed(@section.track.is_negative, n)
  k = @section.staircase.line.at(n)
  answer = problem.scaling.rounded(x)
  @section.track.share.part_of(max(answer, -answer)) == k
    and @section.track.share.part_of(recipe.magnitude_at(x)) == k
    and @exact.gives(n, k)
    and @actual.gives(n, k)
}

// Whether the lines rise as the fraction and the recipe do, or half as fast for half an answer.
pub spec fn ErrorBound.has_slopes_of(self, problem: Problem, recipe: Recipe) -> Bool {
  parts = if @section.track.share == :all_of_it { 1 } else { 2 }
  unit = power(2, recipe.shift)
  @exact.slope.value() == problem.scaling.numerator.value()
    and @exact.divisor.value() == parts * problem.scaling.denominator.value()
    and @actual.slope.value() == recipe.whole.value() * unit + recipe.multiplier.value()
    and @actual.divisor.value() == parts * unit
}

// Whether the span is just the inputs of the track's sign, has those corners, and the bound holds
// all along it.
pub spec fn ErrorBound.is_true_of(self, problem: Problem, recipe: Recipe) -> Bool {
  @section.track.has_magnitudes(problem.range, @magnitudes)
    and @section.staircase.has_corners_of(@magnitudes)
    and @has_slopes_of(problem, recipe)
    and every n in @magnitudes.low.value()..=@magnitudes.high.value() {
      @holds_at(problem, recipe, n)
    }
}

pub fn has_ties(problem: Problem, recipe: Recipe) -> Bool {
  problem.scaling.has_even_ties() or not recipe.tie.is_zero()
}

// Gives none unless the section's corners are real, and both lines pass through them.
pub fn ErrorBound.checked(section: Section, problem: Problem, recipe: Recipe) -> ErrorBound? {
  proved require recipe.fits_machine()
  claim if result is some(bound) {
    bound.section == section and bound.is_true_of(problem, recipe)
  }

  track = section.track
  if track.share == :all_of_it and has_ties(problem, recipe) { return none }

  bound = ErrorBound {
    section,
    magnitudes: track.magnitudes(problem.range),
    exact: track.exact_line(problem.scaling),
    actual: track.recipe_line(recipe),
  }

  if not section.staircase.spans(bound.magnitudes) { return none }
  if not section.staircase.meets(bound.exact) or not section.staircase.meets(bound.actual) {
    return none
  }

  prove every n in bound.magnitudes.low.value()..=bound.magnitudes.high.value() {
    bound.holds_at(problem, recipe, n)
  } by {
    x = formula.signed(track.is_negative, n)

    // Both lines pass through the corners, so both make the staircase.
    staircase.corners_decide(section.staircase, bound.magnitudes, bound.exact, n)
    staircase.corners_decide(section.staircase, bound.magnitudes, bound.actual, n)

    // One gives the track's share of the answer, and the other its share of the output.
    Formula.of_scaling(problem.scaling, track.is_negative)
      .line_gives_share(track.share, bound.exact, n)
    Formula.of_recipe(recipe, track.is_negative).line_gives_share(track.share, bound.actual, n)
    formula.formula_gives_answer(problem.scaling, track.is_negative, n)
    formula.formula_gives_output(recipe, x)
    problem.scaling.answer_is_unique(
      x,
      problem.scaling.rounded(x),
      formula.signed(
        track.is_negative,
        Formula.of_scaling(problem.scaling, track.is_negative).at(n),
      ),
    )
  }

  bound
}

// Whether there's a bound for x's answer, or one for each half of it.
pub spec fn cover(bounds: [ErrorBound], x: Int) -> Bool {
  has_track(bounds, x, :all_of_it)
    or (has_track(bounds, x, :lower_half) and has_track(bounds, x, :upper_half))
}

pub spec fn has_track(bounds: [ErrorBound], x: Int, share: Share) -> Bool {
  any bound in bounds { bound.section.track == Track { is_negative: x < 0, share } }
}

// A row of a bound's table: the step at n, and what each line leaves over.
pub data Corner { n: Integer, step: Integer, exact_remainder: Integer, actual_remainder: Integer }

pub fn ErrorBound.corners(self) -> List<Corner> {
  // Every corner has a row, and every row is a corner with the right numbers.
  claim every n in @section.staircase.corners() {
    any corner in result { corner.n == n }
  }

  claim every corner in result {
    n = corner.n.value()
    @section.staircase.corners().has(corner.n)
      and corner.step.value() == @section.staircase.line.at(n)
      and corner.exact_remainder.value() == @exact.excess(n, @exact.at(n))
      and corner.actual_remainder.value() == @actual.excess(n, @actual.at(n))
  }

  ranges.ascending(@section.staircase.corners()).map(n => Corner {
    n,
    step: @section.staircase.line.divide(n).quotient,
    exact_remainder: @exact.divide(n).remainder,
    actual_remainder: @actual.divide(n).remainder,
  })
}
