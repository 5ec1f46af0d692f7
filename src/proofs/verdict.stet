part of verdict

// For inputs of one sign, a recipe's values rise with what's multiplied.
proof fn values_rise(recipe: Recipe, lower: Int, upper: Int) {
  require (lower < 0) == (upper < 0), recipe.operand_at(lower) <= recipe.operand_at(upper)
  claim every value: Value {
    value is :input | :output or recipe.value_at(value, lower) <= recipe.value_at(value, upper)
  }

  claim recipe.evened_at(lower) <= recipe.evened_at(upper)

  // Neither the multiplier nor the whole part is negative.
  mul_monotonic(recipe.biased_at(lower), recipe.biased_at(upper), recipe.multiplier.value())
  mul_monotonic(recipe.operand_at(lower), recipe.operand_at(upper), recipe.whole.value())
}

// The first and last inputs in the range that have the sign of x.
spec fn side_of(range: Range, x: Int) -> (Int, Int) {
  low = range.low.value()
  high = range.high.value()
  if x < 0 { (low, min(high, -1)) } else { (max(low, 0), high) }
}

proof fn ends_bound_value(recipe: Recipe, range: Range, value: Value, x: Int) {
  require range.covers(x)

  spec first = recipe.value_at(value, side_of(range, x).0)
  spec last = recipe.value_at(value, side_of(range, x).1)
  claim min(first, last) <= recipe.value_at(value, x) <= max(first, last)

  (low, high) = side_of(range, x)
  if x < 0 and not recipe.is_signed_product {
    values_rise(recipe, high, x)
    values_rise(recipe, x, low)
  } else {
    values_rise(recipe, low, x)
    values_rise(recipe, x, high)
  }
}

proof fn ends_decide_overflow(recipe: Recipe, range: Range, x: Int) {
  require range.covers(x), recipe.all_fit(side_of(range, x).0), recipe.all_fit(side_of(range, x).1)
  claim recipe.all_fit(x)

  prove every value: Value { recipe.fits(value, x) } by {
    ends_bound_value(recipe, range, value, x)
  }
}

proof fn tracks_cover(range: Range, has_ties: Bool, error_bounds: [ErrorBound], x: Int) {
  require range.covers(x)
  require every track in survey.tracks(range, has_ties) {
    any bound in error_bounds { bound.section.track == track }
  }

  claim bounds.cover(error_bounds, x)

  prove every share: Share {
    if (share != :all_of_it) == has_ties {
      survey.tracks(range, has_ties).has(Track { is_negative: x < 0, share })
    }
  }
}

proof fn bound_decides_share(
  problem: Problem,
  recipe: Recipe,
  error_bounds: [ErrorBound],
  share: Share,
  x: Int,
) {
  require problem.range.covers(x), bounds.has_track(error_bounds, x, share)
  require every bound in error_bounds { bound.is_true_of(problem, recipe) }

  spec answer = problem.scaling.rounded(x)
  claim share.part_of(max(answer, -answer)) == share.part_of(recipe.magnitude_at(x))

  track = Track { is_negative: x < 0, share }
  if error_bounds.first_where(each => each.section.track == track) is some(bound) {
    prove bound.holds_at(problem, recipe, max(x, -x))
  }
}

proof fn bounds_decide_answer(
  problem: Problem,
  recipe: Recipe,
  error_bounds: [ErrorBound],
  x: Int,
) {
  require problem.range.covers(x), bounds.cover(error_bounds, x)
  require every bound in error_bounds { bound.is_true_of(problem, recipe) }
  claim problem.scaling.is_answer(x, recipe.value_at(:output, x))

  // Either the whole magnitudes agree, or both of their halves do.
  if bounds.has_track(error_bounds, x, :all_of_it) {
    bound_decides_share(problem, recipe, error_bounds, :all_of_it, x)
  } else {
    bound_decides_share(problem, recipe, error_bounds, :lower_half, x)
    bound_decides_share(problem, recipe, error_bounds, :upper_half, x)
  }
}
