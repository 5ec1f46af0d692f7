part of verdict

// On either side of zero, a recipe's values grow with the input's magnitude.
proof fn values_grow(recipe: Recipe, near: Int, far: Int) {
  require 0 <= near <= far or far <= near < 0
  claim recipe.product_at(near) <= recipe.product_at(far)
  claim recipe.scaled_at(near) <= recipe.scaled_at(far)
  claim recipe.magnitude_at(near) <= recipe.magnitude_at(far)
}

proof fn ends_decide_overflow(recipe: Recipe, low: Int, high: Int, x: Int) {
  require recipe.all_fit(low), recipe.all_fit(high), low <= x <= high
  claim recipe.all_fit(x)

  values_grow(recipe, x, if x < 0 { low } else { high })
}

proof fn tracks_cover(range: Range, has_ties: Bool, error_bounds: [ErrorBound], x: Int) {
  require range.covers(x)
  require every track in survey.tracks(range, has_ties) {
    any bound in error_bounds { bound.section.track == track }
  }

  claim bounds.cover(error_bounds, x)

  prove every share: Share {
    if (share != :all_of_it) == has_ties {
      survey.tracks(range, has_ties).has(Track { is_negative: x < 0, share })
    }
  }
}

proof fn bound_decides_share(
  problem: Problem,
  recipe: Recipe,
  error_bounds: [ErrorBound],
  share: Share,
  x: Int,
) {
  require problem.range.covers(x), bounds.has_track(error_bounds, x, share)
  require every bound in error_bounds { bound.is_true_of(problem, recipe) }

  spec answer = problem.scaling.rounded(x)
  claim share.part_of(max(answer, -answer)) == share.part_of(recipe.magnitude_at(x))

  track = Track { is_negative: x < 0, share }
  if error_bounds.first_where(each => each.section.track == track) is some(bound) {
    prove bound.holds_at(problem, recipe, max(x, -x))
  }
}

proof fn bounds_decide_answer(
  problem: Problem,
  recipe: Recipe,
  error_bounds: [ErrorBound],
  x: Int,
) {
  require problem.range.covers(x), bounds.cover(error_bounds, x)
  require every bound in error_bounds { bound.is_true_of(problem, recipe) }
  claim problem.scaling.is_answer(x, recipe.value_at(:output, x))

  // Either the whole magnitudes agree, or both of their halves do.
  if bounds.has_track(error_bounds, x, :all_of_it) {
    bound_decides_share(problem, recipe, error_bounds, :all_of_it, x)
  } else {
    bound_decides_share(problem, recipe, error_bounds, :lower_half, x)
    bound_decides_share(problem, recipe, error_bounds, :upper_half, x)
  }
}
