part of verdict

// On either side of zero, a recipe's values grow with the input's magnitude.
proof fn values_grow(recipe: Recipe, near: Int, far: Int) {
  require 0 <= near <= far or far <= near < 0
  claim recipe.product_at(near) <= recipe.product_at(far)
  claim recipe.scaled_at(near) <= recipe.scaled_at(far)
  claim recipe.magnitude_at(near) <= recipe.magnitude_at(far)
}

proof fn ends_decide_overflow(recipe: Recipe, low: Int, high: Int, x: Int) {
  require recipe.all_fit(low), recipe.all_fit(high), low <= x <= high
  claim recipe.all_fit(x)

  values_grow(recipe, x, if x < 0 { low } else { high })
}

proof fn section_decides_share(
  problem: Problem,
  recipe: Recipe,
  sections: [Section],
  share: Share,
  x: Int,
) {
  require problem.range.covers(x), recipe.misfit() is none
  require (share != :all_of_it) == has_ties(problem.scaling, recipe)
  require every section in sections { settles(section, problem, recipe) }
  require every track in survey.tracks(problem.range, has_ties(problem.scaling, recipe)) {
    any section in sections { section.track == track }
  }

  claim share.part_of(Formula.of_scaling(problem.scaling, x < 0).at(max(x, -x)))
    == share.part_of(recipe.magnitude_at(x))

  track = Track { is_negative: x < 0, share }
  n = max(x, -x)
  prove any section in sections { section.track == track }
  if sections.first_where(each => each.track == track) is some(section) {
    exact = track.exact_line(problem.scaling)
    actual = track.recipe_line(recipe)
    staircase.corners_decide(section.staircase, track.magnitudes(problem.range), exact, n)
    staircase.corners_decide(section.staircase, track.magnitudes(problem.range), actual, n)
    Formula.of_scaling(problem.scaling, x < 0).line_gives_share(share, exact, n)
    Formula.of_recipe(recipe, x < 0).line_gives_share(share, actual, n)
    formula.formula_gives_output(recipe, x)
  }
}

proof fn sections_decide_answer(problem: Problem, recipe: Recipe, sections: [Section], x: Int) {
  require problem.range.covers(x), recipe.misfit() is none
  require every section in sections { settles(section, problem, recipe) }
  require every track in survey.tracks(problem.range, has_ties(problem.scaling, recipe)) {
    any section in sections { section.track == track }
  }

  claim problem.scaling.is_answer(x, recipe.value_at(:output, x))

  formula.formula_gives_answer(problem.scaling, x < 0, max(x, -x))
  if has_ties(problem.scaling, recipe) {
    section_decides_share(problem, recipe, sections, :lower_half, x)
    section_decides_share(problem, recipe, sections, :upper_half, x)
  } else {
    section_decides_share(problem, recipe, sections, :all_of_it, x)
  }
}
