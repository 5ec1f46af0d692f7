import ./helpers { line_of, number, plain_recipe }

test "rounding a negative number toward minus infinity rounds its magnitude up" {
  scaling = Scaling { numerator: number(3), denominator: number(10), rounding: :floor }
  expect Formula.of_scaling(scaling, false).line == line_of(3, 0, 10)
  expect Formula.of_scaling(scaling, true).line == line_of(3, 9, 10)
}

test "the two halves add up to the answer with ties to even" {
  scaling = Scaling { numerator: number(1), denominator: number(2), rounding: :half_even }
  lower = Formula.of_scaling(scaling, false).line_for(:lower_half)
  upper = Formula.of_scaling(scaling, false).line_for(:upper_half)
  for n, answer in [0, 0, 1, 2, 2, 2, 3, 4] {
    expect lower.divide(number(n)).quotient.add(upper.divide(number(n)).quotient) == number(answer)
  }
}

test "a recipe's whole part is folded into its slope" {
  recipe = Recipe { ..plain_recipe(8, 1, 11, 4), whole: number(2) }
  expect Formula.of_recipe(recipe, false).line == line_of(43, 0, 16)
}

test "a bias is folded into each sign's offset, and isn't multiplied by the whole part" {
  recipe = Recipe {
    ..plain_recipe(8, 1, 11, 4),
    whole: number(2),
    addend: number(1),
    bias: number(3),
  }

  expect Formula.of_recipe(recipe, false).line == line_of(43, 34, 16)
  expect Formula.of_recipe(recipe, true).line == line_of(43, 33, 16)
}
