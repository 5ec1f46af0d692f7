import ./helpers { number, plain_recipe, signed_recipe }

fn outputs(recipe: Recipe, inputs: [Int]) -> Text {
  inputs.map(x => "{recipe.compute(:output, number(x))}").join(" ")
}

test "a negative input takes its own addend" {
  floor_half = Recipe { ..plain_recipe(8, 1, 1, 1), negative_addend: number(1) }
  expect outputs(floor_half, [-3, -2, -1, 0, 1, 3]) == "-2 -1 -1 0 0 1"
}

test "a tie is rounded to even, counting the whole part" {
  three_halves = Recipe {
    ..plain_recipe(8, 1, 1, 1),
    whole: number(1),
    addend: number(1),
    tie: number(1),
  }

  expect outputs(three_halves, [0, 1, 2, 3, 5, 7]) == "0 2 3 4 8 10"
}

test "each value overflows just past its type" {
  triple = plain_recipe(8, 1, 3, 0)
  expect triple.first_overflow(number(85)) is none
  expect triple.first_overflow(number(86)) == :product
  expect triple.first_overflow(number(each(-1, 256))) == :input
  expect Recipe { ..triple, product_words: 2 }.first_overflow(number(86)) == :scaled

  double = Recipe { ..plain_recipe(8, 1, 2, 0), word: IntegerType { bits: 8, is_signed: true } }
  expect double.first_overflow(number(each(-64, 63))) is none
  expect double.first_overflow(number(each(-65, 64))) == :output
}

test "constants have to fit the machine" {
  expect plain_recipe(8, 2, 255, 15).misfit() is none
  expect plain_recipe(8, 2, 255, 16).misfit() == :long_shift
  expect plain_recipe(8, each(1, 2), 256, 7).misfit() == :multiplier
  expect plain_recipe(8, 3, 65535, 8).misfit() is none
  expect plain_recipe(8, 3, 65536, 8).misfit() == :multiplier
  expect plain_recipe(8, 3, 65535, 7).misfit() == :short_shift

  recipe = plain_recipe(8, 1, 1, 4)
  expect Recipe { ..recipe, addend: number(255), whole: number(255), tie: number(15) }.misfit()
    is none
  expect Recipe { ..recipe, addend: number(256) }.misfit() == :addend
  expect Recipe { ..recipe, negative_addend: number(256) }.misfit() == :addend
  expect Recipe { ..recipe, whole: number(256) }.misfit() == :whole
  expect Recipe { ..recipe, tie: number(16) }.misfit() == :tie
  expect Recipe { ..plain_recipe(8, 3, 1, 17), tie: number(1) }.misfit() == :tie
}

test "a signed product is shifted toward minus infinity, and the sign step adds one below zero" {
  quarter = signed_recipe(8, 1, 1, 2)
  expect outputs(quarter, [-5, -4, -1, 0, 3, 4]) == "-2 -1 -1 0 0 1"
  expect outputs(Recipe { ..quarter, has_sign_step: true }, [-5, -4, -1, 0, 4]) == "-1 0 0 0 1"
}

test "a negative tie is rounded down to even, after the sign step" {
  half = Recipe { ..signed_recipe(8, 1, 1, 1), negative_addend: number(1), tie: number(1) }
  expect outputs(half, [-5, -4, -3, -2, -1]) == "-2 -2 -2 -1 0"
  expect outputs(Recipe { ..half, has_sign_step: true }, [-5, -4, -3, -2, -1]) == "-2 -1 0 0 0"
}

test "part of a signed product overflows even where the total would fit" {
  recipe = Recipe { ..signed_recipe(8, 1, 4, 2), addend: number(4), negative_addend: number(4) }
  expect recipe.first_overflow(number(each(-32, 30))) is none
  expect recipe.first_overflow(number(-33)) == :multiple
  expect recipe.first_overflow(number(each(-34, 31))) == :product
}

test "part of y has to fit the width of its line" {
  double = Recipe { ..signed_recipe(8, 1, 0, 0), whole: number(2), negative_addend: number(2) }
  expect double.first_overflow(number(-64)) is none
  expect double.first_overflow(number(-65)) == :whole_term
  expect double.first_overflow(number(each(-66, 64))) == :scaled
  expect Recipe { ..double, product_words: 2 }.first_overflow(number(-65)) is none

  triple = Recipe { ..signed_recipe(8, 1, 1, 0), whole: number(2), has_sign_step: true }
  expect triple.first_overflow(number(-43)) == :unstepped
  expect Recipe { ..triple, product_words: 2 }.first_overflow(number(-43)) is none
}

test "in a one-bit word, the tie step can overflow" {
  expect Recipe { ..signed_recipe(1, 2, 1, 1), tie: number(1), whole: number(1) }.first_overflow(
    number(-1)
  ) == :scaled
  expect Recipe { ..signed_recipe(1, 2, 0, 1), tie: number(1), whole: number(1) }.first_overflow(
    number(-1)
  ) == :output
}

test "after the other limits, constants have to fit a signed product's type" {
  most = number(127)
  recipe = Recipe {
    ..signed_recipe(8, 1, 127, 4),
    addend: most,
    negative_addend: most,
    whole: most,
  }

  expect recipe.misfit() is none

  over = number(128)
  too_large = each(
    Recipe { ..recipe, multiplier: over },
    Recipe { ..recipe, addend: over },
    Recipe { ..recipe, negative_addend: over },
    Recipe { ..recipe, whole: over },
  )
  expect too_large.misfit() == :signed_type
  expect Recipe { ..too_large, product_words: 2 }.misfit() is none
  expect Recipe { ..too_large, tie: number(16) }.misfit() == :tie
  expect Recipe { ..recipe, addend: number(256) }.misfit() == :addend
  expect Recipe { ..recipe, whole: number(256) }.misfit() == :whole
  expect Recipe { ..signed_recipe(8, 3, 65535, 8), addend: number(1 << 23) }.misfit()
    == :signed_type
}

test "a bias is added to the magnitude before the multiplier, and the whole part doesn't see it" {
  half_up = Recipe { ..plain_recipe(8, 1, 2, 2), bias: number(1) }
  expect outputs(half_up, [-3, -2, -1, 0, 1, 2, 3]) == "-2 -1 -1 0 1 1 2"
  expect outputs(Recipe { ..half_up, whole: number(10) }, [-1, 0, 1, 2]) == "-11 0 11 21"
  expect outputs(Recipe { ..half_up, addend: number(2) }, [-2, -1, 0, 1, 2]) == "-1 -1 1 1 2"
}

test "b has to fit the word's unsigned type, however wide the product is" {
  recipe = Recipe { ..plain_recipe(8, each(2, 3), each(0, 1), 8), bias: number(200) }
  expect recipe.first_overflow(number(55)) is none
  expect recipe.first_overflow(number(56)) == :biased

  signed = Recipe { ..recipe, word: IntegerType { bits: 8, is_signed: true } }
  expect signed.first_overflow(number(each(-55, 55))) is none
  expect signed.first_overflow(number(each(-56, 56))) == :biased
}

test "b is named only if nothing else overflows" {
  recipe = Recipe { ..plain_recipe(8, 1, 1, 0), bias: number(1) }
  expect recipe.first_overflow(number(255)) == :product
  expect Recipe { ..recipe, product_words: 2 }.first_overflow(number(255)) == :scaled
}

test "the limits are on the constants as they're given, and last a bias has to fit in a word" {
  recipe = Recipe { ..plain_recipe(8, 1, 255, 4), addend: number(255), bias: number(255) }
  expect recipe.misfit() is none

  too_large = Recipe { ..recipe, bias: number(256) }
  expect Recipe { ..too_large, product_words: each(1, 2) }.misfit() == :bias
  expect Recipe { ..too_large, tie: number(16) }.misfit() == :tie
}
