import ./helpers { number, plain_recipe }

fn outputs(recipe: Recipe, inputs: [Int]) -> Text {
  inputs.map(x => "{recipe.compute(:output, number(x))}").join(" ")
}

test "a negative input takes its own addend" {
  floor_half = Recipe { ..plain_recipe(8, 1, 1, 1), negative_addend: number(1) }
  expect outputs(floor_half, [-3, -2, -1, 0, 1, 3]) == "-2 -1 -1 0 0 1"
}

test "a tie is rounded to even, counting the whole part" {
  three_halves = Recipe {
    ..plain_recipe(8, 1, 1, 1),
    whole: number(1),
    addend: number(1),
    tie: number(1),
  }

  expect outputs(three_halves, [0, 1, 2, 3, 5, 7]) == "0 2 3 4 8 10"
}

test "each value overflows just past its type" {
  triple = plain_recipe(8, 1, 3, 0)
  expect triple.first_overflow(number(85)) is none
  expect triple.first_overflow(number(86)) == :product
  expect triple.first_overflow(number(each(-1, 256))) == :input
  expect Recipe { ..triple, product_words: 2 }.first_overflow(number(86)) == :scaled

  double = Recipe { ..plain_recipe(8, 1, 2, 0), word: IntegerType { bits: 8, is_signed: true } }
  expect double.first_overflow(number(each(-64, 63))) is none
  expect double.first_overflow(number(each(-65, 64))) == :output
}

test "constants have to fit the machine" {
  expect plain_recipe(8, 2, 255, 15).misfit() is none
  expect plain_recipe(8, 2, 255, 16).misfit() == :long_shift
  expect plain_recipe(8, each(1, 2), 256, 7).misfit() == :multiplier
  expect plain_recipe(8, 3, 65535, 8).misfit() is none
  expect plain_recipe(8, 3, 65536, 8).misfit() == :multiplier
  expect plain_recipe(8, 3, 65535, 7).misfit() == :short_shift

  recipe = plain_recipe(8, 1, 1, 4)
  expect Recipe { ..recipe, addend: number(255), whole: number(255), tie: number(15) }.misfit()
    is none
  expect Recipe { ..recipe, addend: number(256) }.misfit() == :addend
  expect Recipe { ..recipe, negative_addend: number(256) }.misfit() == :addend
  expect Recipe { ..recipe, whole: number(256) }.misfit() == :whole
  expect Recipe { ..recipe, tie: number(16) }.misfit() == :tie
  expect Recipe { ..plain_recipe(8, 3, 1, 17), tie: number(1) }.misfit() == :tie
}
