import random
import ./corners/corners { Corners }
import ./draw { Spread }
import ./finder
import ./helpers { between, number, plain_recipe, problem_of, signed_recipe }
import ./model
import ./scaling { Rounding, Scaling }
import ./words { IntegerType }

test "the reach is the same whether the range asked for is inside it or not" {
  problem = problem_of(1, 10, :floor, each(0, 500), each(500, 1028, 1_000_000))
  reach = measure(problem, plain_recipe(32, 1, 205, 11)) else panic("it's right at first")
  expect reach.widest.problem.range == between(0, 1028)
  expect reach.failures.map(failure => failure.input) == [number(1029)]
}

expect measure(problem_of(1, 10, :floor, 1029, 2000), plain_recipe(32, 1, 205, 11)) is none

test "the reach ends just before the first failure each way" (
  numerator: u8,
  denominator: u8,
  a: i8,
  b: i8,
  rounding: Rounding,
) {
  problem = problem_of(numerator, Int(denominator) + 1, rounding, min(a, b), max(a, b))
  :found(accepted) = finder.find(problem, IntegerType { bits: 9, is_signed: true }, 3) else return
  reach = measure(problem, accepted.recipe) else panic("an accepted recipe has a reach")

  failures = model.failures(Problem { ..problem, range: between(-256, 255) }, accepted.recipe)
  below = failures.filter(x => x < a).max()
  above = failures.filter(x => x > a).min()
  expect reach.widest.problem.range == between((below else -257) + 1, (above else 256) - 1)
  expect reach.failures.map(failure => model.small(failure.input))
    == [below, above].filter_map(x => x)
}

test "the reach takes a few surveys, however long the word is" (
  numerator: u16,
  denominator: u16,
  extra_bits: u8,
  rounding: Rounding,
) {
  problem = problem_of(numerator, Int(denominator) + 1, rounding, -1000, 1000)
  word = IntegerType { bits: 32 + Int(extra_bits), is_signed: true }
  :found(accepted) = finder.find(problem, word, 3) else panic("the answers fit")
  earlier = Corners.locate.calls.size
  expect measure(problem, accepted.recipe) is not none

  // The widest range has four tracks at most, and the input past each end has two.
  expect Corners.locate.calls.size - earlier <= 8
}

test "the reach stops where only part of y, or the tie step, overflows" {
  triple = Recipe { ..signed_recipe(8, 1, 0, 0), whole: number(3) }
  (recipe, problem, input, value) = each(
    (
      Recipe { ..triple, negative_addend: number(1) },
      problem_of(299, 100, :toward_zero, -1, -1),
      -43,
      Value.whole_term,
    ),
    (
      Recipe { ..triple, whole: number(2), multiplier: number(1), has_sign_step: true },
      problem_of(299, 100, :toward_zero, -1, -1),
      -43,
      Value.unstepped,
    ),
    (
      Recipe { ..signed_recipe(1, 2, 0, 1), tie: number(1), whole: number(1) },
      problem_of(2, 1, :floor, 0, 0),
      -1,
      Value.output,
    ),
  )
  expect measure(problem, recipe) is some(reach)
    and reach.failures[0].input == number(input)
    and reach.failures[0].overflow == value
}

test "a watched value's line gives 0 just where that value fits" (
  multiplier: u8,
  addend: u8,
  negative_addend: u8,
  whole: u8,
) {
  plain = Recipe {
    ..plain_recipe(6, each(1, 2), multiplier % 32, 3),
    word: IntegerType { bits: 6, is_signed: true },
    addend: number(addend % 32),
    negative_addend: number(negative_addend % 32),
    whole: number(whole % 8),
    tie: number(1),
  }

  recipe = each(
    plain,
    Recipe { ..plain, bias: number(40) },
    Recipe { ..plain, is_signed_product: true },
    Recipe { ..plain, is_signed_product: true, has_sign_step: true },
  )
  for (value, source) in values_to_watch(recipe) {
    room = recipe.type_of(value)
    for x in -32..32 {
      answer = overflow(source, room, x < 0).divide(number(x.abs())).quotient
      expect answer.is_zero() == room.has(recipe.compute(value, number(x)))
    }
  }
}

// How many recipes had a reach, and which overflows ended them, so that a test can't pass without
// meeting the rare ones.
data Tally { measured: Int = 0, overflows: Set<Value> = Set() }

// Expects a reach just if the recipe is right at the start, and that it ends at the nearest
// failures that trying every input finds.
fn Tally.compare_with_model(edit self, scaling: Scaling, recipe: Recipe, start: Int) {
  failures = model.failures(Problem { scaling, range: recipe.word.range() }, recipe)
  found = measure(Problem { scaling, range: between(start, start) }, recipe)
  expect (found is none) == failures.has(start)

  reach = found else return
  nearest = [failures.filter(x => x < start).max(), failures.filter(x => x > start).min()]
  expect reach.failures.map(failure => model.small(failure.input)) == nearest.filter_map(x => x)
  @measured += 1
  @overflows.extend(reach.failures.filter_map(failure => failure.overflow))
}

// With a shift that's shorter than the word, all these constants fit the machine.
test "a plain recipe's reach ends at its first failures, of whatever kind" {
  set_time_limit(120s)
  rounding = each(Rounding.all)
  var rng = random.new(4), tally = Tally {}
  for _ in 0..1500 {
    scaling = draw.fraction(edit rng, rounding, denominators: (1, 8), below: 2)
    word = IntegerType { bits: draw.int(edit rng, 1, 6), is_signed: rng.below(3) > 0 }
    spread = Spread { max_shift: word.bits - 1, max_product_words: 2, tie_odds: 1 }
    recipe = draw.near_miss(edit rng, scaling, word, spread)
    tally.compare_with_model(scaling, recipe, start: draw.input(edit rng, word))
  }

  expect tally.measured > 300
}

// Larger fractions overflow y sooner, and a three-word product needs a shift of a whole word.
test "a signed product's reach ends at its first failures, of whatever kind" {
  set_time_limit(120s)
  rounding = each(Rounding.all)
  var rng = random.new(7), tally = Tally {}
  for _ in 0..1500 {
    scaling = draw.fraction(edit rng, rounding, denominators: (1, 8), below: 4)
    word = draw.signed_word(edit rng, max_bits: 6)
    spread = Spread { max_shift: word.bits, tie_odds: 1 }
    constants = draw.near_miss(edit rng, scaling, word, spread)
    recipe = draw.with_signed_product(edit rng, constants)
    if recipe.misfit() is not none { continue }
    tally.compare_with_model(scaling, recipe, start: draw.input(edit rng, word))
  }

  expect tally.overflows.has_all(Set.of([Value.product, :multiple, :scaled]))
}

// To fail first at b, a recipe has to be right up to the end of its word. That's likeliest with a
// long shift, small addends and a bias of 1.
test "a bias's reach ends at its first failures, even if only b overflows there" {
  set_time_limit(120s)
  rounding = each(Rounding.all)
  var rng = random.new(9), tally = Tally {}
  for _ in 0..2500 {
    scaling = draw.fraction(edit rng, rounding, denominators: (2, 13), below: 4)
    word = draw.word(edit rng, max_bits: 6)
    spread = Spread { max_shift: 2 * word.bits - 1, has_small_addends: true }
    constants = draw.near_miss(edit rng, scaling, word, spread)
    recipe = if rng.below(2) == 0 {
      Recipe { ..constants, bias: number(1) }
    } else {
      draw.with_bias(edit rng, constants, scaling)
    }

    if recipe.misfit() is not none { continue }
    tally.compare_with_model(scaling, recipe, start: draw.input(edit rng, word))
  }

  expect tally.overflows.has_all(Set.of([Value.biased, :product, :scaled]))
}
