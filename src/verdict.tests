import random
import ./corners/corners { Corners }
import ./draw { Spread }
import ./helpers { between, line_of, number, plain_recipe, problem_of, signed_recipe }
import ./model
import ./scaling { Rounding }
import ./staircase { Staircase }
import ./words { IntegerType }

test "205 >> 11 divides by ten as far as 1028" {
  recipe = plain_recipe(32, 1, 205, 11)
  expect judge(problem_of(1, 10, :floor, 0, 1028), recipe) is :accepted(_)
  expect judge(problem_of(1, 10, :floor, 0, 1029), recipe) is :refuted(found)
    and found.input == number(1029)
    and found.overflow is none
}

test "right answers aren't enough if the product overflows" {
  recipe = plain_recipe(16, 1, 205, 11)
  expect judge(problem_of(1, 10, :floor, 0, 319), recipe) is :accepted(_)
  expect judge(problem_of(1, 10, :floor, 0, 320), recipe) is :refuted(found)
    and found.overflow == :product
}

test "a signed product isn't accepted if only part of a line overflows" {
  // -43 * 3 is one too low for the word, until the sign step.
  recipe = Recipe { ..signed_recipe(8, 1, 1, 0), whole: number(2), has_sign_step: true }
  problem = problem_of(299, 100, :ceiling, -43, -1)
  expect judge(problem, Recipe { ..recipe, product_words: 2 }) is :accepted(_)
  expect judge(problem, recipe) is :refuted(found)
    and found.input == number(-43)
    and found.overflow == :unstepped
}

test "a bias isn't accepted where b overflows, though the larger addend is" {
  recipe = plain_recipe(8, 2, 51, 9)
  problem = problem_of(1, 10, :floor, 0, 255)
  expect judge(problem, Recipe { ..recipe, addend: number(51) }) is :accepted(_)

  biased = Recipe { ..recipe, bias: number(1) }
  expect judge(problem_of(1, 10, :floor, 0, 254), biased) is :accepted(_)
  expect judge(problem, biased) is :refuted(found)
    and found.input == number(255)
    and found.overflow == :biased
}

test "a wrong answer is a better counterexample than an overflow of b that comes before it" {
  recipe = Recipe {
    ..plain_recipe(8, 2, 1, 8),
    word: IntegerType { bits: 8, is_signed: true },
    bias: number(200),
  }

  expect judge(problem_of(1, 100, :toward_zero, -100, -99), recipe) is :refuted(first)
    and first.input == number(-100)
    and first.overflow == :biased
  expect judge(problem_of(1, 100, :away_from_zero, -100, -1), recipe) is :refuted(found)
    and found.input == number(-1)
    and found.overflow is none
}

test "corners that hide a failure don't get a recipe accepted" {
  // These leave out 1029, which is the only input at which the recipe fails.
  Corners.locate.answer_next(Staircase {
    line: line_of(1, 0, 10),
    tight: between(0, 1030),
    loose: between(9, 1019),
  })

  expect judge(problem_of(1, 10, :floor, 0, 1030), plain_recipe(32, 1, 205, 11)) is :undecided
}

test "a failure outside the range isn't a counterexample" {
  Corners.locate.answer_next(Staircase {
    line: line_of(1, 0, 10),
    tight: between(0, 1020),
    loose: between(9, 1029),
  })

  expect judge(problem_of(1, 10, :floor, 0, 1028), plain_recipe(32, 1, 205, 11)) is :undecided
}

// How often each verdict has come up, so that a test can't pass without meeting the rare ones.
data Tally { accepted: Int = 0, refuted: Int = 0, overflows: Set<Value> = Set() }

// Expects the verdict that trying every input gives, and counts it.
fn Tally.compare_with_model(edit self, problem: Problem, recipe: Recipe) {
  failures = model.failures(problem, recipe)
  verdict = judge(problem, recipe)
  if failures.is_empty() {
    expect verdict is :accepted(_)
    @accepted += 1
  } else {
    expect verdict is :refuted(found) and failures.has(model.small(found.input))
    @refuted += 1
    if verdict is :refuted(refuted) and refuted.overflow is some(value) { @overflows.add(value) }
  }
}

const spread = Spread { max_shift: 7, splits_whole: true }

// This word has room for all these constants, so most failures are wrong answers.
test "the verdict on a plain recipe is the one that trying every input gives" {
  rounding = each(Rounding.all)
  var rng = random.new(1), tally = Tally {}
  for _ in 0..3000 {
    scaling = draw.fraction(edit rng, rounding, denominators: (1, 12), below: 3)
    word = IntegerType { bits: 9, is_signed: rng.below(4) > 0 }
    recipe = draw.near_miss(edit rng, scaling, word, Spread { ..spread, max_product_words: 2 })
    low = rng.below(60) - 30
    tally.compare_with_model(Problem { scaling, range: between(low, low + rng.below(40)) }, recipe)
  }

  expect tally.accepted > 200 and tally.refuted > 200
}

// These words are small enough to overflow. Only a negative input can overflow just part of a line,
// so no range starts above zero.
test "the verdict on a signed product is the one that trying every input gives" {
  set_time_limit(120s)
  rounding = each(Rounding.all)
  var rng = random.new(6), tally = Tally {}
  for _ in 0..4000 {
    scaling = draw.fraction(edit rng, rounding, denominators: (1, 6), below: 3)
    word = draw.signed_word(edit rng, max_bits: 7)
    constants = draw.near_miss(edit rng, scaling, word, spread)
    recipe = draw.with_signed_product(edit rng, constants)
    if recipe.misfit() is not none { continue }

    half = 1 << (word.bits - 1)
    low = draw.int(edit rng, -half, 0)
    high = low + rng.below(min(1 << rng.below(7), half - low))
    tally.compare_with_model(Problem { scaling, range: between(low, high) }, recipe)
  }

  expect tally.accepted > 200
    and tally.overflows.has_all(Set.of([Value.product, :multiple, :scaled]))
}

// b overflows only near the end of a word, so these ranges often run up to it.
test "the verdict on a bias is the one that trying every input gives, even if only b overflows" {
  set_time_limit(120s)
  rounding = each(Rounding.all)
  var rng = random.new(8), tally = Tally {}
  for _ in 0..3000 {
    scaling = draw.fraction(edit rng, rounding, denominators: (2, 13), below: 2)
    word = draw.word(edit rng, max_bits: 6)
    constants = draw.near_miss(edit rng, scaling, word, spread)
    recipe = draw.with_bias(edit rng, constants, scaling)
    if recipe.misfit() is not none { continue }

    low = draw.input(edit rng, word)
    high = min(low + rng.below(1 << rng.below(7)), model.small(word.range().high))
    tally.compare_with_model(Problem { scaling, range: between(low, high) }, recipe)
  }

  expect tally.accepted > 50 and tally.overflows.has_all(Set.of([Value.biased, :product, :scaled]))
}
