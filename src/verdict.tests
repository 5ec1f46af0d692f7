import random
import ./corners/corners { Corners }
import ./helpers { between, line_of, number, plain_recipe, problem_of, signed_recipe }
import ./model
import ./scaling { Rounding }
import ./staircase { Staircase }
import ./words { IntegerType }

test "205 >> 11 divides by ten as far as 1028" {
  recipe = plain_recipe(32, 1, 205, 11)
  expect judge(problem_of(1, 10, :floor, 0, 1028), recipe) is :accepted(_)
  expect judge(problem_of(1, 10, :floor, 0, 1029), recipe) is :refuted(found)
    and found.input == number(1029)
    and found.overflow is none
}

test "right answers aren't enough if the product overflows" {
  recipe = plain_recipe(16, 1, 205, 11)
  expect judge(problem_of(1, 10, :floor, 0, 319), recipe) is :accepted(_)
  expect judge(problem_of(1, 10, :floor, 0, 320), recipe) is :refuted(found)
    and found.overflow == :product
}

// Constants near the ideal ones, so that many are right and many only just wrong.
fn near_miss(edit rng: random.Rng, numerator: Int, denominator: Int) -> Recipe {
  shift = rng.below(8)
  whole = rng.below(numerator / denominator + 1)
  multiplier = ((numerator - whole * denominator) << shift) / denominator + rng.below(2)
  Recipe {
    word: IntegerType { bits: 9, is_signed: rng.below(4) > 0 },
    product_words: 1 + rng.below(2),
    multiplier: number(multiplier),
    shift,
    addend: number(rng.below(1 << shift)),
    negative_addend: number(rng.below(1 << shift)),
    whole: number(whole),
    tie: number(if rng.below(3) == 0 { rng.below(1 << shift) / denominator } else { 0 }),
  }
}

test "the verdict is the one that trying every input gives" {
  rounding = each(Rounding.all)
  var rng = random.new(1), accepted = 0, refuted = 0
  for _ in 0..3000 {
    denominator = 1 + rng.below(12)
    numerator = rng.below(3 * denominator)
    low = rng.below(60) - 30
    problem = problem_of(numerator, denominator, rounding, low, low + rng.below(40))
    recipe = near_miss(edit rng, numerator, denominator)
    failures = model.failures(problem, recipe)
    verdict = judge(problem, recipe)
    if failures.is_empty() {
      expect verdict is :accepted(_)
      accepted += 1
    } else {
      expect verdict is :refuted(found) and failures.has(model.small(found.input))
      refuted += 1
    }
  }

  expect accepted > 200 and refuted > 200
}

test "so is the verdict on a signed product, in words that are small enough to overflow" {
  set_time_limit(120s)
  rounding = each(Rounding.all)
  var rng = random.new(6), accepted = 0, overflows = Set<Value>()
  for _ in 0..4000 {
    denominator = 1 + rng.below(6)
    numerator = rng.below(3 * denominator)
    word = IntegerType { bits: 1 + rng.below(7), is_signed: true }
    recipe = Recipe {
      ..near_miss(edit rng, numerator, denominator),
      word,
      product_words: 1 + rng.below(3),
      is_signed_product: true,
      has_sign_step: rng.below(2) == 0,
    }

    if recipe.misfit() is not none { continue }
    low = -rng.below(1 + (1 << (word.bits - 1)))
    high = low + rng.below(min(1 << rng.below(7), (1 << (word.bits - 1)) - low))
    problem = problem_of(numerator, denominator, rounding, low, high)
    failures = model.failures(problem, recipe)
    verdict = judge(problem, recipe)
    if failures.is_empty() {
      expect verdict is :accepted(_)
      accepted += 1
    } else {
      expect verdict is :refuted(found) and failures.has(model.small(found.input))
      if verdict is :refuted(refuted) and refuted.overflow is some(value) { overflows.add(value) }
    }
  }

  expect accepted > 200 and overflows.has_all(Set.of([Value.product, :multiple, :scaled]))
}

test "a signed product isn't accepted if only part of a line overflows" {
  // -43 * 3 is one too low for the word, until the sign step.
  recipe = Recipe { ..signed_recipe(8, 1, 1, 0), whole: number(2), has_sign_step: true }
  problem = problem_of(299, 100, :ceiling, -43, -1)
  expect judge(problem, Recipe { ..recipe, product_words: 2 }) is :accepted(_)
  expect judge(problem, recipe) is :refuted(found)
    and found.input == number(-43)
    and found.overflow == :unstepped
}

test "the verdict on a bias is the one that trying every input gives, even if only b overflows" {
  set_time_limit(120s)
  rounding = each(Rounding.all)
  var rng = random.new(8), accepted = 0, overflows = Set<Value>()
  for _ in 0..3000 {
    denominator = 2 + rng.below(12)
    numerator = rng.below(2 * denominator)
    word = IntegerType { bits: 1 + rng.below(6), is_signed: rng.below(2) == 0 }
    recipe = Recipe {
      ..near_miss(edit rng, numerator, denominator),
      word,
      product_words: 1 + rng.below(3),
      bias: number(1 + rng.below(denominator)),
    }

    if recipe.misfit() is not none { continue }
    low = model.small(word.range().low) + rng.below(1 << word.bits)
    high = min(low + rng.below(1 << rng.below(7)), model.small(word.range().high))
    problem = problem_of(numerator, denominator, rounding, low, high)
    failures = model.failures(problem, recipe)
    verdict = judge(problem, recipe)
    if failures.is_empty() {
      expect verdict is :accepted(_)
      accepted += 1
    } else {
      expect verdict is :refuted(found) and failures.has(model.small(found.input))
      if verdict is :refuted(refuted) and refuted.overflow is some(value) { overflows.add(value) }
    }
  }

  expect accepted > 50 and overflows.has_all(Set.of([Value.biased, :product, :scaled]))
}

test "a bias isn't accepted where b overflows, though the larger addend is" {
  recipe = plain_recipe(8, 2, 51, 9)
  problem = problem_of(1, 10, :floor, 0, 255)
  expect judge(problem, Recipe { ..recipe, addend: number(51) }) is :accepted(_)

  biased = Recipe { ..recipe, bias: number(1) }
  expect judge(problem_of(1, 10, :floor, 0, 254), biased) is :accepted(_)
  expect judge(problem, biased) is :refuted(found)
    and found.input == number(255)
    and found.overflow == :biased
}

test "a wrong answer is a better counterexample than an overflow of b that comes before it" {
  recipe = Recipe {
    ..plain_recipe(8, 2, 1, 8),
    word: IntegerType { bits: 8, is_signed: true },
    bias: number(200),
  }

  expect judge(problem_of(1, 100, :toward_zero, -100, -99), recipe) is :refuted(first)
    and first.input == number(-100)
    and first.overflow == :biased
  expect judge(problem_of(1, 100, :away_from_zero, -100, -1), recipe) is :refuted(found)
    and found.input == number(-1)
    and found.overflow is none
}

test "corners that hide a failure don't get a recipe accepted" {
  // These leave out 1029, which is the only input at which the recipe fails.
  Corners.locate.answer_next(Staircase {
    line: line_of(1, 0, 10),
    tight: between(0, 1030),
    loose: between(9, 1019),
  })

  expect judge(problem_of(1, 10, :floor, 0, 1030), plain_recipe(32, 1, 205, 11)) is :undecided
}

test "a failure outside the range isn't a counterexample" {
  Corners.locate.answer_next(Staircase {
    line: line_of(1, 0, 10),
    tight: between(0, 1020),
    loose: between(9, 1029),
  })

  expect judge(problem_of(1, 10, :floor, 0, 1028), plain_recipe(32, 1, 205, 11)) is :undecided
}
