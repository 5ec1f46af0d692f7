import random
import ./helpers { number, plain_recipe, problem_of }
import ./model
import ./recipe { Recipe }
import ./scaling { Rounding }
import ./words { IntegerType }

test "division by ten gets the constants that compilers use" {
  problem = problem_of(1, 10, :floor, 0, 0xffff_ffff)
  expect find(problem, IntegerType { bits: 32 }, 3) is :found(accepted)
    and accepted.recipe == plain_recipe(32, 2, 0xcccc_cccd, 35)
  expect find(problem, IntegerType { bits: 32 }, 1) is :nothing
}

test "if the answers fit, a recipe is found, and is right for every input" {
  rounding = each(Rounding.all)
  var rng = random.new(2), found = 0
  for _ in 0..1000 {
    word = IntegerType { bits: 1 + rng.below(8), is_signed: rng.below(2) == 0 }
    least = model.small(word.range().low)
    most = model.small(word.range().high)
    low = if rng.below(2) == 0 { least } else { least + rng.below(most - least + 1) }
    high = if rng.below(2) == 0 { most } else { low + rng.below(most - low + 1) }
    denominator = 1 + rng.below(2 << rng.below(12))
    problem = problem_of(rng.below(2 * denominator + 3), denominator, rounding, low, high)
    answers = [low, high].map(x => model.answer(problem.scaling, x))
    finding = find(problem, word, 3)
    if answers.all(answer => least <= answer <= most) {
      expect finding is :found(accepted) and model.failures(problem, accepted.recipe).is_empty()
      found += 1
    } else {
      expect finding is :answer_overflows(_, _)
    }
  }

  expect found > 400
}

test "a fraction of at most one has a recipe for every 64-bit input" (
  a: u64,
  b: u64,
  rounding: Rounding,
  is_signed: Bool,
) {
  word = IntegerType { bits: 64, is_signed }
  numerator = Integer.from_i128(min(a, b))
  scaling = Scaling { numerator, denominator: Integer.from_i128(max(a, b)).add_int(1), rounding }
  expect find(Problem { scaling, range: word.range() }, word, 3) is :found(_)
}

// No tie step comes first, then no whole part, then fewer addends, and then a smaller shift.
fn rank(recipe: Recipe) -> (Bool, Bool, Int, Int) {
  addends = if recipe.addend != recipe.negative_addend {
    2
  } else if recipe.addend.is_zero() {
    0
  } else {
    1
  }

  (not recipe.tie.is_zero(), not recipe.whole.is_zero(), addends, recipe.shift)
}

// Every one-word addend with which the recipe is right for all these inputs.
fn right_addends(recipe: Recipe, scaling: Scaling, inputs: [Int]) -> List<Integer> {
  List.filled_by(1 << recipe.word.bits, number).filter(addend => {
    trial = Recipe { ..recipe, addend, negative_addend: addend }
    inputs.all(x => model.run(trial, x) == model.answer(scaling, x))
  })
}

// Tries every one-word recipe in which neither multiplication overflows.
fn best_one_word_rank(problem: Problem, word: Word) -> (Bool, Bool, Int, Int)? {
  low = model.small(problem.range.low)
  high = model.small(problem.range.high)
  inputs = List.filled_by(high - low + 1, at => low + at)
  largest_factor = ((1 << word.bits) - 1) / max(max(-low, high), 1)

  var ranks = List<(Bool, Bool, Int, Int)>()
  for whole in 0..=largest_factor {
    for multiplier in 0..=largest_factor {
      for shift in 0..word.bits {
        for tie in 0..1 << shift {
          recipe = Recipe {
            ..plain_recipe(word.bits, 1, multiplier, shift),
            word,
            whole: number(whole),
            tie: number(tie),
          }

          negative_addends = right_addends(recipe, problem.scaling, inputs.filter(x => x < 0))
          for addend in right_addends(recipe, problem.scaling, inputs.filter(x => x >= 0)) {
            for negative_addend in negative_addends {
              ranks.push(rank(Recipe { ..recipe, addend, negative_addend }))
            }
          }
        }
      }
    }
  }

  ranks.min()
}

fn found_one_word_rank(problem: Problem, word: Word) -> (Bool, Bool, Int, Int)? {
  if find(problem, word, 1) is :found(accepted) { rank(accepted.recipe) } else { none }
}

test "the search misses no one-word recipe, and gives the simplest" {
  (numerator, denominator) = each((1, 3), (1, 6), (3, 10), (5, 6), (5, 7))
  problem = problem_of(
    numerator,
    denominator,
    each(:floor, :ceiling, :half_even),
    each(0, 3),
    each(5, 8, 11, 16),
  )
  word = IntegerType { bits: 5 }
  expect found_one_word_rank(problem, word) == best_one_word_rank(problem, word)
}

test "that holds for every rule, with negative inputs, and for fractions above one" {
  set_time_limit(120s)
  rounding = each(Rounding.all)
  word = IntegerType { bits: 5, is_signed: true }
  var rng = random.new(3)
  for _ in 0..100 {
    denominator = 1 + rng.below(20)
    low = rng.below(12) - 10
    high = low + 4 + rng.below(10)
    problem = problem_of(rng.below(3 * denominator), denominator, rounding, low, high)
    expect found_one_word_rank(problem, word) == best_one_word_rank(problem, word)
  }
}

fn recipe_for(problem: Problem, word: Word) -> Recipe {
  :found(accepted) = find(problem, word, 3) else panic("the answers fit")
  accepted.recipe
}

test "a whole part is used once it keeps the product narrow" {
  byte = IntegerType { bits: 8 }
  expect recipe_for(problem_of(3, 2, :floor, 0, 85), byte) == plain_recipe(8, 1, 3, 1)
  expect recipe_for(problem_of(3, 2, :floor, 0, 86), byte)
    == Recipe { ..plain_recipe(8, 1, 1, 1), whole: number(1) }
}

test "one addend serves both signs if it can" {
  // -1 alone would be right with no addend.
  recipe =
    recipe_for(problem_of(1, 4, :half_away, -1, 100), IntegerType { bits: 8, is_signed: true })
  expect recipe.addend == number(2) and recipe.negative_addend == number(2)
}

test "a candidate that's wrong, or is for another machine, isn't passed on" {
  Search.derive.answer_next(
    each(plain_recipe(32, 1, 204, 11), plain_recipe(64, 1, 205, 11), plain_recipe(32, 2, 205, 11))
  )
  expect find(problem_of(1, 10, :floor, 0, 1000), IntegerType { bits: 32 }, 1) is :unproved
}

test "an exact candidate isn't passed on if it has a tie step that wasn't asked for" {
  problem = problem_of(441, 480, :floor, 0, 8300)
  candidate = Recipe { ..plain_recipe(32, 1, 0x3accd, 18), tie: number(2) }
  expect verdict.judge(problem, candidate) is :accepted(_)

  Search.derive.answer_next(candidate)
  expect find(problem, candidate.word, 3) is :unproved
}
