import random
import ./helpers { number, plain_recipe, problem_of }
import ./model
import ./recipe { Recipe }
import ./scaling { Rounding }
import ./words { IntegerType }

test "division by ten gets the constants that compilers use" {
  problem = problem_of(1, 10, :floor, 0, 0xffff_ffff)
  expect find(problem, IntegerType { bits: 32 }, 3) is :found(accepted)
    and accepted.recipe == plain_recipe(32, 2, 0xcccc_cccd, 35)
  expect find(problem, IntegerType { bits: 32 }, 1) is :nothing
}

test "if the answers fit, a recipe is found, and is right for every input" {
  rounding = each(Rounding.all)
  var rng = random.new(2), found = 0
  for _ in 0..1000 {
    word = IntegerType { bits: 1 + rng.below(8), is_signed: rng.below(2) == 0 }
    least = model.small(word.range().low)
    most = model.small(word.range().high)
    low = if rng.below(2) == 0 { least } else { least + rng.below(most - least + 1) }
    high = if rng.below(2) == 0 { most } else { low + rng.below(most - low + 1) }
    denominator = 1 + rng.below(2 << rng.below(12))
    problem = problem_of(rng.below(2 * denominator + 3), denominator, rounding, low, high)
    answers = [low, high].map(x => model.answer(problem.scaling, x))
    finding = find(problem, word, 3)
    if answers.all(answer => least <= answer <= most) {
      expect finding is :found(accepted) and model.failures(problem, accepted.recipe).is_empty()
      found += 1
    } else {
      expect finding is :answer_overflows(_, _)
    }
  }

  expect found > 400
}

test "a fraction of at most one has a recipe for every 64-bit input" (
  a: u64,
  b: u64,
  rounding: Rounding,
  is_signed: Bool,
) {
  word = IntegerType { bits: 64, is_signed }
  numerator = Integer.from_i128(min(a, b))
  scaling = Scaling { numerator, denominator: Integer.from_i128(max(a, b)).add_int(1), rounding }
  expect find(Problem { scaling, range: word.range() }, word, 3) is :found(_)
}

// Fewer steps come first, and then a smaller shift.
fn rank(recipe: Recipe) -> (Int, Int) {
  steps = if not recipe.tie.is_zero() { 2 } else if not recipe.addend.is_zero() { 1 } else { 0 }
  (steps, recipe.shift)
}

// Tries every multiplier, shift, addend and tie threshold that a five-bit word has room for.
fn best_one_word_rank(problem: Problem) -> (Int, Int)? {
  var ranks = List<(Int, Int)>()
  for shift in 0..5 {
    for multiplier in 0..=1 << shift {
      for addend in 0..32 {
        for tie in 0..(if problem.scaling.has_even_ties() { 1 << shift } else { 1 }) {
          recipe = Recipe {
            ..plain_recipe(5, 1, multiplier, shift),
            addend: number(addend),
            tie: number(tie),
          }

          if model.failures(problem, recipe).is_empty() { ranks.push(rank(recipe)) }
        }
      }
    }
  }

  ranks.min()
}

test "the search misses no one-word recipe, and gives the simplest" {
  (numerator, denominator) = each((1, 3), (1, 6), (3, 10), (5, 6), (5, 7))
  problem = problem_of(
    numerator,
    denominator,
    each(:floor, :ceiling, :half_even),
    each(0, 3),
    each(5, 8, 11, 16),
  )
  finding = find(problem, IntegerType { bits: 5 }, 1)
  found_rank = if finding is :found(accepted) { some(rank(accepted.recipe)) } else { none }
  expect found_rank == best_one_word_rank(problem)
}

fn recipe_for(problem: Problem, word: Word) -> Recipe {
  :found(accepted) = find(problem, word, 3) else panic("the answers fit")
  accepted.recipe
}

test "a whole part is used only to keep the product narrow" {
  byte = IntegerType { bits: 8 }
  expect recipe_for(problem_of(3, 2, :floor, 0, 85), byte) == plain_recipe(8, 1, 3, 1)
  expect recipe_for(problem_of(3, 2, :floor, 0, 86), byte)
    == Recipe { ..plain_recipe(8, 1, 1, 1), whole: number(1) }
}

test "one addend serves both signs if it can" {
  // -1 alone would be right with no addend.
  recipe =
    recipe_for(problem_of(1, 4, :half_away, -1, 100), IntegerType { bits: 8, is_signed: true })
  expect recipe.addend == number(2) and recipe.negative_addend == number(2)
}

test "a candidate that's wrong, or is for another machine, isn't passed on" {
  Search.derive.answer_next(
    each(plain_recipe(32, 1, 204, 11), plain_recipe(64, 1, 205, 11), plain_recipe(32, 2, 205, 11))
  )
  expect find(problem_of(1, 10, :floor, 0, 1000), IntegerType { bits: 32 }, 1) is :unproved
}
