import random
import ./draw
import ./helpers { between, number, plain_recipe, problem_of, signed_recipe }
import ./model
import ./preference { Rank, rank }
import ./ranges { Range }
import ./scaling { Rounding }
import ./signed_preference
import ./words { IntegerType }

test "division by ten gets the constants that compilers use" {
  problem = problem_of(1, 10, :floor, 0, 0xffff_ffff)
  expect find(problem, IntegerType { bits: 32 }, 3) is :found(accepted)
    and accepted.recipe == plain_recipe(32, 2, 0xcccc_cccd, 35)
  expect find(problem, IntegerType { bits: 32 }, 1) is :nothing
}

test "if the answers fit, a recipe is found, and is right for every input" {
  rounding = each(Rounding.all)
  var rng = random.new(2), found = 0
  for _ in 0..1000 {
    word = draw.word(edit rng, max_bits: 8)
    least = model.small(word.range().low)
    most = model.small(word.range().high)
    range = draw.range_within(edit rng, least, most)
    (low, high) = (model.small(range.low), model.small(range.high))
    denominator = 1 + rng.below(2 << rng.below(12))
    problem = problem_of(rng.below(2 * denominator + 3), denominator, rounding, low, high)
    answers = [low, high].map(x => model.answer(problem.scaling, x))
    finding = find(problem, word, 3)
    if answers.all(answer => least <= answer <= most) {
      expect finding is :found(accepted) and model.failures(problem, accepted.recipe).is_empty()
      found += 1
      if word.is_signed {
        expect find(problem, word, 3, is_signed_product: true) is :found(signed)
          and model.failures(problem, signed.recipe).is_empty()
      }
    } else {
      expect finding is :answer_overflows(_, _)
    }
  }

  expect found > 400
}

test "a fraction of at most one has a recipe for every 64-bit input" (
  a: u64,
  b: u64,
  rounding: Rounding,
  is_signed: Bool,
) {
  word = IntegerType { bits: 64, is_signed }
  numerator = Integer.from_i128(min(a, b))
  scaling = Scaling { numerator, denominator: Integer.from_i128(max(a, b)).add_int(1), rounding }
  problem = Problem { scaling, range: word.range() }
  expect find(problem, word, 3) is :found(_)
  if is_signed {
    expect find(problem, word, 3, is_signed_product: true) is :found(_)
  }
}

// Every one-word addend with which the recipe is right for all these inputs.
fn right_addends(recipe: Recipe, scaling: Scaling, inputs: [Int]) -> List<Integer> {
  List.filled_by(1 << recipe.word.bits, number).filter(addend => {
    trial = Recipe { ..recipe, addend, negative_addend: addend }
    inputs.all(x => model.run(trial, x) == model.answer(scaling, x))
  })
}

// Tries every one-word recipe in which neither multiplication overflows.
fn best_one_word_rank(problem: Problem, word: Word) -> Rank? {
  low = model.small(problem.range.low)
  high = model.small(problem.range.high)
  inputs = List.filled_by(high - low + 1, at => low + at)
  largest_factor = ((1 << word.bits) - 1) / max(max(-low, high), 1)

  var ranks = List<Rank>()
  for whole in 0..=largest_factor {
    for multiplier in 0..=largest_factor {
      for shift in 0..word.bits {
        for tie in 0..1 << shift {
          recipe = Recipe {
            ..plain_recipe(word.bits, 1, multiplier, shift),
            word,
            whole: number(whole),
            tie: number(tie),
          }

          negative_addends = right_addends(recipe, problem.scaling, inputs.filter(x => x < 0))
          for addend in right_addends(recipe, problem.scaling, inputs.filter(x => x >= 0)) {
            for negative_addend in negative_addends {
              ranks.push(rank(Recipe { ..recipe, addend, negative_addend }))
            }
          }
        }
      }
    }
  }

  ranks.min()
}

fn found_rank(problem: Problem, word: Word, limit: ProductWords) -> Rank? {
  if find(problem, word, limit) is :found(accepted) { rank(accepted.recipe) } else { none }
}

test "the search misses no one-word recipe, and gives the simplest" {
  (numerator, denominator) = each((1, 3), (1, 6), (3, 10), (5, 6), (5, 7))
  problem = problem_of(
    numerator,
    denominator,
    each(:floor, :ceiling, :half_even),
    each(0, 3),
    each(5, 8, 11, 16),
  )
  word = IntegerType { bits: 5 }
  expect found_rank(problem, word, 1) == best_one_word_rank(problem, word)
}

test "the search gives the simplest one-word recipe for any rule, sign and size of fraction" {
  set_time_limit(120s)
  rounding = each(Rounding.all)
  word = IntegerType { bits: 5, is_signed: true }
  var rng = random.new(3)
  for _ in 0..100 {
    denominator = 1 + rng.below(20)
    low = rng.below(12) - 10
    high = low + 4 + rng.below(10)
    problem = problem_of(rng.below(3 * denominator), denominator, rounding, low, high)
    expect found_rank(problem, word, 1) == best_one_word_rank(problem, word)
  }
}

// The one known kind of request whose only one-word recipes are missed, which README.md describes.
// They have a tie step, and a whole part of one for a fraction below one.
fn is_known_miss(problem: Problem, word: Word) -> Bool {
  least = model.small(word.range().low)
  least < -1
    and problem.range == between(least, 1)
    and model.answer(problem.scaling, least) == least
    and model.answer(problem.scaling, 1) == 0
}

test "a one-word recipe whose whole part is above the fraction isn't found" {
  problem = problem_of(99, 100, :floor, -16, 1)
  word = IntegerType { bits: 5, is_signed: true }
  expect is_known_miss(problem, word) and best_one_word_rank(problem, word) is not none
  expect_preferred_recipes(problem, word)
}

// With each limit on the product's width, find has to rank with the best of all the recipes.
fn expect_preferred_recipes(problem: Problem, word: Word) {
  ranks = preference.possible_ranks(problem, word)
  for limit in 1..=3 {
    best = ranks.filter(possible => possible.product_words <= limit).min()
    expected: Rank? = if limit == 1 and is_known_miss(problem, word) { none } else { best }
    expect found_rank(problem, word, limit) == expected
  }
}

test "find gives the preferred recipe among all the widths that it may use" {
  set_time_limit(120s)
  rounding = each(Rounding.all)
  var rng = random.new(4)
  for _ in 0..200 {
    word = IntegerType { bits: 2 + rng.below(5), is_signed: rng.below(2) == 0 }
    expect_preferred_recipes(draw.solvable_problem(edit rng, rounding, word), word)
  }
}

// Random problems seldom need some of these kinds, so each has one of its own.
test "no kind of two-word recipe is missed" {
  set_time_limit(120s)
  (problem, bits, has_tie_step, has_whole, addends) = each(
    (problem_of(1, 3, :floor, 0, 15), 4, false, false, 0),
    (problem_of(1, 31, :floor, 0, 31), 5, false, false, 0),   // the longest shift
    (problem_of(15, 16, :floor, 0, 15), 4, false, false, 0),  // the largest multiplier
    (problem_of(1, 2, :half_away, 0, 15), 4, false, false, 1),
    (problem_of(1, 3, :ceiling, -4, 7), 4, false, false, 2),
    (problem_of(4, 3, :toward_zero, 0, 23), 5, false, true, 0),
    (problem_of(43, 42, :floor, 0, 61), 6, false, true, 0),     // the longest shift
    (problem_of(3, 2, :half_even, 15, 18), 5, false, true, 0),  // ties, but no tie step
    (problem_of(4, 3, :away_from_zero, 1, 11), 4, false, true, 1),
    (problem_of(40, 29, :ceiling, -11, 10), 5, false, true, 2),
    (problem_of(4, 5, :toward_zero, 0, 31), 5, true, false, 0),
    (problem_of(3, 6, :half_even, 8, 15), 4, true, false, 0),
    (problem_of(3, 5, :away_from_zero, 0, 13), 4, true, false, 1),
    (problem_of(1, 2, :half_even, 0, 15), 4, true, false, 1),
    (problem_of(8, 9, :floor, -13, 15), 5, true, false, 2),
    (problem_of(80, 47, :toward_zero, 0, 37), 6, true, true, 0),
    (problem_of(50, 31, :away_from_zero, -19, 19), 6, true, true, 1),
    (problem_of(17, 14, :half_even, 0, 51), 6, true, true, 1),
    (problem_of(25, 19, :floor, -11, 23), 6, true, true, 2),
  )
  word = IntegerType { bits, is_signed: problem.range.low.negative }
  expect found_rank(problem, word, 2) is some(found)
    and found == Rank { ..found, product_words: 2, has_tie_step, has_whole, addends }
  expect_preferred_recipes(problem, word)
}

test "a three-word product may be shifted by two whole words" {
  set_time_limit(120s)
  problem = problem_of(185, 202, :floor, 0, 127)
  word = IntegerType { bits: 7 }
  expect found_rank(problem, word, 3)?.shift == 14
  expect_preferred_recipes(problem, word)
}

// With each limit on the product's width, find has to give the very recipe that comes first.
fn expect_preferred_signed_recipes(problem: Problem, bits: Int) {
  word = IntegerType { bits, is_signed: true }
  for limit in 1..=3 {
    finding = find(problem, word, limit, is_signed_product: true)
    if signed_preference.best_recipe(problem, bits, limit) is some(best) {
      expect finding is :found(accepted) and accepted.recipe == best
    } else {
      expect finding is :nothing and limit < 3
    }
  }
}

test "with a signed product, find gives the preferred recipe, down to its constants" {
  set_time_limit(120s)
  rounding = each(Rounding.all)
  var rng = random.new(8)
  for _ in 0..150 {
    word = draw.signed_word(edit rng, max_bits: 6)
    expect_preferred_signed_recipes(draw.solvable_problem(edit rng, rounding, word), word.bits)
  }
}

test "no rare kind of recipe with a signed product is missed" {
  set_time_limit(120s)
  (problem, bits, product_words, has_tie_step, has_whole, addends, has_sign_step) = each(
    (problem_of(92, 140, :ceiling, -1, 3), 5, 1, false, false, 1, true),
    (problem_of(7, 5, :ceiling, -12, -1), 5, 2, false, true, 0, true),
    (problem_of(23, 14, :toward_zero, -10, 19), 6, 2, false, true, 1, true),
    (problem_of(19, 16, :away_from_zero, -6, 5), 4, 2, false, true, 2, false),
    (problem_of(54, 75, :floor, -8, 7), 4, 3, false, false, 0, false),
    (problem_of(74, 120, :toward_zero, -16, 9), 5, 3, false, false, 0, true),
    (problem_of(13, 17, :ceiling, -16, 15), 5, 3, false, false, 1, false),
    (problem_of(40, 64, :half_even, -8, 15), 5, 3, false, false, 2, false),
    (problem_of(4, 6, :toward_zero, -8, 1), 6, 1, true, false, 1, true),
    (problem_of(9, 8, :half_even, -2, 6), 4, 1, true, true, 0, true),
    (problem_of(333, 256, :ceiling, -3, 1), 3, 1, true, true, 2, false),
    (problem_of(15, 20, :half_even, -16, -3), 5, 2, true, false, 0, true),
    (problem_of(24, 31, :toward_zero, -16, 9), 5, 2, true, false, 1, true),
    (problem_of(14, 12, :half_even, -27, 26), 6, 2, true, true, 1, false),
    (problem_of(45, 26, :floor, -18, 18), 6, 2, true, true, 2, false),
    (problem_of(39, 60, :half_even, -64, 63), 7, 3, true, false, 1, false),
  )
  expect signed_preference.best_recipe(problem, bits, product_words) is some(best)
    and best.has_sign_step == has_sign_step
    and rank(best) == Rank { shift: best.shift, product_words, has_tie_step, has_whole, addends }
  expect_preferred_signed_recipes(problem, bits)
}

// Long words have too many recipes to try. So this takes what's found for a one-word product of
// each length, and keeps the ways of writing it for this word that check would accept.
fn rival_ranks(problem: Problem, word: Word) -> List<Rank> {
  var sources = List<Recipe>(), bits = 2 * word.bits
  while bits >= word.bits {
    :found(accepted) = find(problem, IntegerType { ..word, bits }, 1) else break
    sources.push(Recipe { ..accepted.recipe, word })

    // The same recipe would be found for every length that holds its product.
    bits = accepted.extremes(:product).high.magnitude.bit_length() - 1
  }

  var ranks = List<Rank>()
  for source in sources {
    slope = source.whole.shl(source.shift).add(source.multiplier)
    for whole in [number(0), slope.magnitude.shr(source.shift).to_integer()] {
      multiplier = slope.sub(whole.shl(source.shift))
      for product_words in 1..=3 {
        rival = Recipe { ..source, product_words, whole, multiplier }
        if verdict.judge(problem, rival) is :accepted(_) { ranks.push(rank(rival)) }
      }
    }
  }

  ranks
}

test "in a real word, no recipe from another word beats find's" {
  set_time_limit(120s)
  bits = each(16, 32, 64)
  var rng = random.new(5), kinds = Set<(Bool, Int)>()
  for _ in 0..80 {
    // The range is near where two words stop being enough, or where one does.
    denominator_bits = 4 + rng.below(bits / 2 - 4)
    range_bits = (bits - denominator_bits) / (1 + rng.below(2))
    denominator = 2 + 2 * rng.below(2 << denominator_bits)
    high = number(8 + rng.below(8)).shl(range_bits - 3)
    word = IntegerType { bits, is_signed: rng.below(2) == 0 }
    problem = Problem {
      scaling: Scaling {
        numerator: number(rng.below(3 * denominator)),
        denominator: number(denominator),
        rounding: Rounding.all[rng.below(Rounding.all.size)],
      },
      range: Range { low: if word.is_signed { high.neg() } else { number(0) }, high },
    }

    ranks = rival_ranks(problem, word)
    for limit in 1..=3 {
      best = ranks.filter(rival => rival.product_words <= limit).min() else continue
      expect found_rank(problem, word, limit) is some(found) and found <= best
      kinds.add((best.has_tie_step, best.product_words))
    }
  }

  expect kinds.has_all(Set.of([(false, 1), (false, 2), (false, 3), (true, 1), (true, 2)]))
}

fn recipe_for(problem: Problem, word: Word) -> Recipe {
  :found(accepted) = find(problem, word, 3) else panic("the answers fit")
  accepted.recipe
}

test "a whole part is used once it keeps the product narrow" {
  byte = IntegerType { bits: 8 }
  expect recipe_for(problem_of(3, 2, :floor, 0, 85), byte) == plain_recipe(8, 1, 3, 1)
  expect recipe_for(problem_of(3, 2, :floor, 0, 86), byte)
    == Recipe { ..plain_recipe(8, 1, 1, 1), whole: number(1) }
}

test "one addend serves both signs if it can" {
  // -1 alone would be right with no addend.
  recipe =
    recipe_for(problem_of(1, 4, :half_away, -1, 100), IntegerType { bits: 8, is_signed: true })
  expect recipe.addend == number(2) and recipe.negative_addend == number(2)
}

test "a candidate that's wrong, or is for another machine, isn't passed on" {
  Search.derive.answer_next(
    each(plain_recipe(32, 1, 204, 11), plain_recipe(64, 1, 205, 11), plain_recipe(32, 2, 205, 11))
  )
  expect find(problem_of(1, 10, :floor, 0, 1000), IntegerType { bits: 32 }, 1) is :unproved
}

test "an exact candidate isn't passed on if it has a tie step that wasn't asked for" {
  problem = problem_of(441, 480, :floor, 0, 8300)
  candidate = Recipe { ..plain_recipe(32, 1, 0x3accd, 18), tie: number(2) }
  expect verdict.judge(problem, candidate) is :accepted(_)

  Search.derive.answer_next(candidate)
  expect find(problem, candidate.word, 3) is :unproved
}

test "an exact candidate isn't passed on if its product isn't of the kind that was asked for" {
  is_signed_product = each(false, true)
  problem = problem_of(1, 4, :floor, 0, 100)
  candidate = Recipe { ..signed_recipe(8, 1, 1, 2), is_signed_product: not is_signed_product }
  expect verdict.judge(problem, candidate) is :accepted(_)

  Search.derive.answer_next(candidate)
  expect find(problem, candidate.word, 3, is_signed_product) is :unproved
}
