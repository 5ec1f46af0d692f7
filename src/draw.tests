// Draws small words, problems and recipes, for the tests that compare the program with a model.
import random { Rng }
import ./helpers { between, number }
import ./model
import ./ranges { Range }
import ./recipe { ProductWords, Recipe }
import ./scaling { Rounding, Scaling }
import ./survey { Problem }
import ./words { IntegerType, Word }

// Includes both ends.
pub fn int(edit rng: Rng, least: Int, most: Int) -> Int { least + rng.below(most - least + 1) }

pub fn word(edit rng: Rng, max_bits: Int) -> Word {
  IntegerType { bits: int(edit rng, 1, max_bits), is_signed: rng.below(2) == 0 }
}

pub fn signed_word(edit rng: Rng, max_bits: Int) -> Word {
  IntegerType { bits: int(edit rng, 1, max_bits), is_signed: true }
}

pub fn input(edit rng: Rng, word: Word) -> Int {
  int(edit rng, model.small(word.range().low), model.small(word.range().high))
}

// Each end is at its limit half the time, since that's where recipes are hardest to find.
pub fn range_within(edit rng: Rng, least: Int, most: Int) -> Range {
  low = if rng.below(2) == 0 { least } else { int(edit rng, least, most) }
  between(low, if rng.below(2) == 0 { most } else { int(edit rng, low, most) })
}

// A problem whose inputs and answers all fit the word.
pub fn solvable_problem(edit rng: Rng, rounding: Rounding, word: Word) -> Problem {
  denominator = 1 + rng.below(2 << rng.below(8))
  numerator = rng.below((1 + rng.below(3)) * denominator)
  least = model.small(word.range().low) * denominator / max(numerator, denominator)
  most = model.small(word.range().high) * denominator / max(numerator, denominator)
  Problem {
    scaling: Scaling { numerator: number(numerator), denominator: number(denominator), rounding },
    range: range_within(edit rng, least, most),
  }
}

// A fraction that's less than `below`, with a denominator between those two.
pub fn fraction(
  edit rng: Rng,
  rounding: Rounding,
  denominators: (Int, Int),
  below: Int,
) -> Scaling {
  denominator = int(edit rng, denominators.0, denominators.1)
  numerator = rng.below(below * denominator)
  Scaling { numerator: number(numerator), denominator: number(denominator), rounding }
}

// Which of the nearly right constants a test wants.
pub data Spread {
  max_shift: Int,
  max_product_words: ProductWords = 3,
  splits_whole: Bool = false,  // The multiplier may take over some of the fraction's whole part.
  has_small_addends: Bool = false,  // The addends leave the rounding to a bias.
  tie_odds: Int = 3,  // One recipe in this many may have a tie step.
}

// Constants near the ideal ones, so that many are right and many only just wrong. They may not fit
// the machine.
pub fn near_miss(edit rng: Rng, scaling: Scaling, word: Word, spread: Spread) -> Recipe {
  numerator = model.small(scaling.numerator)
  denominator = model.small(scaling.denominator)
  shift = int(edit rng, 0, spread.max_shift)
  own_whole = numerator / denominator
  whole = if spread.splits_whole { int(edit rng, 0, own_whole) } else { own_whole }
  multiplier = ((numerator - whole * denominator) << shift) / denominator + rng.below(2)
  addend_divisor = if spread.has_small_addends { denominator } else { 1 }
  may_tie = rng.below(spread.tie_odds) == 0
  Recipe {
    word,
    product_words: int(edit rng, 1, spread.max_product_words),
    multiplier: number(multiplier),
    shift,
    addend: number(rng.below(1 << shift) / addend_divisor),
    negative_addend: number(rng.below(1 << shift) / addend_divisor),
    whole: number(whole),
    tie: number(if may_tie { rng.below(1 << shift) / denominator } else { 0 }),
  }
}

// The same constants with a signed product, half the time with a sign step.
pub fn with_signed_product(edit rng: Rng, recipe: Recipe) -> Recipe {
  Recipe { ..recipe, is_signed_product: true, has_sign_step: rng.below(2) == 0 }
}

// The same constants with a bias, which is at most the denominator.
pub fn with_bias(edit rng: Rng, recipe: Recipe, scaling: Scaling) -> Recipe {
  Recipe { ..recipe, bias: number(int(edit rng, 1, model.small(scaling.denominator))) }
}
