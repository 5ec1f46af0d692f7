// Short ways for tests to write small numbers, ranges, lines, recipes and problems.
import big { Integer }
import ./ranges { Range }
import ./recipe { Recipe }
import ./scaling { Rounding, Scaling }
import ./staircase { Line }
import ./survey { Problem }
import ./words { IntegerType }

pub fn number(n: Int) -> Integer { Integer.from_int(n) }

pub fn between(low: Int, high: Int) -> Range { Range { low: number(low), high: number(high) } }

pub fn line_of(slope: Int, offset: Int, divisor: Int) -> Line {
  Line { slope: number(slope), offset: number(offset), divisor: number(divisor) }
}

// Just a multiplication and a shift, on unsigned inputs.
pub fn plain_recipe(bits: Int, product_words: Int, multiplier: Int, shift: Int) -> Recipe {
  Recipe {
    word: IntegerType { bits },
    product_words,
    multiplier: number(multiplier),
    shift,
    addend: number(0),
    negative_addend: number(0),
    whole: number(0),
    tie: number(0),
  }
}

// The same on signed inputs, which are multiplied as they are.
pub fn signed_recipe(bits: Int, product_words: Int, multiplier: Int, shift: Int) -> Recipe {
  Recipe {
    ..plain_recipe(bits, product_words, multiplier, shift),
    word: IntegerType { bits, is_signed: true },
    is_signed_product: true,
  }
}

pub fn problem_of(
  numerator: Int,
  denominator: Int,
  rounding: Rounding,
  low: Int,
  high: Int,
) -> Problem {
  scaling = Scaling { numerator: number(numerator), denominator: number(denominator), rounding }
  Problem { scaling, range: between(low, high) }
}
