// What a multiply-and-shift recipe means. For an input x, it works out the variables that the user
// knows as b, t and y, which the code calls biased, product and scaled:
//
//     b = |x| + bias
//     t = b * multiplier + (negative_addend if x < 0 else addend)
//     y = |x| * whole + (t >> shift)
//
// If the bits that were shifted out are less than `tie`, y is then rounded down to even. The output
// is y with the sign of x.
//
// A recipe with a signed product multiplies x itself, in signed types. It has no bias, and no sign
// to restore:
//
//     t = x * multiplier + (negative_addend if x < 0 else addend)
//     y = x * whole + (t >> shift) + (1 if x < 0 else 0)
//
// That last term is the sign step, which is optional.
//
// This file defines those values, for claims to use. Its parts compute them, and say which
// constants a machine has room for.
part recipe/compute, recipe/limits

import big { Integer, power }
import ./scaling { Natural }
import ./words { IntegerType, Word, two_to }

// One word is a plain multiplication, two a widening one, and three a pair of widening ones.
pub type ProductWords = Int where 1 <= it <= 3

pub data Recipe {
  word: Word,
  product_words: ProductWords,
  multiplier: Natural,
  shift: Size,
  addend: Natural,
  negative_addend: Natural,
  whole: Natural,
  tie: Natural,
  bias: Natural = Integer.from_int(0),
  is_signed_product: Bool = false,
  has_sign_step: Bool = false,
}
  where word.is_signed or not is_signed_product,
    is_signed_product or not has_sign_step,
    bias.is_zero() or not is_signed_product

// Whether the recipe works on |x|, and so has a sign to restore.
pub fn Recipe.takes_magnitude(self) -> Bool { @word.is_signed and not @is_signed_product }

// A counterexample names the first of these that overflows. b is last, so that a bias fails as the
// larger addends that it comes to do, wherever they overflow.
pub type Value =
  | input       // x
  | product     // t
  | multiple    // t without its addend
  | scaled      // y before the tie step
  | whole_term  // the first term of y
  | unstepped   // y without its sign step
  | output      // what the recipe returns
  | biased      // b

pub fn Recipe.type_of(self, value: Value) -> IntegerType {
  is_signed = @is_signed_product
  match value {
    :input | :output => @word
    :product | :multiple => IntegerType { bits: @product_words * @word.bits, is_signed }
    :biased | :scaled => IntegerType { bits: @word.bits, is_signed }

    // y's line is as wide as the variable that it shifts, which has two words at most.
    :whole_term | :unstepped => IntegerType { bits: min(@product_words, 2) * @word.bits, is_signed }
  }
}

// What the whole part multiplies.
pub spec fn Recipe.operand_at(self, x: Int) -> Int {
  if x < 0 and not @is_signed_product { -x } else { x }
}

// What the multiplier multiplies.
pub spec fn Recipe.biased_at(self, x: Int) -> Int { @operand_at(x) + @bias.value() }

pub spec fn Recipe.addend_at(self, x: Int) -> Int {
  if x < 0 { @negative_addend.value() } else { @addend.value() }
}

pub spec fn Recipe.product_at(self, x: Int) -> Int {
  claim @is_signed_product or result >= 0

  @biased_at(x) * @multiplier.value() + @addend_at(x)
}

// y before the sign step.
pub spec fn Recipe.unstepped_at(self, x: Int) -> Int {
  claim @is_signed_product or result >= 0

  @operand_at(x) * @whole.value() + @product_at(x).floor_div(power(2, @shift))
}

pub spec fn Recipe.scaled_at(self, x: Int) -> Int {
  claim @is_signed_product or result >= 0

  @unstepped_at(x) + if @has_sign_step and x < 0 { 1 } else { 0 }
}

// y after the tie step.
pub spec fn Recipe.evened_at(self, x: Int) -> Int {
  scaled = @scaled_at(x)
  is_tie = @product_at(x).floor_mod(power(2, @shift)) < @tie.value()
  if is_tie { scaled - scaled.floor_mod(2) } else { scaled }
}

// How far the output is from zero on the input's side. A signed product may make that negative.
pub spec fn Recipe.magnitude_at(self, x: Int) -> Int {
  if x < 0 and @is_signed_product { -@evened_at(x) } else { @evened_at(x) }
}

pub spec fn Recipe.value_at(self, value: Value, x: Int) -> Int {
  match value {
    :input => x
    :biased => @biased_at(x)
    :product => @product_at(x)
    :multiple => @biased_at(x) * @multiplier.value()
    :scaled => @scaled_at(x)
    :whole_term => @operand_at(x) * @whole.value()
    :unstepped => @unstepped_at(x)
    :output => if x < 0 { -@magnitude_at(x) } else { @magnitude_at(x) }
  }
}

pub spec fn Recipe.fits(self, value: Value, x: Int) -> Bool {
  @type_of(value).holds(@value_at(value, x))
}

pub spec fn Recipe.all_fit(self, x: Int) -> Bool {
  @fits(:input, x)
    and @fits(:biased, x)
    and @product_fits(x)
    and @scaled_fits(x)
    and @fits(:output, x)
}

pub spec fn Recipe.product_fits(self, x: Int) -> Bool { @fits(:product, x) and @fits(:multiple, x) }

pub spec fn Recipe.scaled_fits(self, x: Int) -> Bool {
  @fits(:scaled, x) and @fits(:whole_term, x) and @fits(:unstepped, x)
}
