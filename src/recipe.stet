// A multiply-and-shift recipe, and what a machine does with it. For an input x, it works out:
//
//     product = |x| * multiplier + (negative_addend if x < 0 else addend)
//     scaled  = |x| * whole + (product >> shift)
//     output  = scaled with the sign of x
//
// If the bits that were shifted out are less than `tie`, scaled is first rounded down to even.
import big { Integer, power }
import ./scaling { Natural }
import ./words { IntegerType, Word, two_to }

// One word is a plain multiplication, two a widening one, and three a pair of widening ones.
pub type ProductWords = Int where 1 <= it <= 3

pub data Recipe {
  word: Word,
  product_words: ProductWords,
  multiplier: Natural,
  shift: Size,
  addend: Natural,
  negative_addend: Natural,
  whole: Natural,
  tie: Natural,
}

pub table Value | description: Str {
  input         | "the input"
  product       | "the product"
  scaled        | "y"
  output        | "the result"
}

pub fn Recipe.type_of(self, value: Value) -> IntegerType {
  match value {
    :input | :output => @word
    :product => IntegerType { bits: @product_words * @word.bits }
    :scaled => IntegerType { bits: @word.bits }
  }
}

pub spec fn Recipe.addend_at(self, x: Int) -> Int {
  if x < 0 { @negative_addend.value() } else { @addend.value() }
}

pub spec fn Recipe.product_at(self, x: Int) -> Int {
  claim result >= 0

  max(x, -x) * @multiplier.value() + @addend_at(x)
}

pub spec fn Recipe.scaled_at(self, x: Int) -> Int {
  claim result >= 0

  max(x, -x) * @whole.value() + @product_at(x) / power(2, @shift)
}

pub spec fn Recipe.magnitude_at(self, x: Int) -> Int {
  scaled = @scaled_at(x)
  if @product_at(x) % power(2, @shift) < @tie.value() { scaled - scaled % 2 } else { scaled }
}

pub spec fn Recipe.value_at(self, value: Value, x: Int) -> Int {
  match value {
    :input => x
    :product => @product_at(x)
    :scaled => @scaled_at(x)
    :output => if x < 0 { -@magnitude_at(x) } else { @magnitude_at(x) }
  }
}

pub spec fn Recipe.fits(self, value: Value, x: Int) -> Bool {
  @type_of(value).holds(@value_at(value, x))
}

// No term of a sum is negative, so the terms fit if the sums do.
pub spec fn Recipe.all_fit(self, x: Int) -> Bool {
  @fits(:input, x) and @fits(:product, x) and @fits(:scaled, x) and @fits(:output, x)
}

// Works out one of the values exactly, whether or not it fits its type.
pub fn Recipe.compute(self, value: Value, x: Integer) -> Integer {
  claim result.value() == @value_at(value, x.value())

  match value {
    :input => x
    :product => @product(x)
    :scaled => @scaled(x)
    :output => if is_negative(x) { @magnitude(x).neg() } else { @magnitude(x) }
  }
}

fn is_negative(x: Integer) -> Bool { x.compare(Integer.from_int(0)) < 0 }

fn Recipe.product(self, x: Integer) -> Integer {
  claim result.value() == @product_at(x.value())

  x.abs().mul(@multiplier).add(if is_negative(x) { @negative_addend } else { @addend })
}

fn Recipe.scaled(self, x: Integer) -> Integer {
  claim result.value() == @scaled_at(x.value())

  x.abs().mul(@whole).add(@product(x).magnitude.shr(@shift).to_integer())
}

fn Recipe.magnitude(self, x: Integer) -> Integer {
  claim result.value() == @magnitude_at(x.value())

  scaled = @scaled(x)
  is_tie = @product(x).magnitude.low_bits(@shift).compare(@tie.magnitude) < 0
  if is_tie and scaled.magnitude.is_odd() { scaled.sub_int(1) } else { scaled }
}

pub fn Recipe.first_overflow(self, x: Integer) -> Value? {
  claim (result is none) == @all_fit(x.value())
  claim if result is some(value) { not @fits(value, x.value()) }

  for value in Value.all {
    if not @type_of(value).has(@compute(value, x)) { return value }
  }

  none
}

// Why a recipe can't be run at all, whatever the input.
pub table Misfit | message: Str {
  long_shift     | "the shift has to be less than the product's width"
  short_shift    | "a three-word product has to be shifted by at least a word"
  multiplier     | "the multiplier has to fit in a word, or in two for a three-word product"
  addend         | "an addend has to fit in the product"
  whole          | "the whole part has to fit in a word"
  tie            | "the tie threshold has to fit in the bits that are shifted out, which may be two words at most"
}

pub spec fn Recipe.fits_machine(self) -> Bool {
  bits = @word.bits
  @shift < @product_words * bits
    and (@product_words < 3 or @shift >= bits)
    and @multiplier.value() < power(2, if @product_words == 3 { 2 * bits } else { bits })
    and max(@addend.value(), @negative_addend.value()) < power(2, @product_words * bits)
    and @whole.value() < power(2, bits)
    and @tie.value() < power(2, @shift)
    and (@tie.value() == 0 or @shift <= 2 * bits)
}

pub fn Recipe.misfit(self) -> Misfit? {
  claim (result is none) == @fits_machine()

  product = @type_of(:product)
  multiplier = IntegerType { bits: max(1, @product_words - 1) * @word.bits }
  if @shift >= product.bits { return :long_shift }
  if @product_words == 3 and @shift < @word.bits { return :short_shift }
  if not multiplier.has(@multiplier) { return :multiplier }
  if not product.has(@addend) or not product.has(@negative_addend) { return :addend }
  if not @type_of(:scaled).has(@whole) { return :whole }
  if @tie.compare(two_to(@shift)) >= 0 { return :tie }
  if not @tie.is_zero() and @shift > 2 * @word.bits { return :tie }
  none
}
