// What a multiply-and-shift recipe means. For an input x, it works out the variables that the user
// knows as b, t and y, which the code calls biased, product and scaled:
//
//     b = |x| + bias
//     t = b * multiplier + (negative_addend if x < 0 else addend)
//     y = |x| * whole + (t >> shift)
//
// If the bits that were shifted out are less than `tie`, y is then rounded down to even. The output
// is y with the sign of x.
//
// A recipe with a signed product multiplies x itself, in signed types. It has no bias, and no sign
// to restore:
//
//     t = x * multiplier + (negative_addend if x < 0 else addend)
//     y = x * whole + (t >> shift) + (1 if x < 0 else 0)
//
// That last term is the sign step, which is optional.
import big { Integer, power }
import ./scaling { Natural }
import ./words { IntegerType, Word, two_to }

// One word is a plain multiplication, two a widening one, and three a pair of widening ones.
pub type ProductWords = Int where 1 <= it <= 3

pub data Recipe {
  word: Word,
  product_words: ProductWords,
  multiplier: Natural,
  shift: Size,
  addend: Natural,
  negative_addend: Natural,
  whole: Natural,
  tie: Natural,
  bias: Natural = Integer.from_int(0),
  is_signed_product: Bool = false,
  has_sign_step: Bool = false,
}
  where word.is_signed or not is_signed_product,
    is_signed_product or not has_sign_step,
    bias.is_zero() or not is_signed_product

// Whether the recipe works on |x|, and so has a sign to restore.
pub fn Recipe.takes_magnitude(self) -> Bool { @word.is_signed and not @is_signed_product }

// A counterexample names the first of these that overflows. b is last, so that a bias fails as the
// larger addends that it comes to do, wherever they overflow.
pub type Value =
  | input       // x
  | product     // t
  | multiple    // t without its addend
  | scaled      // y before the tie step
  | whole_term  // the first term of y
  | unstepped   // y without its sign step
  | output      // what the recipe returns
  | biased      // b

pub fn Recipe.type_of(self, value: Value) -> IntegerType {
  is_signed = @is_signed_product
  match value {
    :input | :output => @word
    :product | :multiple => IntegerType { bits: @product_words * @word.bits, is_signed }
    :biased | :scaled => IntegerType { bits: @word.bits, is_signed }

    // y's line is as wide as the variable that it shifts, which has two words at most.
    :whole_term | :unstepped => IntegerType { bits: min(@product_words, 2) * @word.bits, is_signed }
  }
}

// What the whole part multiplies.
pub spec fn Recipe.operand_at(self, x: Int) -> Int {
  if x < 0 and not @is_signed_product { -x } else { x }
}

// What the multiplier multiplies.
pub spec fn Recipe.biased_at(self, x: Int) -> Int { @operand_at(x) + @bias.value() }

pub spec fn Recipe.addend_at(self, x: Int) -> Int {
  if x < 0 { @negative_addend.value() } else { @addend.value() }
}

pub spec fn Recipe.product_at(self, x: Int) -> Int {
  claim @is_signed_product or result >= 0

  @biased_at(x) * @multiplier.value() + @addend_at(x)
}

// y before the sign step.
pub spec fn Recipe.unstepped_at(self, x: Int) -> Int {
  claim @is_signed_product or result >= 0

  @operand_at(x) * @whole.value() + @product_at(x).floor_div(power(2, @shift))
}

pub spec fn Recipe.scaled_at(self, x: Int) -> Int {
  claim @is_signed_product or result >= 0

  @unstepped_at(x) + if @has_sign_step and x < 0 { 1 } else { 0 }
}

// y after the tie step.
pub spec fn Recipe.evened_at(self, x: Int) -> Int {
  scaled = @scaled_at(x)
  is_tie = @product_at(x).floor_mod(power(2, @shift)) < @tie.value()
  if is_tie { scaled - scaled.floor_mod(2) } else { scaled }
}

// How far the output is from zero on the input's side. A signed product may make that negative.
pub spec fn Recipe.magnitude_at(self, x: Int) -> Int {
  if x < 0 and @is_signed_product { -@evened_at(x) } else { @evened_at(x) }
}

pub spec fn Recipe.value_at(self, value: Value, x: Int) -> Int {
  match value {
    :input => x
    :biased => @biased_at(x)
    :product => @product_at(x)
    :multiple => @biased_at(x) * @multiplier.value()
    :scaled => @scaled_at(x)
    :whole_term => @operand_at(x) * @whole.value()
    :unstepped => @unstepped_at(x)
    :output => if x < 0 { -@magnitude_at(x) } else { @magnitude_at(x) }
  }
}

pub spec fn Recipe.fits(self, value: Value, x: Int) -> Bool {
  @type_of(value).holds(@value_at(value, x))
}

pub spec fn Recipe.all_fit(self, x: Int) -> Bool {
  @fits(:input, x)
    and @fits(:biased, x)
    and @product_fits(x)
    and @scaled_fits(x)
    and @fits(:output, x)
}

pub spec fn Recipe.product_fits(self, x: Int) -> Bool { @fits(:product, x) and @fits(:multiple, x) }

pub spec fn Recipe.scaled_fits(self, x: Int) -> Bool {
  @fits(:scaled, x) and @fits(:whole_term, x) and @fits(:unstepped, x)
}

// Works out one of the values exactly, whether or not it fits its type.
pub fn Recipe.compute(self, value: Value, x: Integer) -> Integer {
  claim result.value() == @value_at(value, x.value())

  match value {
    :input => x
    :biased => @biased(x)
    :product => @product(x)
    :multiple => @biased(x).mul(@multiplier)
    :scaled => @scaled(x)
    :whole_term => @operand(x).mul(@whole)
    :unstepped => @unstepped(x)
    :output => if is_negative(x) and not @is_signed_product { @evened(x).neg() } else { @evened(x) }
  }
}

fn is_negative(x: Integer) -> Bool { x.compare(Integer.from_int(0)) < 0 }

fn Recipe.operand(self, x: Integer) -> Integer {
  claim result.value() == @operand_at(x.value())

  if @is_signed_product { x } else { x.abs() }
}

fn Recipe.biased(self, x: Integer) -> Integer {
  claim result.value() == @biased_at(x.value())

  @operand(x).add(@bias)
}

fn Recipe.product(self, x: Integer) -> Integer {
  claim result.value() == @product_at(x.value())

  @biased(x).mul(@multiplier).add(if is_negative(x) { @negative_addend } else { @addend })
}

fn Recipe.unstepped(self, x: Integer) -> Integer {
  claim result.value() == @unstepped_at(x.value())

  @operand(x).mul(@whole).add(@product(x).shr(@shift))
}

fn Recipe.scaled(self, x: Integer) -> Integer {
  claim result.value() == @scaled_at(x.value())

  @unstepped(x).add_int(if @has_sign_step and is_negative(x) { 1 } else { 0 })
}

fn Recipe.evened(self, x: Integer) -> Integer {
  claim result.value() == @evened_at(x.value())

  scaled = @scaled(x)
  product = @product(x)
  is_tie = product.sub(product.shr(@shift).shl(@shift)).compare(@tie) < 0
  if is_tie and scaled.magnitude.is_odd() { scaled.sub_int(1) } else { scaled }
}

pub fn Recipe.first_overflow(self, x: Integer) -> Value? {
  claim (result is none) == @all_fit(x.value())
  claim if result is some(value) { not @fits(value, x.value()) }

  for value in Value.all {
    if not @type_of(value).has(@compute(value, x)) { return value }
  }

  none
}

// Why a recipe can't be run at all, whatever the input.
pub type Misfit = long_shift | short_shift | multiplier | addend | whole | tie | signed_type | bias

pub spec fn Recipe.fits_machine(self) -> Bool {
  bits = @word.bits
  @shift < @product_words * bits
    and (@product_words < 3 or @shift >= bits)
    and @multiplier.value() < power(2, if @product_words == 3 { 2 * bits } else { bits })
    and max(@addend.value(), @negative_addend.value()) < power(2, @product_words * bits)
    and @whole.value() < power(2, bits)
    and @tie.value() < power(2, @shift)
    and (@tie.value() == 0 or @shift <= 2 * bits)
    and (not @is_signed_product or @largest_constant() < power(2, @product_words * bits - 1))
    and @bias.value() < power(2, bits)
}

spec fn Recipe.largest_constant(self) -> Int {
  max(max(@multiplier.value(), @whole.value()), max(@addend.value(), @negative_addend.value()))
}

pub fn Recipe.misfit(self) -> Misfit? {
  claim (result is none) == @fits_machine()

  product = IntegerType { bits: @product_words * @word.bits }
  multiplier = IntegerType { bits: max(1, @product_words - 1) * @word.bits }
  if @shift >= product.bits { return :long_shift }
  if @product_words == 3 and @shift < @word.bits { return :short_shift }
  if not multiplier.has(@multiplier) { return :multiplier }
  if not product.has(@addend) or not product.has(@negative_addend) { return :addend }
  if not IntegerType { bits: @word.bits }.has(@whole) { return :whole }
  if @tie.compare(two_to(@shift)) >= 0 { return :tie }
  if not @tie.is_zero() and @shift > 2 * @word.bits { return :tie }
  if @is_signed_product and not @has_constants_in(@type_of(:product)) { return :signed_type }
  if not IntegerType { bits: @word.bits }.has(@bias) { return :bias }
  none
}

fn Recipe.has_constants_in(self, room: IntegerType) -> Bool {
  claim result == room.holds(@largest_constant())

  room.has(@multiplier) and room.has(@whole) and room.has(@addend) and room.has(@negative_addend)
}
