// The limits that a machine puts on a recipe's constants. `fits_machine` states them and `misfit`
// tests them. They're written apart, so that one slip can't change both.
part of recipe

// Why a recipe can't be run at all, whatever the input.
pub type Misfit = long_shift | short_shift | multiplier | addend | whole | tie | signed_type | bias

pub spec fn Recipe.fits_machine(self) -> Bool {
  bits = @word.bits
  @shift < @product_words * bits
    and (@product_words < 3 or @shift >= bits)
    and @multiplier.value() < power(2, if @product_words == 3 { 2 * bits } else { bits })
    and max(@addend.value(), @negative_addend.value()) < power(2, @product_words * bits)
    and @whole.value() < power(2, bits)
    and @tie.value() < power(2, @shift)
    and (@tie.value() == 0 or @shift <= 2 * bits)
    and (not @is_signed_product or @largest_constant() < power(2, @product_words * bits - 1))
    and @bias.value() < power(2, bits)
}

spec fn Recipe.largest_constant(self) -> Int {
  max(max(@multiplier.value(), @whole.value()), max(@addend.value(), @negative_addend.value()))
}

pub fn Recipe.misfit(self) -> Misfit? {
  claim (result is none) == @fits_machine()

  product = IntegerType { bits: @product_words * @word.bits }
  multiplier = IntegerType { bits: max(1, @product_words - 1) * @word.bits }
  if @shift >= product.bits { return :long_shift }
  if @product_words == 3 and @shift < @word.bits { return :short_shift }
  if not multiplier.has(@multiplier) { return :multiplier }
  if not product.has(@addend) or not product.has(@negative_addend) { return :addend }
  if not IntegerType { bits: @word.bits }.has(@whole) { return :whole }
  if @tie.compare(two_to(@shift)) >= 0 { return :tie }
  if not @tie.is_zero() and @shift > 2 * @word.bits { return :tie }
  if @is_signed_product and not @has_constants_in(@type_of(:product)) { return :signed_type }
  if not IntegerType { bits: @word.bits }.has(@bias) { return :bias }
  none
}

fn Recipe.has_constants_in(self, room: IntegerType) -> Bool {
  claim result == room.holds(@largest_constant())

  room.has(@multiplier) and room.has(@whole) and room.has(@addend) and room.has(@negative_addend)
}
