// Works out a recipe's values with big integers. The claims hold this to the `_at` functions in
// recipe.stet, which are written apart from it so that one slip can't change both.
part of recipe

// Works out one of the values exactly, whether or not it fits its type.
pub fn Recipe.compute(self, value: Value, x: Integer) -> Integer {
  claim result.value() == @value_at(value, x.value())

  match value {
    :input => x
    :biased => @biased(x)
    :product => @product(x)
    :multiple => @biased(x).mul(@multiplier)
    :scaled => @scaled(x)
    :whole_term => @operand(x).mul(@whole)
    :unstepped => @unstepped(x)
    :output => if is_negative(x) and not @is_signed_product { @evened(x).neg() } else { @evened(x) }
  }
}

fn is_negative(x: Integer) -> Bool { x.compare(Integer.from_int(0)) < 0 }

fn Recipe.operand(self, x: Integer) -> Integer {
  claim result.value() == @operand_at(x.value())

  if @is_signed_product { x } else { x.abs() }
}

fn Recipe.biased(self, x: Integer) -> Integer {
  claim result.value() == @biased_at(x.value())

  @operand(x).add(@bias)
}

fn Recipe.product(self, x: Integer) -> Integer {
  claim result.value() == @product_at(x.value())

  @biased(x).mul(@multiplier).add(if is_negative(x) { @negative_addend } else { @addend })
}

fn Recipe.unstepped(self, x: Integer) -> Integer {
  claim result.value() == @unstepped_at(x.value())

  @operand(x).mul(@whole).add(@product(x).shr(@shift))
}

fn Recipe.scaled(self, x: Integer) -> Integer {
  claim result.value() == @scaled_at(x.value())

  @unstepped(x).add_int(if @has_sign_step and is_negative(x) { 1 } else { 0 })
}

fn Recipe.evened(self, x: Integer) -> Integer {
  claim result.value() == @evened_at(x.value())

  scaled = @scaled(x)
  product = @product(x)
  is_tie = product.sub(product.shr(@shift).shl(@shift)).compare(@tie) < 0
  if is_tie and scaled.magnitude.is_odd() { scaled.sub_int(1) } else { scaled }
}

pub fn Recipe.first_overflow(self, x: Integer) -> Value? {
  claim (result is none) == @all_fit(x.value())
  claim if result is some(value) { not @fits(value, x.value()) }

  for value in Value.all {
    if not @type_of(value).has(@compute(value, x)) { return value }
  }

  none
}
