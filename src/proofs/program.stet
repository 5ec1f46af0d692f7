// Follows a program one stage at a time, and says what its variables hold after each.
part of program

spec fn has_magnitude(variables: Variables, word: Word, x: Int) -> Bool {
  magnitude = if word.is_signed { variables.n } else { variables.x }
  word.holds(x) and variables.x.value == x and magnitude.value == max(x, -x) and magnitude.bits > 0
}

spec fn has_product(variables: Variables, recipe: Recipe, x: Int) -> Bool {
  bits = recipe.word.bits
  product = recipe.product_at(x)
  if recipe.product_words == 3 {
    variables.low.is_usable()
      and variables.low.value % power(2, bits) == product % power(2, bits)
      and variables.high.value == product / power(2, bits)
      and variables.high.bits == 2 * bits
  } else {
    variables.t.value == product and variables.t.bits == recipe.product_words * bits
  }
}

spec fn adds_up_to(terms: [Term], variables: Variables, bits: Int, total: Int) -> Bool {
  terms.sum(term => machine.value_of(term, variables)) == total
    and every term in terms { machine.is_defined(term, variables, bits) }
}

// Whether the step sets this variable to the value, or else overflows because it doesn't fit.
spec fn assigns(step: Step, variables: Variables, name: Name, bits: Int, value: Int) -> Bool {
  if value < power(2, bits) {
    machine.after_step(step, variables) returns next
      and next == variables.after_setting(name, Variable { value, bits })
  } else {
    machine.after_step(step, variables) fails :overflow
  }
}

proof fn times_multiplies(word: Word, factor: Natural, variables: Variables, bits: Int, x: Int) {
  require has_magnitude(variables, word, x), factor.value() < power(2, bits)
  claim adds_up_to(times(word, factor), variables, bits, max(x, -x) * factor.value())
}

proof fn terms_give_product(
  word: Word,
  multiplier: Natural,
  addend: Natural,
  negative_addend: Natural,
  variables: Variables,
  bits: Int,
  x: Int,
) {
  require has_magnitude(variables, word, x), multiplier.value() < power(2, bits)
  require addend.value() < power(2, bits), negative_addend.value() < power(2, bits)
  claim adds_up_to(
    product_terms(word, multiplier, addend, negative_addend),
    variables,
    bits,
    max(x, -x) * multiplier.value() + (if x < 0 { negative_addend } else { addend }).value(),
  )

  times_multiplies(word, multiplier, variables, bits, x)
}

proof fn product_step_is_right(recipe: Recipe, variables: Variables, x: Int) {
  require recipe.fits_machine(), recipe.product_words < 3, has_magnitude(variables, recipe.word, x)
  claim assigns(
    product_step(recipe),
    variables,
    :t,
    recipe.product_words * recipe.word.bits,
    recipe.product_at(x),
  )

  bits = recipe.product_words * recipe.word.bits
  terms_give_product(
    recipe.word, recipe.multiplier, recipe.addend, recipe.negative_addend, variables, bits, x,
  )
}

// The product with just the lowest word of each constant.
spec fn low_part(recipe: Recipe, x: Int) -> Int {
  base = power(2, recipe.word.bits)
  max(x, -x) * (recipe.multiplier.value() % base) + recipe.addend_at(x) % base
}

// The low part never overflows. It holds the product's lowest word, and the high part the rest.
proof fn product_splits(base: Int, n: Int, multiplier: Int, addend: Int) {
  require 0 <= n < base, multiplier >= 0, addend >= 0

  spec product = n * multiplier + addend
  spec low = n * (multiplier % base) + addend % base
  spec high = n * (multiplier / base) + addend / base + low / base
  claim 0 <= low < base * base
  claim product / base == high and product % base == low % base

  // The low part's upper word is carried into the high part.
  prove product == high * base + low % base
}

proof fn quotient_is_below(n: Int, divisor: Int, limit: Int) {
  require n >= 0, divisor > 0
  claim (n / divisor < limit) == (n < divisor * limit)
}

proof fn low_step_is_right(recipe: Recipe, variables: Variables, x: Int) {
  require has_magnitude(variables, recipe.word, x)
  claim assigns(low_step(recipe), variables, :low, 2 * recipe.word.bits, low_part(recipe, x))

  bits = recipe.word.bits
  big.power_of_two_is_monotonic(bits, 2 * bits)
  terms_give_product(
    recipe.word,
    low_word(recipe.multiplier, bits),
    low_word(recipe.addend, bits),
    low_word(recipe.negative_addend, bits),
    variables,
    2 * bits,
    x,
  )
}

proof fn high_step_is_right(recipe: Recipe, variables: Variables, x: Int) {
  require recipe.fits_machine(), recipe.product_words == 3, has_magnitude(variables, recipe.word, x)
  require variables.low.value == low_part(recipe, x), variables.low.bits == 2 * recipe.word.bits
  claim assigns(
    high_step(recipe),
    variables,
    :high,
    2 * recipe.word.bits,
    recipe.product_at(x) / power(2, recipe.word.bits),
  )

  bits = recipe.word.bits
  base = power(2, bits)
  big.exponents_add(2, bits, 2 * bits)
  big.power_of_two_is_monotonic(2 * bits, 3 * bits)
  quotient_is_below(recipe.multiplier.value(), base, power(2, 2 * bits))
  terms_give_product(
    recipe.word,
    high_words(recipe.multiplier, bits),
    high_words(recipe.addend, bits),
    high_words(recipe.negative_addend, bits),
    variables,
    2 * bits,
    x,
  )
  product_splits(base, max(x, -x), recipe.multiplier.value(), recipe.addend_at(x))
}

proof fn product_steps_are_right(recipe: Recipe, variables: Variables, x: Int) {
  require recipe.fits_machine(), has_magnitude(variables, recipe.word, x)
  claim if recipe.fits(:product, x) {
    machine.after_steps(product_steps(recipe), variables) returns next
      and has_magnitude(next, recipe.word, x)
      and has_product(next, recipe, x)
  } else {
    machine.after_steps(product_steps(recipe), variables) fails :overflow
  }

  if recipe.product_words == 3 {
    bits = recipe.word.bits
    base = power(2, bits)
    big.exponents_add(2, bits, bits)
    big.exponents_add(2, bits, 2 * bits)
    product_splits(base, max(x, -x), recipe.multiplier.value(), recipe.addend_at(x))
    quotient_is_below(recipe.product_at(x), base, power(2, 2 * bits))
    low_step_is_right(recipe, variables, x)
    high_step_is_right(
      recipe,
      Variables { ..variables, low: Variable { value: low_part(recipe, x), bits: 2 * bits } },
      x,
    )
    runs_two(low_step(recipe), high_step(recipe), variables)
  } else {
    product_step_is_right(recipe, variables, x)
    runs_one(product_step(recipe), variables)
  }
}

proof fn runs_one(step: Step, variables: Variables) {
  claim if machine.after_step(step, variables) returns next {
    machine.after_steps([step], variables) == next
  }

  claim if machine.after_step(step, variables) fails :overflow {
    machine.after_steps([step], variables) fails :overflow
  }
}

proof fn runs_two(first: Step, second: Step, variables: Variables) {
  claim if machine.after_step(first, variables) returns middle
      and machine.after_step(second, middle) returns next {
    machine.after_steps([first, second], variables) == next
  }

  claim if machine.after_step(first, variables) returns middle
      and machine.after_step(second, middle) fails :overflow {
    machine.after_steps([first, second], variables) fails :overflow
  }
}

proof fn runs_in_turn(first: [Step], second: [Step], variables: Variables) {
  claim if machine.after_steps(first, variables) fails :overflow {
    machine.after_steps(first + second, variables) fails :overflow
  }

  claim if machine.after_steps(first, variables) returns middle {
    (if machine.after_steps(second, middle) returns next {
      machine.after_steps(first + second, variables) == next
    })
      and (if machine.after_steps(second, middle) fails :overflow {
        machine.after_steps(first + second, variables) fails :overflow
      })
  }

  if first.first() is some(step) and machine.after_step(step, variables) returns next {
    runs_in_turn(first[1..], second, next)
  }
}

proof fn scaled_step_is_right(recipe: Recipe, variables: Variables, x: Int) {
  require recipe.fits_machine(),
    has_magnitude(variables, recipe.word, x),
    has_product(variables, recipe, x)
  claim assigns(scaled_step(recipe), variables, :y, recipe.word.bits, recipe.scaled_at(x))

  bits = recipe.word.bits
  times_multiplies(recipe.word, recipe.whole, variables, bits, x)
  if recipe.product_words == 3 {
    big.exponents_add(2, bits, recipe.shift - bits)
    big.division_by_product(recipe.product_at(x), power(2, bits), power(2, recipe.shift - bits))
  }
}

proof fn remainder_splits(n: Int, base: Int, upper: Int) {
  require n >= 0, base > 0, upper > 0
  claim n % (base * upper) == (n / base % upper) * base + n % base
}

proof fn rest_step_is_right(recipe: Recipe, variables: Variables, x: Int) {
  require recipe.fits_machine(), recipe.tie.value() > 0, has_product(variables, recipe, x)
  claim assigns(
    rest_step(recipe),
    variables,
    :rest,
    min(recipe.product_words, 2) * recipe.word.bits,
    recipe.product_at(x) % power(2, recipe.shift),
  )

  bits = recipe.word.bits
  if recipe.product_words == 3 {
    big.exponents_add(2, bits, recipe.shift - bits)
    remainder_splits(recipe.product_at(x), power(2, bits), power(2, recipe.shift - bits))
  }
}

proof fn tie_steps_are_right(recipe: Recipe, variables: Variables, x: Int) {
  require recipe.fits_machine(), has_product(variables, recipe, x)
  require variables.y.value == recipe.scaled_at(x), variables.y.bits > 0
  claim machine.after_steps(tie_steps(recipe), variables) returns next
    and next.y.value == recipe.magnitude_at(x)
    and next.y.bits > 0

  if recipe.tie.value() > 0 {
    big.power_of_two_is_monotonic(recipe.shift, min(recipe.product_words, 2) * recipe.word.bits)
    rest_step_is_right(recipe, variables, x)
    runs_two(rest_step(recipe), :round_to_even(recipe.tie), variables)
  }
}

spec fn at_start(word: Word, x: Int) -> Variables {
  Variables { x: Variable { value: x, bits: word.bits } }
}

proof fn magnitude_steps_are_right(word: Word, x: Int) {
  require word.holds(x)
  claim machine.after_steps(magnitude_steps(word), at_start(word, x)) returns next
    and has_magnitude(next, word, x)
}

proof fn steps_follow_recipe(program: Program, recipe: Recipe, x: Int) {
  require recipe.fits_machine(), recipe.word.holds(x)
  require program.word == recipe.word, program.restores_sign == recipe.word.is_signed
  require program.steps
    == magnitude_steps(recipe.word)
      + product_steps(recipe)
      + [scaled_step(recipe)]
      + tie_steps(recipe)
  claim follows(program, recipe, x)

  start = at_start(recipe.word, x)
  first = magnitude_steps(recipe.word)
  runs_in_turn(first, product_steps(recipe), start)
  runs_in_turn(first + product_steps(recipe), [scaled_step(recipe)], start)
  runs_in_turn(first + product_steps(recipe) + [scaled_step(recipe)], tie_steps(recipe), start)
  magnitude_steps_are_right(recipe.word, x)
  if machine.after_steps(first, start) returns with_magnitude {
    product_steps_are_right(recipe, with_magnitude, x)
    if machine.after_steps(product_steps(recipe), with_magnitude) returns with_product {
      scaled_step_is_right(recipe, with_product, x)
      runs_one(scaled_step(recipe), with_product)
      if machine.after_step(scaled_step(recipe), with_product) returns with_scaled {
        tie_steps_are_right(recipe, with_scaled, x)
      }
    }
  }
}
