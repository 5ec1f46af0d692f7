// Follows a program one stage at a time, and says what its variables hold after each.
part of program

spec fn has_operand(variables: Variables, recipe: Recipe, x: Int) -> Bool {
  bits = recipe.word.bits
  recipe.word.holds(x)
    and variables.x == Variable { value: x, bits }
    and variables.get(operand_name(recipe)) == Variable { value: recipe.operand_at(x), bits }
}

// Whether there's what the multiplier multiplies too, which is the same unless there's a bias.
spec fn has_operands(variables: Variables, recipe: Recipe, x: Int) -> Bool {
  biased = Variable { value: recipe.biased_at(x), bits: recipe.word.bits }
  has_operand(variables, recipe, x)
    and recipe.fits(:biased, x)
    and variables.get(biased_name(recipe)) == biased
}

spec fn has_product(variables: Variables, recipe: Recipe, x: Int) -> Bool {
  bits = recipe.word.bits
  product = recipe.product_at(x)
  if recipe.product_words == 3 {
    variables.low.bits == 2 * bits
      and variables.low.value.floor_mod(power(2, bits)) == product.floor_mod(power(2, bits))
      and variables.high.value == product.floor_div(power(2, bits))
      and variables.high.bits == 2 * bits
  } else {
    variables.t.value == product and variables.t.bits == recipe.product_words * bits
  }
}

// Whether the terms make sense in the line and have this total, and overflow on the way unless
// `fit`.
spec fn add_up(terms: [Term], variables: Variables, line: Line, total: Int, fit: Bool) -> Bool {
  machine.total(terms, variables) == total
    and machine.widest(terms, variables) <= line.arithmetic.bits
    and machine.fits_throughout(terms, variables, line.arithmetic) == fit
    and every term in terms { machine.is_defined(term, variables, line) }
}

proof fn one_more_term(terms: [Term], term: Term, variables: Variables, arithmetic: IntegerType) {
  spec value = machine.value_of(term, variables)
  spec total = machine.total(terms, variables) + value
  claim machine.total(terms + [term], variables) == total
  claim machine.widest(terms + [term], variables)
    == max(machine.widest(terms, variables), machine.width_of(term, variables))
  claim machine.fits_throughout(terms + [term], variables, arithmetic)
    == (machine.fits_throughout(terms, variables, arithmetic)
      and arithmetic.holds(value)
      and arithmetic.holds(total))
}

// Whether the step sets this variable if everything fits, and otherwise overflows.
spec fn assigns(
  step: Step,
  variables: Variables,
  name: Name,
  variable: Variable,
  fit: Bool,
) -> Bool {
  if fit {
    machine.after_step(step, variables) returns next
      and next == variables.after_setting(name, variable)
  } else {
    machine.after_step(step, variables) fails :overflow
  }
}

// Whether the line has the recipe's signedness, and is at least a word wide.
spec fn suits(line: Line, recipe: Recipe) -> Bool {
  line.arithmetic.is_signed == recipe.is_signed_product and line.arithmetic.bits >= recipe.word.bits
}

proof fn times_multiplies(name: Name, factor: Natural, variables: Variables, line: Line) {
  require line.reads(variables.get(name)), variables.get(name).bits <= line.arithmetic.bits
  require line.takes(factor)

  spec multiple = variables.get(name).value * factor.value()
  claim add_up(times(name, factor), variables, line, multiple, line.arithmetic.holds(multiple))
}

proof fn terms_give_product(
  recipe: Recipe,
  multiplier: Natural,
  addend: Natural,
  negative_addend: Natural,
  variables: Variables,
  line: Line,
  x: Int,
) {
  require has_operands(variables, recipe, x), suits(line, recipe)
  require line.takes(multiplier), line.takes(addend), line.takes(negative_addend)

  spec multiple = recipe.biased_at(x) * multiplier.value()
  spec product = multiple + (if x < 0 { negative_addend } else { addend }).value()
  claim add_up(
    product_terms(recipe, multiplier, addend, negative_addend),
    variables,
    line,
    product,
    line.arithmetic.holds(multiple) and line.arithmetic.holds(product),
  )

  times_multiplies(biased_name(recipe), multiplier, variables, line)

  // Any addend comes next, as one constant or as a choice of two.
  one_more_term(
    times(biased_name(recipe), multiplier),
    :constant(addend),
    variables,
    line.arithmetic,
  )
  one_more_term(
    times(biased_name(recipe), multiplier),
    :by_sign(negative_addend, addend),
    variables,
    line.arithmetic,
  )
}

// A line that reads nothing wider than it assigns.
spec fn plain_line(target: IntegerType) -> Line { Line { target, arithmetic: target } }

proof fn product_step_is_right(recipe: Recipe, variables: Variables, x: Int) {
  require recipe.fits_machine(), recipe.product_words < 3, has_operands(variables, recipe, x)
  claim assigns(
    product_step(recipe),
    variables,
    :t,
    Variable { value: recipe.product_at(x), bits: recipe.product_words * recipe.word.bits },
    recipe.product_fits(x),
  )

  line = plain_line(recipe.type_of(:product))
  big.power_of_two_is_monotonic(recipe.word.bits, line.target.bits)
  terms_give_product(
    recipe, recipe.multiplier, recipe.addend, recipe.negative_addend, variables, line, x,
  )
}

// The product with just the lowest word of each constant.
spec fn low_part(recipe: Recipe, x: Int) -> Int {
  base = power(2, recipe.word.bits)
  recipe.biased_at(x) * (recipe.multiplier.value() % base) + recipe.addend_at(x) % base
}

// The low part holds the product's lowest word, and the high part the rest.
proof fn product_splits(base: Int, n: Int, multiplier: Int, addend: Int) {
  require base > 0, multiplier >= 0, addend >= 0

  spec product = n * multiplier + addend
  spec low = n * (multiplier % base) + addend % base
  spec high = n * (multiplier / base) + addend / base + low.floor_div(base)
  claim product.floor_div(base) == high and product.floor_mod(base) == low.floor_mod(base)

  // The low part's upper word is carried into the high part.
  prove product == high * base + low.floor_mod(base)
}

// An operand times some words, plus as many, fits in one more word.
proof fn fits_one_more_word(recipe: Recipe, x: Int, bits: Size, factor: Int, addend: Int) {
  require recipe.fits(:biased, x), bits <= 2 * recipe.word.bits
  require 0 <= factor < power(2, bits), 0 <= addend < power(2, bits)
  claim IntegerType { bits: recipe.word.bits + bits, is_signed: recipe.is_signed_product }.holds(
    recipe.biased_at(x) * factor + addend
  )

  big.exponents_add(2, recipe.word.bits, bits)
}

// A number fits in three words just if all but its lowest word fits in two.
proof fn upper_words_fit(recipe: Recipe, n: Int) {
  require recipe.product_words == 3
  claim double_word(recipe).holds(n.floor_div(power(2, recipe.word.bits)))
    == recipe.type_of(:product).holds(n)

  bits = recipe.word.bits
  big.exponents_add(2, bits, 2 * bits)
}

proof fn low_step_is_right(recipe: Recipe, variables: Variables, x: Int) {
  require has_operands(variables, recipe, x)

  spec low = Variable { value: low_part(recipe, x), bits: 2 * recipe.word.bits }
  claim assigns(low_step(recipe), variables, :low, low, true)
  claim double_word(recipe).holds(low.value)

  bits = recipe.word.bits
  base = power(2, bits)
  big.power_of_two_is_monotonic(bits, 2 * bits - 1)
  fits_one_more_word(recipe, x, bits, recipe.multiplier.value() % base, 0)
  fits_one_more_word(recipe, x, bits, recipe.multiplier.value() % base, recipe.addend_at(x) % base)
  terms_give_product(
    recipe,
    low_word(recipe.multiplier, bits),
    low_word(recipe.addend, bits),
    low_word(recipe.negative_addend, bits),
    variables,
    plain_line(double_word(recipe)),
    x,
  )
}

proof fn high_step_is_right(recipe: Recipe, variables: Variables, x: Int) {
  require recipe.fits_machine(), recipe.product_words == 3, has_operands(variables, recipe, x)
  require variables.low == Variable { value: low_part(recipe, x), bits: 2 * recipe.word.bits }
  require double_word(recipe).holds(variables.low.value)

  spec high = recipe.product_at(x).floor_div(power(2, recipe.word.bits))
  claim assigns(
    high_step(recipe),
    variables,
    :high,
    Variable { value: high, bits: 2 * recipe.word.bits },
    recipe.product_fits(x),
  )

  bits = recipe.word.bits
  base = power(2, bits)
  multiplier = high_words(recipe.multiplier, bits)
  addend = high_words(recipe.addend, bits)
  negative_addend = high_words(recipe.negative_addend, bits)
  big.exponents_add(2, bits, bits)
  big.power_of_two_is_monotonic(bits, 2 * bits - 1)
  upper_words_fit(recipe, recipe.addend.value())
  upper_words_fit(recipe, recipe.negative_addend.value())
  upper_words_fit(recipe, recipe.product_at(x))
  fits_one_more_word(recipe, x, bits, multiplier.value(), 0)
  fits_one_more_word(recipe, x, 2 * bits, recipe.multiplier.value(), 0)
  line = plain_line(double_word(recipe))
  terms_give_product(recipe, multiplier, addend, negative_addend, variables, line, x)
  terms = product_terms(recipe, multiplier, addend, negative_addend)
  one_more_term(terms, shifted(:low, bits), variables, line.arithmetic)
  product_splits(base, recipe.biased_at(x), recipe.multiplier.value(), recipe.addend_at(x))
}

proof fn product_steps_are_right(recipe: Recipe, variables: Variables, x: Int) {
  require recipe.fits_machine(), has_operands(variables, recipe, x)
  claim if recipe.product_fits(x) {
    machine.after_steps(product_steps(recipe), variables) returns next
      and has_operands(next, recipe, x)
      and has_product(next, recipe, x)
  } else {
    machine.after_steps(product_steps(recipe), variables) fails :overflow
  }

  if recipe.product_words == 3 {
    bits = recipe.word.bits
    base = power(2, bits)
    product_splits(base, recipe.biased_at(x), recipe.multiplier.value(), recipe.addend_at(x))
    low_step_is_right(recipe, variables, x)
    high_step_is_right(
      recipe,
      Variables { ..variables, low: Variable { value: low_part(recipe, x), bits: 2 * bits } },
      x,
    )
    runs_two(low_step(recipe), high_step(recipe), variables)
  } else {
    product_step_is_right(recipe, variables, x)
  }
}

proof fn runs_two(first: Step, second: Step, variables: Variables) {
  claim if machine.after_step(first, variables) returns middle
      and machine.after_step(second, middle) returns next {
    machine.after_steps([first, second], variables) == next
  }

  claim if machine.after_step(first, variables) returns middle
      and machine.after_step(second, middle) fails :overflow {
    machine.after_steps([first, second], variables) fails :overflow
  }
}

proof fn runs_in_turn(first: [Step], second: [Step], variables: Variables) {
  claim if machine.after_steps(first, variables) fails :overflow {
    machine.after_steps(first + second, variables) fails :overflow
  }

  claim if machine.after_steps(first, variables) returns middle {
    (if machine.after_steps(second, middle) returns next {
      machine.after_steps(first + second, variables) == next
    })
      and (if machine.after_steps(second, middle) fails :overflow {
        machine.after_steps(first + second, variables) fails :overflow
      })
  }

  if first.first() is some(step) and machine.after_step(step, variables) returns next {
    runs_in_turn(first[1..], second, next)
  }
}

// Shifting by two amounts in turn shifts out the same bits as shifting by both at once.
proof fn division_splits(n: Int, base: Int, upper: Int) {
  require base > 0, upper > 0
  claim n.floor_div(base * upper) == n.floor_div(base).floor_div(upper)
  claim n.floor_mod(base * upper) == n.floor_div(base).floor_mod(upper) * base + n.floor_mod(base)
}

proof fn scaled_step_is_right(recipe: Recipe, variables: Variables, x: Int) {
  require recipe.fits_machine(), recipe.product_fits(x)
  require has_operands(variables, recipe, x), has_product(variables, recipe, x)
  claim assigns(
    scaled_step(recipe),
    variables,
    :y,
    Variable { value: recipe.scaled_at(x), bits: recipe.word.bits },
    recipe.scaled_fits(x),
  )

  bits = recipe.word.bits
  line = Line { target: recipe.type_of(:scaled), arithmetic: recipe.type_of(:unstepped) }
  terms = times(operand_name(recipe), recipe.whole)
  big.power_of_two_is_monotonic(bits, 2 * bits - 1)
  times_multiplies(operand_name(recipe), recipe.whole, variables, line)
  one_more_term(terms, quotient(recipe), variables, line.arithmetic)
  one_more_term(terms + [quotient(recipe)], :sign_step, variables, line.arithmetic)
  if recipe.product_words == 3 {
    big.exponents_add(2, bits, recipe.shift - bits)
    upper_words_fit(recipe, recipe.product_at(x))
    division_splits(recipe.product_at(x), power(2, bits), power(2, recipe.shift - bits))
  }
}

proof fn rest_step_is_right(recipe: Recipe, variables: Variables, x: Int) {
  require recipe.fits_machine(), recipe.tie.value() > 0, has_product(variables, recipe, x)

  spec rest = recipe.product_at(x).floor_mod(power(2, recipe.shift))
  claim assigns(
    rest_step(recipe),
    variables,
    :rest,
    Variable { value: rest, bits: min(recipe.product_words, 2) * recipe.word.bits },
    true,
  )

  bits = recipe.word.bits
  if recipe.product_words == 3 {
    big.exponents_add(2, bits, recipe.shift - bits)
    division_splits(recipe.product_at(x), power(2, bits), power(2, recipe.shift - bits))
  }
}

proof fn tie_steps_are_right(recipe: Recipe, variables: Variables, x: Int) {
  require recipe.fits_machine(), has_product(variables, recipe, x)
  require variables.y.value == recipe.scaled_at(x), variables.y.bits > 0
  claim machine.after_steps(tie_steps(recipe), variables) returns next
    and next.y.value == recipe.evened_at(x)
    and next.y.bits > 0

  if recipe.tie.value() > 0 {
    big.power_of_two_is_monotonic(recipe.shift, min(recipe.product_words, 2) * recipe.word.bits)
    rest_step_is_right(recipe, variables, x)
    runs_two(rest_step(recipe), :round_to_even(recipe.tie), variables)
  }
}

spec fn at_start(word: Word, x: Int) -> Variables {
  Variables { x: Variable { value: x, bits: word.bits } }
}

proof fn magnitude_steps_are_right(recipe: Recipe, x: Int) {
  require recipe.word.holds(x)
  claim machine.after_steps(magnitude_steps(recipe), at_start(recipe.word, x)) returns next
    and has_operand(next, recipe, x)
}

proof fn bias_steps_are_right(recipe: Recipe, variables: Variables, x: Int) {
  require recipe.fits_machine(), has_operand(variables, recipe, x)
  claim if recipe.fits(:biased, x) {
    machine.after_steps(bias_steps(recipe), variables) returns next
      and has_operands(next, recipe, x)
  } else {
    machine.after_steps(bias_steps(recipe), variables) fails :overflow
  }

  one_more_term(
    [:variable(operand_name(recipe))],
    :constant(recipe.bias),
    variables,
    recipe.type_of(:biased),
  )
}

proof fn operand_steps_are_right(recipe: Recipe, x: Int) {
  require recipe.fits_machine(), recipe.word.holds(x)

  spec start = at_start(recipe.word, x)
  claim if recipe.fits(:biased, x) {
    machine.after_steps(operand_steps(recipe), start) returns next and has_operands(next, recipe, x)
  } else {
    machine.after_steps(operand_steps(recipe), start) fails :overflow
  }

  magnitude_steps_are_right(recipe, x)
  if machine.after_steps(magnitude_steps(recipe), start) returns with_operand {
    bias_steps_are_right(recipe, with_operand, x)
  }
}

proof fn steps_follow_recipe(program: Program, recipe: Recipe, x: Int) {
  require recipe.fits_machine(), recipe.word.holds(x)
  require program.word == recipe.word, program.restores_sign == recipe.takes_magnitude()
  require program.steps
    == operand_steps(recipe) + product_steps(recipe) + [scaled_step(recipe)] + tie_steps(recipe)
  claim follows(program, recipe, x)

  start = at_start(recipe.word, x)
  first = operand_steps(recipe)
  runs_in_turn(first, product_steps(recipe), start)
  runs_in_turn(first + product_steps(recipe), [scaled_step(recipe)], start)
  runs_in_turn(first + product_steps(recipe) + [scaled_step(recipe)], tie_steps(recipe), start)
  operand_steps_are_right(recipe, x)
  if machine.after_steps(first, start) returns with_operands {
    product_steps_are_right(recipe, with_operands, x)
    if machine.after_steps(product_steps(recipe), with_operands) returns with_product {
      scaled_step_is_right(recipe, with_product, x)
      if machine.after_step(scaled_step(recipe), with_product) returns with_scaled {
        tie_steps_are_right(recipe, with_scaled, x)
      }
    }
  }
}
