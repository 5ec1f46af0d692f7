// A slow, plain model for small words, which tries every input. It calls none of the program's
// code.
import big { Integer }
import ./recipe { Recipe }
import ./scaling { Scaling }
import ./survey { Problem }

pub fn small(n: Integer) -> Int { n.to_int() else panic("the model is for small numbers") }

pub fn answer(scaling: Scaling, x: Int) -> Int {
  top = x * small(scaling.numerator)
  bottom = small(scaling.denominator)
  below = top.floor_div(bottom)
  twice_rest = 2 * (top - below * bottom)
  if twice_rest == 0 { return below }

  goes_up = match scaling.rounding {
    :floor => false
    :ceiling => true
    :toward_zero => x < 0
    :away_from_zero => x > 0
    _ if twice_rest != bottom => twice_rest > bottom
    :half_toward_zero => x < 0
    :half_away => x > 0
    :half_even => below % 2 != 0
  }

  if goes_up { below + 1 } else { below }
}

pub fn is_in_word(n: Int, bits: Int, is_signed: Bool) -> Bool {
  if is_signed { -(1 << bits) <= 2 * n < (1 << bits) } else { 0 <= n < (1 << bits) }
}

// The recipe's output, or none if anything overflows.
pub fn run(recipe: Recipe, x: Int) -> Int? {
  if recipe.is_signed_product { return run_signed(recipe, x) }

  bits = recipe.word.bits
  addend = small(if x < 0 { recipe.negative_addend } else { recipe.addend })
  b = x.abs() + small(recipe.bias)
  if b >> bits != 0 { return none }

  t = b * small(recipe.multiplier) + addend
  var y = x.abs() * small(recipe.whole) + (t >> recipe.shift)
  if t >> (bits * recipe.product_words) != 0 or y >> bits != 0 { return none }
  if (t & ((1 << recipe.shift) - 1)) < small(recipe.tie) { y -= y & 1 }
  if x < 0 { y = -y }
  if [x, y].all(n => is_in_word(n, bits, recipe.word.is_signed)) { y } else { none }
}

fn run_signed(recipe: Recipe, x: Int) -> Int? {
  bits = recipe.word.bits
  multiple = x * small(recipe.multiplier)
  t = multiple + small(if x < 0 { recipe.negative_addend } else { recipe.addend })
  if not [multiple, t].all(n => is_in_word(n, bits * recipe.product_words, true)) { return none }

  // y is worked out at the width of t, or of `high` for a three-word product.
  line_bits = if recipe.product_words == 1 { bits } else { 2 * bits }
  sign_step = if recipe.has_sign_step and x < 0 { 1 } else { 0 }
  var y = 0
  for term in [x * small(recipe.whole), t >> recipe.shift, sign_step] {
    y += term
    if not is_in_word(y, line_bits, true) { return none }
  }

  if not is_in_word(y, bits, true) { return none }
  if (t & ((1 << recipe.shift) - 1)) < small(recipe.tie) { y -= y & 1 }
  if [x, y].all(n => is_in_word(n, bits, true)) { y } else { none }
}

pub fn failures(problem: Problem, recipe: Recipe) -> List<Int> {
  var found = List<Int>()
  for x in small(problem.range.low)..=small(problem.range.high) {
    if run(recipe, x) != answer(problem.scaling, x) { found.push(x) }
  }

  found
}
