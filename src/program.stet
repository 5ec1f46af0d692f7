// A recipe as the lines that the user is shown. listing.stet only spells them out.
part proofs/program

import big { power }
import ./machine { Line, Variable, Variables }
import ./recipe { Recipe }
import ./scaling { Natural }
import ./words { IntegerType, Word }

// The input is x. The other variables are unsigned, except that with a signed product only `rest`
// is.
pub type Name = x | n | b | t | low | high | y | rest

pub type Term =
  | constant(Natural)
  | by_sign(if_negative: Natural, otherwise: Natural)
  | magnitude  // abs(x)
  | sign_step  // 1 if x < 0 else 0
  | variable(Name)
  | times(Name, factor: Natural)
  | shifted(Name, shift: Size)
  | low_bits(Name, count: Size)
  | joined(from_high: Size, from_low: Size)  // that many low bits of `high`, and then of `low`

pub type Step =
  | assign(Name, IntegerType, sum: List<Term>)
  | round_to_even(tie: Natural)  // if rest < tie: y -= y & 1

// Takes x and returns y, which gets the sign of x if `restores_sign` is set.
pub data Program { word: Word, steps: List<Step>, restores_sign: Bool }

// The lines give just what the recipe does, and overflow just where it does. So a proof or a
// counterexample for a recipe is one for its lines too.
pub spec fn follows(program: Program, recipe: Recipe, x: Int) -> Bool {
  if recipe.all_fit(x) {
    machine.run(program, x) returns output and output == recipe.value_at(:output, x)
  } else {
    machine.run(program, x) fails :overflow
  }
}

pub fn Program.of(recipe: Recipe) -> Program {
  proved require recipe.misfit() is none
  claim result.word == recipe.word
  claim every x in recipe.word.range().low.value()..=recipe.word.range().high.value() {
    follows(result, recipe, x)
  }

  steps = operand_steps(recipe) + product_steps(recipe) + [scaled_step(recipe)] + tie_steps(recipe)
  program = Program { word: recipe.word, steps, restores_sign: recipe.takes_magnitude() }
  prove every x in recipe.word.range().low.value()..=recipe.word.range().high.value() {
    follows(program, recipe, x)
  } by {
    steps_follow_recipe(program, recipe, x)
  }

  program
}

fn operand_steps(recipe: Recipe) -> List<Step> { magnitude_steps(recipe) + bias_steps(recipe) }

fn magnitude_steps(recipe: Recipe) -> List<Step> {
  if not recipe.takes_magnitude() { return [] }
  [:assign(:n, IntegerType { bits: recipe.word.bits }, [:magnitude])]
}

fn bias_steps(recipe: Recipe) -> List<Step> {
  if recipe.bias.is_zero() { return [] }
  [:assign(:b, recipe.type_of(:biased), [:variable(operand_name(recipe)), :constant(recipe.bias)])]
}

// No machine has a three-word product, so it's worked out in two parts of two words each.
fn product_steps(recipe: Recipe) -> List<Step> {
  if recipe.product_words == 3 {
    [low_step(recipe), high_step(recipe)]
  } else {
    [product_step(recipe)]
  }
}

fn product_step(recipe: Recipe) -> Step {
  terms = product_terms(recipe, recipe.multiplier, recipe.addend, recipe.negative_addend)
  :assign(:t, recipe.type_of(:product), terms)
}

fn low_step(recipe: Recipe) -> Step {
  bits = recipe.word.bits
  terms = product_terms(
    recipe,
    low_word(recipe.multiplier, bits),
    low_word(recipe.addend, bits),
    low_word(recipe.negative_addend, bits),
  )
  :assign(:low, double_word(recipe), terms)
}

fn double_word(recipe: Recipe) -> IntegerType {
  IntegerType { bits: 2 * recipe.word.bits, is_signed: recipe.is_signed_product }
}

fn low_word(constant: Natural, bits: Size) -> Natural {
  constant.magnitude.low_bits(bits).to_integer()
}

fn high_step(recipe: Recipe) -> Step {
  bits = recipe.word.bits
  terms = product_terms(
    recipe,
    high_words(recipe.multiplier, bits),
    high_words(recipe.addend, bits),
    high_words(recipe.negative_addend, bits),
  )
  :assign(:high, double_word(recipe), terms + [shifted(:low, bits)])
}

fn high_words(constant: Natural, bits: Size) -> Natural {
  constant.magnitude.shr(bits).to_integer()
}

fn scaled_step(recipe: Recipe) -> Step {
  var terms = times(operand_name(recipe), recipe.whole) + [quotient(recipe)]
  if recipe.has_sign_step { terms.push(:sign_step) }
  :assign(:y, recipe.type_of(:scaled), terms)
}

fn quotient(recipe: Recipe) -> Term {
  if recipe.product_words == 3 {
    shifted(:high, recipe.shift - recipe.word.bits)
  } else {
    shifted(:t, recipe.shift)
  }
}

fn tie_steps(recipe: Recipe) -> List<Step> {
  if recipe.tie.is_zero() { [] } else { [rest_step(recipe), :round_to_even(recipe.tie)] }
}

// Keeps the bits that were shifted out.
fn rest_step(recipe: Recipe) -> Step {
  bits = recipe.word.bits
  if recipe.product_words == 3 {
    :assign(:rest, IntegerType { bits: 2 * bits }, [:joined(recipe.shift - bits, bits)])
  } else {
    :assign(:rest, IntegerType { bits: recipe.type_of(:product).bits }, [
      :low_bits(:t, recipe.shift),
    ])
  }
}

// The terms of (operand + bias) * multiplier + addend that aren't zero.
fn product_terms(
  recipe: Recipe,
  multiplier: Natural,
  addend: Natural,
  negative_addend: Natural,
) -> List<Term> {
  var terms = times(biased_name(recipe), multiplier)
  if recipe.word.is_signed and negative_addend != addend {
    terms.push(:by_sign(negative_addend, addend))
  } else if not addend.is_zero() {
    terms.push(:constant(addend))
  }

  terms
}

fn times(name: Name, factor: Natural) -> List<Term> {
  match factor.to_int() {
    some(0) => []
    some(1) => [:variable(name)]
    else => [:times(name, factor)]
  }
}

fn operand_name(recipe: Recipe) -> Name {
  if recipe.takes_magnitude() { :n } else { :x }
}

fn biased_name(recipe: Recipe) -> Name {
  if recipe.bias.is_zero() { operand_name(recipe) } else { :b }
}

fn shifted(name: Name, shift: Size) -> Term {
  if shift == 0 { :variable(name) } else { :shifted(name, shift) }
}
