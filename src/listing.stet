// Writes a recipe out as steps, in Python's syntax, with each value's width as its annotation.
import big { Integer }
import ./recipe { Recipe }
import ./words { IntegerType, two_to }

pub fn steps(recipe: Recipe) -> List<Text> {
  bits = recipe.word.bits
  double = IntegerType { bits: 2 * bits }
  var lines = List<Text>()
  if recipe.word.is_signed { lines.push("n: {recipe.type_of(:scaled)} = abs(x)") }

  if recipe.product_words == 3 {
    low = product_terms(recipe, constant => constant.magnitude.low_bits(bits).to_integer())
    high = product_terms(recipe, constant => constant.shr(bits))
    lines.push("low: {double} = {sum(low)}")
    lines.push("high: {double} = {sum(high + [shifted("low", bits)])}")
  } else {
    lines.push("t: {recipe.type_of(:product)} = {sum(product_terms(recipe, constant => constant))}")
  }

  (name, shift) = if recipe.product_words == 3 {
    ("high", recipe.shift - bits)
  } else {
    ("t", recipe.shift)
  }

  lines.push(
    "y: {recipe.type_of(:scaled)} = {sum(times(recipe, recipe.whole) + [shifted(name, shift)])}"
  )

  if not recipe.tie.is_zero() {
    rest = "{name} & {mask(shift)}"
    lines.push(
      if recipe.product_words == 3 {
        "rest: {double} = (({rest}) << {bits}) | (low & {mask(bits)})"
      } else {
        "rest: {recipe.type_of(:product)} = {rest}"
      }
    )
    lines.push("if rest < {literal(recipe.tie)}: y -= y & 1")
  }

  lines.push(if recipe.word.is_signed { "return -y if x < 0 else y" } else { "return y" })
  ["def scale(x: {recipe.word}) -> {recipe.word}:"] + lines.map(line => "    {line}")
}

// A shift or a choice binds more loosely than +, so it needs parentheses in a sum.
data Term { text: Text, is_loose: Bool = false }

fn sum(terms: [Term]) -> Text {
  match terms {
    [] => "0"
    [only] => only.text
    else => terms.map(term => if term.is_loose { "({term.text})" } else { term.text }).join(" + ")
  }
}

// The product's terms that aren't zero, using the given piece of each constant.
fn product_terms(recipe: Recipe, piece: fn(Integer) -> Integer) -> List<Term> {
  addend = piece(recipe.addend)
  negative_addend = piece(recipe.negative_addend)
  var terms = times(recipe, piece(recipe.multiplier))
  if recipe.word.is_signed and negative_addend != addend {
    terms.push(Term {
      text: "{literal(negative_addend)} if x < 0 else {literal(addend)}",
      is_loose: true,
    })
  } else if not addend.is_zero() {
    terms.push(Term { text: literal(addend) })
  }

  terms
}

fn times(recipe: Recipe, factor: Integer) -> List<Term> {
  magnitude = if recipe.word.is_signed { "n" } else { "x" }
  match factor.to_int() {
    some(0) => []
    some(1) => [Term { text: magnitude }]
    else => [Term { text: "{magnitude} * {literal(factor)}" }]
  }
}

fn shifted(name: Str, shift: Int) -> Term {
  if shift == 0 { Term { text: name } } else { Term { text: "{name} >> {shift}", is_loose: true } }
}

fn mask(bits: Size) -> Text { "0x{two_to(bits).sub_int(1).to_radix(16)}" }

fn literal(n: Integer) -> Text {
  if n.magnitude.bit_length() <= 16 { "{n}" } else { "0x{n.to_radix(16)}" }
}
