// Writes a recipe's program out in Python's syntax, with each value's width as its annotation.
import big { Integer }
import ./program { Program, Step, Term }
import ./recipe { Recipe }
import ./words { two_to }

pub fn steps(recipe: Recipe) -> List<Text> {
  proved require recipe.misfit() is none

  program = Program.of(recipe)
  ending: Text = if program.restores_sign { "return -y if x < 0 else y" } else { "return y" }
  body = program.steps.map(statement) + [ending]
  ["def scale(x: {program.word}) -> {program.word}:"] + body.map(line => "    {line}")
}

fn statement(step: Step) -> Text {
  match step {
    :assign(name, target, terms) => "{name.name}: {target} = {sum(terms)}"
    :round_to_even(tie) => "if rest < {literal(tie)}: y -= y & 1"
  }
}

fn sum(terms: [Term]) -> Text {
  match terms {
    [] => "0"
    [only] => expression(only)
    else => terms.map(operand).join(" + ")
  }
}

// A shift, a mask or a choice binds more loosely than +, so it needs parentheses in a sum.
fn operand(term: Term) -> Text {
  match term {
    :constant(_) | :magnitude | :variable(_) | :times(_, _) => expression(term)
    :by_sign(_, _) | :sign_step | :shifted(_, _) | :low_bits(_, _) | :joined(_, _) =>
      "({expression(term)})"
  }
}

fn expression(term: Term) -> Text {
  match term {
    :constant(value) => literal(value)
    :by_sign(if_negative, otherwise) => "{literal(if_negative)} if x < 0 else {literal(otherwise)}"
    :magnitude => "abs(x)"
    :sign_step => "1 if x < 0 else 0"
    :variable(name) => name.name
    :times(name, factor) => "{name.name} * {literal(factor)}"
    :shifted(name, shift) => "{name.name} >> {shift}"
    :low_bits(name, count) => "{name.name} & {mask(count)}"
    :joined(from_high, from_low) =>
      "((high & {mask(from_high)}) << {from_low}) | (low & {mask(from_low)})"
  }
}

fn mask(bits: Size) -> Text { "0x{two_to(bits).sub_int(1).to_radix(16)}" }

fn literal(n: Integer) -> Text {
  if n.magnitude.bit_length() <= 16 { "{n}" } else { "0x{n.to_radix(16)}" }
}
