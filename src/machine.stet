// What a program's lines mean. Only claims use this, and it knows nothing about recipes.
import big { power }
import ./program { Name, Program, Step, Term }
import ./scaling { Natural }
import ./words { IntegerType }

pub type Fault =
  | overflow
  | undefined  // A variable has no value yet, or a constant or a shift is too wide for its line.

// A variable has no bits until it's assigned.
pub spec data Variable { value: Int = 0, bits: Size = 0 }

pub spec data Variables {
  x: Variable,
  n: Variable = Variable {},
  b: Variable = Variable {},
  t: Variable = Variable {},
  low: Variable = Variable {},
  high: Variable = Variable {},
  y: Variable = Variable {},
  rest: Variable = Variable {},
}

pub spec fn Variables.get(self, name: Name) -> Variable {
  match name {
    :x => @x
    :n => @n
    :b => @b
    :t => @t
    :low => @low
    :high => @high
    :y => @y
    :rest => @rest
  }
}

pub spec fn Variables.after_setting(self, name: Name, variable: Variable) -> Variables {
  match name {
    :x => Variables { ..self, x: variable }
    :n => Variables { ..self, n: variable }
    :b => Variables { ..self, b: variable }
    :t => Variables { ..self, t: variable }
    :low => Variables { ..self, low: variable }
    :high => Variables { ..self, high: variable }
    :y => Variables { ..self, y: variable }
    :rest => Variables { ..self, rest: variable }
  }
}

// The width of the widest variable that a term reads.
pub spec fn width_of(term: Term, variables: Variables) -> Size {
  match term {
    :constant(_) => 0
    :by_sign(_, _) | :magnitude | :sign_step => variables.x.bits
    :variable(name) | :times(name, _) | :shifted(name, _) | :low_bits(name, _) =>
      variables.get(name).bits
    :joined(_, _) => max(variables.high.bits, variables.low.bits)
  }
}

pub spec fn widest(terms: [Term], variables: Variables) -> Size {
  last = terms.last() else return 0
  max(widest(terms[..terms.size - 1], variables), width_of(last, variables))
}

// A line is worked out at the width of its widest variable, and is signed if the one it assigns is.
pub spec data Line { target: IntegerType, arithmetic: IntegerType }

pub spec fn line_of(target: IntegerType, terms: [Term], variables: Variables) -> Line {
  bits = max(target.bits, widest(terms, variables))
  Line { target, arithmetic: IntegerType { ..target, bits } }
}

pub spec fn Line.takes(self, constant: Natural) -> Bool {
  constant.value() < power(2, @target.bits) and @arithmetic.holds(constant.value())
}

// An unsigned line may use a negative variable only for its sign, its magnitude or its low bits.
pub spec fn Line.reads(self, variable: Variable) -> Bool {
  variable.bits > 0 and (@arithmetic.is_signed or variable.value >= 0)
}

// Whether the term makes sense in this line.
pub spec fn is_defined(term: Term, variables: Variables, line: Line) -> Bool {
  match term {
    :constant(value) => line.takes(value)
    :by_sign(if_negative, otherwise) => line.takes(if_negative) and line.takes(otherwise)
    :magnitude | :sign_step => true
    :variable(name) => line.reads(variables.get(name))
    :times(name, factor) => line.reads(variables.get(name)) and line.takes(factor)
    :shifted(name, count) => line.reads(variables.get(name)) and count < variables.get(name).bits
    :low_bits(name, count) => count < variables.get(name).bits
    :joined(from_high, from_low) => variables.high.bits > 0
      and variables.low.bits > 0
      and from_low < line.target.bits
      and from_high + from_low <= line.target.bits
  }
}

// Shifts round toward minus infinity, and low bits are those of the two's complement.
pub spec fn value_of(term: Term, variables: Variables) -> Int {
  x = variables.x.value
  match term {
    :constant(value) => value.value()
    :by_sign(if_negative, otherwise) => if x < 0 { if_negative.value() } else { otherwise.value() }
    :magnitude => max(x, -x)
    :sign_step => if x < 0 { 1 } else { 0 }
    :variable(name) => variables.get(name).value
    :times(name, factor) => variables.get(name).value * factor.value()
    :shifted(name, shift) => variables.get(name).value.floor_div(power(2, shift))
    :low_bits(name, count) => variables.get(name).value.floor_mod(power(2, count))
    :joined(from_high, from_low) => {
      upper = variables.high.value.floor_mod(power(2, from_high))
      upper * power(2, from_low) + variables.low.value.floor_mod(power(2, from_low))
    }
  }
}

pub spec fn total(terms: [Term], variables: Variables) -> Int {
  terms.sum(term => value_of(term, variables))
}

// Whether each term fits, and so does each sum on the way from left to right.
pub spec fn fits_throughout(terms: [Term], variables: Variables, arithmetic: IntegerType) -> Bool {
  last = terms.last() else return true
  fits_throughout(terms[..terms.size - 1], variables, arithmetic)
    and arithmetic.holds(value_of(last, variables))
    and arithmetic.holds(total(terms, variables))
}

pub spec fn after_step(step: Step, variables: Variables) -> Variables fails Fault {
  match step {
    :assign(name, target, terms) => {
      line = line_of(target, terms, variables)
      if not every term in terms { is_defined(term, variables, line) } { fail :undefined }

      value = total(terms, variables)
      if not fits_throughout(terms, variables, line.arithmetic) { fail :overflow }
      if not target.holds(value) { fail :overflow }
      variables.after_setting(name, Variable { value, bits: target.bits })
    }
    :round_to_even(tie) => {
      Variables { y, rest, .. } = variables
      if y.bits == 0 or rest.bits == 0 or rest.value < 0 { fail :undefined }
      if tie.value() >= power(2, rest.bits) { fail :undefined }
      if rest.value >= tie.value() { return variables }

      // If a signed y overflows here, `run` finds that the output does.
      Variables { ..variables, y: Variable { ..y, value: y.value - y.value.floor_mod(2) } }
    }
  }
}

pub spec fn after_steps(steps: [Step], variables: Variables) -> Variables fails Fault {
  first = steps.first() else return variables
  after_steps(steps[1..], after_step(first, variables))
}

// What the program returns for an x that fits its word.
pub spec fn run(program: Program, x: Int) -> Int fails Fault {
  y = after_steps(program.steps, Variables { x: Variable { value: x, bits: program.word.bits } }).y
  if y.bits == 0 { fail :undefined }
  output = if program.restores_sign and x < 0 { -y.value } else { y.value }
  if not program.word.holds(output) { fail :overflow }
  output
}
