// What a program's lines mean. Only claims use this, and it knows nothing about recipes.
import big { power }
import ./program { Name, Program, Step, Term }

pub type Fault =
  | overflow
  | undefined  // A variable has no value yet, or a constant or a shift is too wide for its line.

// A variable has no bits until it's assigned.
pub spec data Variable { value: Int = 0, bits: Int = 0 }

pub spec data Variables {
  x: Variable,
  n: Variable = Variable {},
  t: Variable = Variable {},
  low: Variable = Variable {},
  high: Variable = Variable {},
  y: Variable = Variable {},
  rest: Variable = Variable {},
}

pub spec fn Variables.get(self, name: Name) -> Variable {
  match name {
    :x => @x
    :n => @n
    :t => @t
    :low => @low
    :high => @high
    :y => @y
    :rest => @rest
  }
}

pub spec fn Variables.after_setting(self, name: Name, variable: Variable) -> Variables {
  match name {
    :x => Variables { ..self, x: variable }
    :n => Variables { ..self, n: variable }
    :t => Variables { ..self, t: variable }
    :low => Variables { ..self, low: variable }
    :high => Variables { ..self, high: variable }
    :y => Variables { ..self, y: variable }
    :rest => Variables { ..self, rest: variable }
  }
}

// Arithmetic is unsigned, so a negative x may be used only for its sign and its magnitude.
pub spec fn Variable.is_usable(self) -> Bool { @bits > 0 and @value >= 0 }

// Whether the term makes sense in a line that assigns this many bits.
pub spec fn is_defined(term: Term, variables: Variables, bits: Int) -> Bool {
  match term {
    :constant(value) => value.value() < power(2, bits)
    :by_sign(if_negative, otherwise) => max(if_negative.value(), otherwise.value()) < power(2, bits)
    :magnitude => true
    :variable(name) => variables.get(name).is_usable()
    :times(name, factor) => variables.get(name).is_usable() and factor.value() < power(2, bits)
    :shifted(name, count) | :low_bits(name, count) =>
      variables.get(name).is_usable() and count < variables.get(name).bits
    :joined(from_high, from_low) => variables.high.is_usable()
      and variables.low.is_usable()
      and from_low < bits
      and from_high + from_low <= bits
  }
}

pub spec fn value_of(term: Term, variables: Variables) -> Int {
  x = variables.x.value
  match term {
    :constant(value) => value.value()
    :by_sign(if_negative, otherwise) => if x < 0 { if_negative.value() } else { otherwise.value() }
    :magnitude => max(x, -x)
    :variable(name) => variables.get(name).value
    :times(name, factor) => variables.get(name).value * factor.value()
    :shifted(name, shift) => variables.get(name).value / power(2, shift)
    :low_bits(name, count) => variables.get(name).value % power(2, count)
    :joined(from_high, from_low) => (variables.high.value % power(2, from_high)) * power(
      2,
      from_low,
    ) + variables.low.value % power(2, from_low)
  }
}

pub spec fn after_step(step: Step, variables: Variables) -> Variables fails Fault {
  match step {
    :assign(name, bits, terms) => {
      if not every term in terms { is_defined(term, variables, bits) } { fail :undefined }

      // No term is negative, so the terms and their partial sums fit if the whole sum does.
      value = terms.sum(term => value_of(term, variables))
      if value >= power(2, bits) { fail :overflow }
      variables.after_setting(name, Variable { value, bits })
    }
    :round_to_even(tie) => {
      Variables { y, rest, .. } = variables
      if not y.is_usable() or not rest.is_usable() { fail :undefined }
      if tie.value() >= power(2, rest.bits) { fail :undefined }
      if rest.value >= tie.value() { return variables }
      Variables { ..variables, y: Variable { ..y, value: y.value - y.value % 2 } }
    }
  }
}

pub spec fn after_steps(steps: [Step], variables: Variables) -> Variables fails Fault {
  first = steps.first() else return variables
  after_steps(steps[1..], after_step(first, variables))
}

// What the program returns for an x that fits its word.
pub spec fn run(program: Program, x: Int) -> Int fails Fault {
  y = after_steps(program.steps, Variables { x: Variable { value: x, bits: program.word.bits } }).y
  if not y.is_usable() { fail :undefined }
  output = if program.restores_sign and x < 0 { -y.value } else { y.value }
  if not program.word.holds(output) { fail :overflow }
  output
}
