// The common form of the exact answer and of a recipe. For inputs of one sign, each is a line in
// the input's magnitude, rounded down, and then down to even at a tie.
import big { Integer, power }
import ./recipe { Recipe }
import ./scaling { Scaling }
import ./staircase { Line }
import ./words { two_to }

// A tie is where the line's remainder is less than `tie`.
pub data Formula { line: Line, tie: Integer }

pub spec fn Formula.at(self, n: Int) -> Int {
  y = @line.at(n)
  if @line.excess(n, y) < @tie.value() { y - y.floor_mod(2) } else { y }
}

pub spec fn Formula.is_regular(self) -> Bool {
  @line.slope.value() >= 0 and 0 <= @tie.value() < @line.divisor.value()
}

// With ties, a formula's answer y isn't a line. But its halves, y / 2 and (y + 1) / 2, each are.
pub type Share = all_of_it | lower_half | upper_half

pub spec fn Share.part_of(self, y: Int) -> Int {
  match self {
    :all_of_it => y
    :lower_half => y.floor_div(2)
    :upper_half => (y + 1).floor_div(2)
  }
}

pub spec fn Formula.has_line(self, share: Share, line: Line) -> Bool {
  offset = @line.offset.value()
  divisor = @line.divisor.value()
  line.slope.value() == @line.slope.value()
    and line.offset.value()
      == (if share == :upper_half { offset + divisor - @tie.value() } else { offset })
    and line.divisor.value() == (if share == :all_of_it { divisor } else { 2 * divisor })
}

pub fn Formula.line_for(self, share: Share) -> Line {
  claim @has_line(share, result)

  doubled = @line.divisor.mul_int(2)
  match share {
    :all_of_it => @line
    :lower_half => Line { ..@line, divisor: doubled }
    :upper_half => Line {
      ..@line,
      offset: @line.offset.add(@line.divisor).sub(@tie),
      divisor: doubled,
    }
  }
}

pub proof fn Formula.line_gives_share(self, share: Share, line: Line, n: Int) {
  require @is_regular(), @has_line(share, line), share != :all_of_it or @tie.value() == 0
  claim line.at(n) == share.part_of(@at(n))

  y = @line.at(n)
  prove line.gives(n, share.part_of(@at(n))) by { cases y.floor_mod(2) == 0 }
}

pub spec fn signed(is_negative: Bool, magnitude: Int) -> Int {
  if is_negative { -magnitude } else { magnitude }
}

// What to add before dividing, so that rounding the magnitude down follows the rule.
fn rounding_offset(scaling: Scaling, is_negative: Bool) -> Integer {
  nothing = Integer.from_int(0)
  most = scaling.denominator.sub_int(1)
  match scaling.rounding {
    :floor => if is_negative { most } else { nothing }
    :ceiling => if is_negative { nothing } else { most }
    :toward_zero => nothing
    :away_from_zero => most
    :half_toward_zero => most.shr(1)
    :half_away | :half_even => scaling.denominator.shr(1)
  }
}

pub fn Formula.of_scaling(scaling: Scaling, is_negative: Bool) -> Formula {
  claim result.is_regular() and result.line.offset.value() >= 0

  offset = rounding_offset(scaling, is_negative)
  Formula {
    line: Line { slope: scaling.numerator, offset, divisor: scaling.denominator },
    tie: Integer.from_int(if scaling.has_even_ties() { 1 } else { 0 }),
  }
}

pub proof fn formula_gives_answer(scaling: Scaling, is_negative: Bool, n: Int) {
  require n >= 0
  claim scaling.is_answer(
    signed(is_negative, n),
    signed(is_negative, Formula.of_scaling(scaling, is_negative).at(n)),
  )

  prove power(2, 1) == 2

  mul_nonnegative(n, scaling.numerator.value())
  cases scaling.rounding
}

// A bias comes to a larger addend.
pub fn Formula.of_recipe(recipe: Recipe, is_negative: Bool) -> Formula {
  offset = if is_negative { negative_offset(recipe) } else { recipe.addend }
  Formula {
    line: Line {
      slope: recipe.whole.shl(recipe.shift).add(recipe.multiplier),
      offset: offset.add(recipe.bias.mul(recipe.multiplier)),
      divisor: two_to(recipe.shift),
    },
    tie: recipe.tie,
  }
}

// Rounding a negative y down rounds its magnitude up, which takes 2^shift - 1. Rounding it down to
// even rounds the magnitude up to even, which is to add one at a tie and then round down to even.
fn negative_offset(recipe: Recipe) -> Integer {
  if not recipe.is_signed_product { return recipe.negative_addend }

  unit = two_to(recipe.shift)
  offset = unit.sub_int(1).add(recipe.tie).sub(recipe.negative_addend)
  if recipe.has_sign_step { offset.sub(unit) } else { offset }
}

pub proof fn formula_gives_output(recipe: Recipe, x: Int) {
  require recipe.tie.value() < power(2, recipe.shift)
  claim Formula.of_recipe(recipe, x < 0).at(max(x, -x)) == recipe.magnitude_at(x)

  line = Formula.of_recipe(recipe, x < 0).line
  unit = power(2, recipe.shift)
  rest = recipe.product_at(x).floor_mod(unit)
  y = recipe.scaled_at(x)
  if x < 0 and recipe.is_signed_product {
    prove line.excess(-x, -y) == unit - 1 - rest + recipe.tie.value()

    // So the line gives one more than -y just at a tie.
    line.gives_one_answer(-x, if rest < recipe.tie.value() { 1 - y } else { -y })
  } else {
    prove line.excess(max(x, -x), y) == rest

    line.gives_one_answer(max(x, -x), y)
  }
}
