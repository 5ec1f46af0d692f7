// nodiv: reads the command line, and prints the report.
import big { Integer }
import cli
import io
import ./finder
import ./notation { Bits, Constant, Fraction, Number, Shift, Words }
import ./ranges { Range }
import ./recipe { Recipe }
import ./report { Report }
import ./scaling { Rounding, Scaling }
import ./survey { Problem }
import ./verdict
import ./words { IntegerType, Word }

// Finds and checks multiply-and-shift recipes for scaling integers by a fraction P/Q.
// Numbers may be written as 1_000, 0xff, 10^9 or 2^32-1.
data Options {
  from: Number?,         // the lowest input (default: 0)
  to: Number,            // the highest input
  rounding: Rounding,    // how answers are rounded
  bits: Bits,            // the size of the input and the answer (1 to 65536)
  signed: Bool,          // the word is signed, even if no input is negative
  signed_product: Bool,  // multiply x, not |x|, in signed types (implies --signed)
  command: Command,
}

type Command =
  | find(fraction: Fraction, Find)    // derive a recipe, and prove it
  | check(fraction: Fraction, Check)  // prove or disprove your own constants

data Find {
  product_words: Words = Words { value: 3 },  // the most words that the product may take (1 to 3)
}

data Check {
  multiplier: Constant,  // y = (|x| * M + A) >> S, and then takes the sign of x
  shift: Shift,          // how many bits to shift out
  // add B to |x|, in one word, and multiply that by M (default: 0; not with --signed-product)
  bias: Constant?,
  addend: Constant?,  // added before the shift (default: 0)
  negative_addend: Constant?,  // the addend if x is negative (default: the same)
  whole: Constant?,  // add |x| * K to y
  tie: Constant?,  // round y down to even if the bits shifted out are below T
  sign_step: Bool,  // add 1 to y if x is negative (needs --signed-product)
  product_words: Words = Words { value: 1 },  // how many words hold |x| * M + A (1 to 3)
}

Options is cli.Cli {
  from as "--from N",
  to as "--to N",
  rounding as "--round",
  bits as "--word BITS",
  command as "COMMAND"
}

Find is cli.Cli { product_words as "--product-words N" }

Check is cli.Cli {
  multiplier as "--multiplier M",
  shift as "--shift S",
  bias as "--bias B",
  addend as "--addend A",
  negative_addend as "--negative-addend A",
  whole as "--whole K",
  tie as "--tie T",
  product_words as "--product-words N"
}

fn Check.recipe(self, word: Word, is_signed_product: Bool) -> Recipe {
  zero = Integer.from_int(0)
  addend = @addend?.value else zero
  Recipe {
    word,
    product_words: @product_words.value,
    multiplier: @multiplier.value,
    shift: @shift.value,
    addend,
    negative_addend: @negative_addend?.value else addend,
    whole: @whole?.value else zero,
    tie: @tie?.value else zero,
    bias: @bias?.value else zero,
    is_signed_product,
    has_sign_step: @sign_step,
  }
}

fn Options.range(self) -> Range {
  Range { low: @from?.value else Integer.from_int(0), high: @to.value }
}

fn Options.word(self) -> Word {
  has_negatives = @range().low.compare(Integer.from_int(0)) < 0
  IntegerType { bits: @bits.value, is_signed: @signed or @signed_product or has_negatives }
}

fn Options.problem(self, fraction: Fraction) -> Problem {
  Fraction { numerator, denominator } = fraction
  Problem { scaling: Scaling { numerator, denominator, rounding: @rounding }, range: @range() }
}

fn Options.mistake(self) -> LogLine? {
  range = @range()
  if range.is_empty() { return "--to is below --from" }
  if not @word().has(range.low) { return "--from doesn't fit in {@word()}" }
  if not @word().has(range.high) { return "--to doesn't fit in {@word()}" }
  if @command is :check(_, given) and given.sign_step and not @signed_product {
    return "--sign-step needs --signed-product"
  }

  if @command is :check(_, Check { bias: some(bias), .. })
      and @signed_product
      and not bias.value.is_zero() {
    return "--bias has to be 0 with --signed-product"
  }

  none
}

// Whether this is the problem on the command line. This and `allows` read the options themselves,
// so that the claims below cover the functions above too.
spec fn Options.poses(self, problem: Problem) -> Bool {
  fraction = match @command {
    :find(given, _) | :check(given, _) => given
  }

  problem.scaling.numerator == fraction.numerator
    and problem.scaling.denominator == fraction.denominator
    and problem.scaling.rounding == @rounding
    and problem.range.low.value() == @lowest_input()
    and problem.range.high == @to.value
}

spec fn Options.lowest_input(self) -> Int {
  if @from is some(number) { number.value.value() } else { 0 }
}

spec fn Options.names(self, word: Word) -> Bool {
  word.bits == @bits.value and word.is_signed == (@signed or @signed_product or @lowest_input() < 0)
}

// Whether the recipe is for the user's machine and, with `check`, has the user's own constants.
spec fn Options.allows(self, recipe: Recipe) -> Bool {
  @names(recipe.word) and recipe.is_signed_product == @signed_product and match @command {
    :find(_, limits) => recipe.product_words <= limits.product_words.value and recipe.bias.is_zero()
    :check(_, given) => recipe.product_words == given.product_words.value
      and recipe.multiplier == given.multiplier.value
      and recipe.shift == given.shift.value
      and recipe.addend.value() == value_or(given.addend, 0)
      and recipe.negative_addend.value() == value_or(given.negative_addend, recipe.addend.value())
      and recipe.whole.value() == value_or(given.whole, 0)
      and recipe.tie.value() == value_or(given.tie, 0)
      and recipe.bias.value() == value_or(given.bias, 0)
      and recipe.has_sign_step == given.sign_step
  }
}

spec fn Options.checks_magnitude(self) -> Bool {
  @command is :check(_, _) and (@signed or @lowest_input() < 0) and not @signed_product
}

spec fn value_or(constant: Constant?, otherwise: Int) -> Int {
  if constant is some(given) { given.value.value() } else { otherwise }
}

fn run(options: Options) -> Report {
  // With either command, a recipe is accepted only if it's right for all that was asked.
  claim if result is :accepted(accepted, _, _) {
    options.poses(accepted.problem)
      and options.allows(accepted.recipe)
      and every x in options.lowest_input()..=options.to.value.value() {
        verdict.is_right(accepted.recipe, accepted.problem.scaling, x)
      }
  }

  // Constants are refuted only by an input in the user's range, at which they really fail.
  claim if result is :refuted(problem, found, _) {
    options.poses(problem)
      and options.allows(found.recipe)
      and found.scaling == problem.scaling
      and problem.range.covers(found.input.value())
      and not verdict.is_right(found.recipe, problem.scaling, found.input.value())
  }

  // A verdict on code that works on |x| says so, or it could be taken for one on the user's code.
  claim if options.checks_magnitude() and result is :accepted(_, _, _) | :refuted(_, _, _) {
    result.text().contains(
      "This verdict is for code that works on |x|. If yours works on x itself, pass --signed-product."
    )
  }

  // Constants are rejected with no counterexample only if they really don't fit the user's machine.
  claim if result is :misfit(_) {
    options.command is :check(_, given)
      and options.allows(given.recipe(options.word(), options.signed_product))
      and not given.recipe(options.word(), options.signed_product).fits_machine()
  }

  // If an answer is said to overflow the user's word, it does.
  claim if result is :answer_overflows(sample, last_fit, word) {
    options.command is :find(fraction, _)
      and options.poses(options.problem(fraction))
      and options.names(word)
      and finder.shows_overflow(options.problem(fraction), word, sample, last_fit)
  }

  claim result.has_its_own_reach()

  word = options.word()
  match options.command {
    :find(fraction, Find { product_words }) => report.of_finding(
      finder.find(options.problem(fraction), word, product_words.value, options.signed_product),
      word,
      product_words.value,
    )
    :check(fraction, constants) => {
      problem = options.problem(fraction)
      report.of_verdict(
        problem,
        verdict.judge(problem, constants.recipe(word, options.signed_product)),
      )
    }
  }
}

fn main() -> u8 {
  // The report is for the command line that was read, and decides the output and the exit code.
  claim before run(options) {
    any cli.read<Options>(_, _, _, _, _) returned given { given == options }
  }

  claim every run(_) returned found {
    io.printed() == "{found.text()}\n".bytes and result == found.exit_code()
  }

  options = cli.read<Options>("nodiv", reject_repeats: true) catch e { return cli.report(e) }
  if options.mistake() is some(mistake) { return cli.report(cli.invalid("nodiv", mistake)) }

  found = run(options)
  Console.print(found.text())
  found.exit_code()
}
