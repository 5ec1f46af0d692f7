// nodiv: reads the command line, and prints the report.
import big { Integer }
import cli
import ./finder
import ./notation { Constant, Fraction, Number }
import ./ranges { Range }
import ./recipe { ProductWords, Recipe }
import ./report { Report }
import ./scaling { Rounding, Scaling }
import ./survey { Problem }
import ./verdict
import ./words { IntegerType, Word, WordBits }

// Finds and checks multiply-and-shift recipes for scaling integers by a fraction P/Q.
// Numbers may be written as 1_000, 0xff, 10^9 or 2^32-1.
data Options {
  from: Number?,       // the lowest input (default: 0)
  to: Number,          // the highest input
  rounding: Rounding,  // how answers are rounded
  bits: WordBits,      // the size of the input and the answer
  signed: Bool,        // the word is signed, even if no input is negative
  command: Command,
}

type Command =
  | find(fraction: Fraction, Find)    // derive a recipe, and prove it
  | check(fraction: Fraction, Check)  // prove or disprove your own constants

data Find {
  product_words: ProductWords = 3,  // the most words that the product may take
}

data Check {
  multiplier: Constant,             // y = (|x| * M + A) >> S, and then takes the sign of x
  shift: Size,                      // how many bits to shift out
  addend: Constant?,                // added before the shift (default: 0)
  negative_addend: Constant?,       // the addend if x is negative (default: the same)
  whole: Constant?,                 // add |x| * K to y
  tie: Constant?,                   // round y down to even if the bits shifted out are below T
  product_words: ProductWords = 1,  // how many words hold |x| * M + A
}

Options is cli.Cli {
  from as "--from N",
  to as "--to N",
  rounding as "--round",
  bits as "--word BITS",
  command as "COMMAND"
}

Find is cli.Cli

Check is cli.Cli {
  multiplier as "--multiplier M",
  shift as "--shift S",
  addend as "--addend A",
  negative_addend as "--negative-addend A",
  whole as "--whole K",
  tie as "--tie T"
}

fn Check.recipe(self, word: Word) -> Recipe {
  zero = Integer.from_int(0)
  addend = @addend?.value else zero
  Recipe {
    word,
    product_words: @product_words,
    multiplier: @multiplier.value,
    shift: @shift,
    addend,
    negative_addend: @negative_addend?.value else addend,
    whole: @whole?.value else zero,
    tie: @tie?.value else zero,
  }
}

fn Options.range(self) -> Range {
  Range { low: @from?.value else Integer.from_int(0), high: @to.value }
}

fn Options.word(self) -> Word {
  IntegerType { bits: @bits, is_signed: @signed or @range().low.negative }
}

fn Options.problem(self, fraction: Fraction) -> Problem {
  Fraction { numerator, denominator } = fraction
  Problem { scaling: Scaling { numerator, denominator, rounding: @rounding }, range: @range() }
}

fn Options.mistake(self) -> LogLine? {
  range = @range()
  if range.is_empty() { return "--to is below --from" }
  if not @word().has(range.low) { return "--from doesn't fit in {@word()}" }
  if not @word().has(range.high) { return "--to doesn't fit in {@word()}" }
  none
}

fn run(options: Options) -> Report {
  // The user's constants are reported as accepted only if they're right for the whole range.
  claim if result.outcome == :accepted and options.command is :check(fraction, constants) {
    every x in options.range().low.value()..=options.to.value.value() {
      verdict.is_right(constants.recipe(options.word()), options.problem(fraction).scaling, x)
    }
  }

  word = options.word()
  match options.command {
    :find(fraction, Find { product_words }) => report.of_finding(
      finder.find(options.problem(fraction), word, product_words),
      word,
      product_words,
    )
    :check(fraction, constants) => {
      problem = options.problem(fraction)
      report.of_verdict(problem, verdict.judge(problem, constants.recipe(word)))
    }
  }
}

fn main() -> u8 {
  options = cli.read<Options>("nodiv") catch e { return cli.report(e) }
  if options.mistake() is some(mistake) { return cli.report(cli.invalid("nodiv", mistake)) }

  Report { outcome, text } = run(options)
  Console.print(text)
  outcome.exit_code
}
