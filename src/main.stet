// nodiv: reads the command line, and prints the report.
import big { Integer }
import cli
import ./finder
import ./notation { Fraction, Number }
import ./ranges { Range }
import ./recipe { ProductWords }
import ./report { Report }
import ./scaling { Rounding, Scaling }
import ./survey { Problem }
import ./words { IntegerType, Word, WordBits }

// Finds and checks multiply-and-shift recipes for scaling integers by a fraction P/Q.
// Numbers may be written as 1_000, 0xff, 10^9 or 2^32-1.
data Options {
  from: Number?,       // the lowest input (default: 0)
  to: Number,          // the highest input
  rounding: Rounding,  // how answers are rounded
  bits: WordBits,      // the size of the input and the answer
  signed: Bool,        // the word is signed, even if no input is negative
  command: Command,
}

type Command =
  | find(fraction: Fraction, Find)  // derive a recipe, and prove it

data Find {
  product_words: ProductWords = 3,  // the most words that the product may take
}

Options is cli.Cli {
  from as "--from N",
  to as "--to N",
  rounding as "--round",
  bits as "--word BITS",
  command as "COMMAND"
}

Find is cli.Cli

fn Options.range(self) -> Range {
  Range { low: @from?.value else Integer.from_int(0), high: @to.value }
}

fn Options.word(self) -> Word {
  IntegerType { bits: @bits, is_signed: @signed or @range().low.negative }
}

fn Options.problem(self, fraction: Fraction) -> Problem {
  Fraction { numerator, denominator } = fraction
  Problem { scaling: Scaling { numerator, denominator, rounding: @rounding }, range: @range() }
}

fn Options.mistake(self) -> LogLine? {
  range = @range()
  if range.is_empty() { return "--to is below --from" }
  if not @word().has(range.low) { return "--from doesn't fit in {@word()}" }
  if not @word().has(range.high) { return "--to doesn't fit in {@word()}" }
  none
}

fn run(options: Options) -> Report {
  word = options.word()
  match options.command {
    :find(fraction, Find { product_words }) => report.of_finding(
      finder.find(options.problem(fraction), word, product_words),
      word,
      product_words,
    )
  }
}

fn main() -> u8 {
  options = cli.read<Options>("nodiv") catch e { return cli.report(e) }
  if options.mistake() is some(mistake) { return cli.report(cli.invalid("nodiv", mistake)) }

  Report { outcome, text } = run(options)
  Console.print(text)
  outcome.exit_code
}
