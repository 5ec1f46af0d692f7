// How numbers and fractions are written on the command line.
import big { Integer, Nat }
import system
import ./recipe { ProductWords }
import ./scaling { Natural, Positive }
import ./words { WordBits, max_word_bits }

// This reaches the end of the longest word, and keeps a slip from filling the memory.
const max_exponent = max_word_bits
const exponent_limit = "no exponent above {max_exponent}"

// Decimal, or hexadecimal after 0x, with any underscores.
fn parse_digits(text: Str) -> Integer? {
  (digits, radix) = if text.strip_prefix("0x") is some(hex) { (hex, 16) } else { (text, 10) }
  (try Nat.parse_radix(digits.replace("_", ""), radix, system.no_limit)).to_integer()
}

fn parse_power(text: Str) -> Integer? {
  (base, rest) = text.cut('^')
  if base != "2" and base != "10" { return none }
  exponent = try (try rest).to_u64()
  if exponent > max_exponent { return none }
  (try parse_digits(base)).pow(Int(exponent))
}

// Digits, or a power of 2 or 10 with digits added or taken away, as in 2^32-1.
fn parse_number(text: Str) -> Integer? {
  sign = if text.starts_with("-") { -1 } else { 1 }
  rest = text.trim_prefix("-")
  if not rest.has('^') { return (try parse_digits(rest)).mul_int(sign) }

  if rest.cut('+') is (power, some(more)) {
    (try parse_power(power)).mul_int(sign).add(try parse_digits(more))
  } else if rest.cut('-') is (power, some(less)) {
    (try parse_power(power)).mul_int(sign).sub(try parse_digits(less))
  } else {
    (try parse_power(rest)).mul_int(sign)
  }
}

pub data Number { value: Integer }

pub Number is Shown, FromText {
  misfit = "must be an integer, such as 1_000, 0xff, -10^9 or 2^32-1, with {exponent_limit}"
  fn text(self) -> Text { "{@value}" }
  fn read(text: Str) -> Number? { Number { value: try parse_number(text) } }
}

// One of a recipe's constants.
pub data Constant { value: Natural }

pub Constant is Shown, FromText {
  misfit =
    "must be an integer that isn't negative, such as 205, 0xcd or 2^10, with {exponent_limit}"

  fn text(self) -> Text { "{@value}" }
  fn read(text: Str) -> Constant? { Constant { value: try Natural.of(try parse_number(text)) } }
}

fn parse_count(text: Str) -> Int? { (try parse_number(text)).to_int() }

pub data Shift { value: Size }

pub Shift is Shown, FromText {
  misfit = "must be a number of bits, such as 35 or 0x23, up to 2^56 and with {exponent_limit}"
  fn text(self) -> Text { "{@value}" }
  fn read(text: Str) -> Shift? { Shift { value: try Size.of(try parse_count(text)) } }
}

pub data Bits { value: WordBits }

pub Bits is Shown, FromText {
  misfit = "must be an integer from 1 to {max_word_bits}"
  fn text(self) -> Text { "{@value}" }
  fn read(text: Str) -> Bits? { Bits { value: try WordBits.of(try parse_count(text)) } }
}

pub data Words { value: ProductWords }

pub Words is Shown, FromText {
  misfit = "must be 1, 2 or 3"
  fn text(self) -> Text { "{@value}" }
  fn read(text: Str) -> Words? { Words { value: try ProductWords.of(try parse_count(text)) } }
}

pub data Fraction { numerator: Natural, denominator: Positive }

pub Fraction is Shown, FromText {
  misfit = "must be P/Q, such as 125/3, with P at least 0 and Q at least 1, and {exponent_limit}"
  fn text(self) -> Text { "{@numerator}/{@denominator}" }

  // A bare number is refused, since it could be meant as either a factor or a divisor.
  fn read(text: Str) -> Fraction? {
    (above, below) = text.cut('/')
    numerator = try Natural.of(try parse_number(above))
    Fraction { numerator, denominator: try Positive.of(try parse_number(try below)) }
  }
}
