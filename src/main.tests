// These tests run the real main, with the real Go code. After the helpers, they're grouped by
// subject, under headings that start with "==".
import random
import system { FakeEnv, FakeLog, FakeStdout }
import ./corners/corners { Corners }
import ./helpers { between, line_of, plain_recipe }
import ./search/search { Search }
import ./staircase { Staircase }

with Env = FakeEnv.new(), Log = FakeLog.new(), Stdout, Console = FakeStdout.new()

const check_tenth = "check 1/10 --round floor --multiplier 205 --shift 11"

const width_hint = "--product-words sets the product's width."

const word_hint =
  "If your code works in one wider type, pass its width as --word, with --product-words 1."

data Outcome { code: u8, report: Text, log: List<Text> }

// Every test runs its commands through this, and gets what that one run printed.
fn nodiv(arguments: Str) -> Outcome {
  Stdout.out.clear()
  Log.lines.clear()
  Env.arguments = arguments.words().map(word => "{word}")
  code = main()
  Outcome { code, report: Stdout.out.utf8_lossy(), log: Log.lines }
}

fn Outcome.expect_report(self, code: Int, start: Str) {
  expect @code == code and @report.starts_with(start)
}

fn Outcome.expect_mistake(self, message: Str) {
  expect @code == 2 and @report == "" and @log.any(line => line.contains(message))
}

fn Outcome.sections(self) -> List<Text> { @report.split_text("\n\n").map(part => "{part}") }

fn Outcome.without_recipe(self) -> List<Text> {
  @sections().filter(section => not section.starts_with("Recipe"))
}

// The body of the recipe, which has to have been accepted.
fn Outcome.accepted_lines(self) -> List<Text> {
  expect @code == 0
  @sections()[1].lines()[2..].map(line => "{line.trim()}")
}

// A command line with N in place of one number of its fraction, its range or its constants.
fn with_a_blank() -> Text {
  arguments = each(
    "N/7 --to 9 --multiplier 1 --shift 3",
    "1/N --to 9 --multiplier 1 --shift 3",
    "1/7 --to 9 --multiplier 1 --shift 3 --from -N",
    "1/7 --to N --multiplier 1 --shift 3",
    "1/7 --to 9 --multiplier N --shift 3",
    "1/7 --to 9 --multiplier 1 --shift N",
    "1/7 --to 9 --multiplier 1 --shift 3 --bias N",
    "1/7 --to 9 --multiplier 1 --shift 3 --addend N",
    "1/7 --to 9 --multiplier 1 --shift 3 --negative-addend N",
    "1/7 --to 9 --multiplier 1 --shift 3 --whole N",
    "1/7 --to 9 --multiplier 1 --shift 3 --tie N",
  )
  "check {arguments} --round floor --word 8"
}

// == The recipe that find gives ==

test "find prints a recipe" {
  outcome = nodiv("find 1/10 --to 2^32-1 --round floor --word 32")
  expect outcome.code == 0
  expect outcome.report.contains("t: u64 = x * 0xcccccccd\n      y: u32 = t >> 35\n")
}

test "the heading names the fraction and the rule that were asked for" {
  (rule, wording) = each(
    ("floor", "toward minus infinity"),
    ("ceiling", "toward plus infinity"),
    ("toward-zero", "toward zero"),
    ("away-from-zero", "away from zero"),
    ("half-toward-zero", "to nearest, ties toward zero"),
    ("half-away", "to nearest, ties away from zero"),
    ("half-even", "to nearest, ties to even"),
  )
  outcome = nodiv("find 6/20 --from -9 --to 99 --round {rule} --word 16")
  expect outcome.code == 0
  expect outcome.report.lines()[..2] == [
    "Accepted: x * 6/20, rounded {wording}",
    "  It's exact, with no overflow, for -9 <= x <= 99.",
  ]
}

test "find has a one-word recipe if check accepts one, even where no answer is a tie" {
  problem = "1/7 --from -16 --to 12 --round ceiling --word 7 --product-words 1"
  constants = "--multiplier 1 --shift 3 --addend 8 --negative-addend 2 --tie 1"
  expect nodiv("check {problem} {constants}").code == 0
  expect nodiv("find {problem}").code == 0
}

test "a wider product is better than a tie step" {
  expect nodiv("find 441/480 --to 8300 --round floor --word 32").accepted_lines()
    == ["t: u64 = x * 0x1d6667", "y: u32 = t >> 21", "return y"]

  expect nodiv("find 1024/3600 --to 3599 --round ceiling --word 16").accepted_lines() == [
    "low: u32 = x * 18059 + 63185",
    "high: u32 = x * 2 + 7 + (low >> 16)",
    "y: u16 = high >> 3",
    "return y",
  ]

  outcome = nodiv("find 1193182/48000 --from -48000 --to 48000 --round ceiling --word 32")
  expect outcome.accepted_lines() == [
    "n: u32 = abs(x)",
    "t: u64 = n * 0x1b746509 + (0 if x < 0 else 0x1fffa379)",
    "y: u32 = n * 24 + (t >> 29)",
    "return -y if x < 0 else y",
  ]
}

test "a whole part is better than a tie step" {
  expect nodiv("find 90000/1023 --to 1023 --round toward-zero --word 32").accepted_lines()
    == ["t: u32 = x * 0x1f3fd", "y: u32 = x * 87 + (t >> 17)", "return y"]
}

test "a tie step is used if nothing else fits within --product-words" {
  one_word = nodiv("find 441/480 --to 8300 --round floor --word 32 --product-words 1")
  expect one_word.accepted_lines() == [
    "t: u32 = x * 0x3accd",
    "y: u32 = t >> 18",
    "rest: u32 = t & 0x3ffff",
    "if rest < 2: y -= y & 1",
    "return y",
  ]

  two_words = nodiv("find 1024/3600 --to 3599 --round ceiling --word 16 --product-words 2")
  expect two_words.accepted_lines() == [
    "t: u32 = x * 37283 + 0x1fd99",
    "y: u16 = t >> 17",
    "rest: u32 = t & 0x1ffff",
    "if rest < 391: y -= y & 1",
    "return y",
  ]
}

test "a tie step that no width can do without gets the narrowest product" {
  expect nodiv("find 255/1000 --to 1000 --round half-even --word 32").accepted_lines() == [
    "t: u32 = x * 2089 + 4092",
    "y: u32 = t >> 13",
    "rest: u32 = t & 0x1fff",
    "if rest < 25: y -= y & 1",
    "return y",
  ]
}

test "a whole part is better than a third word" {
  expect nodiv("find 60000/255 --to 255 --round half-away --word 16").accepted_lines()
    == ["t: u32 = x * 301 + 526", "y: u16 = x * 235 + (t >> 10)", "return y"]
}

test "with a signed product, an eighth rounded down is a bare shift" {
  outcome = nodiv("find 1/8 --from -2^31 --to 2^31-1 --round floor --word 32 --signed-product")
  expect outcome.accepted_lines() == ["t: i32 = x", "y: i32 = t >> 3", "return y"]
}

test "find takes no sign step that would overflow part of y" {
  problem = "299/100 --to -1 --round ceiling --word 8 --signed-product"
  expect nodiv("find {problem} --from -42").accepted_lines()
    == ["t: i8 = x * 3", "y: i8 = t + (1 if x < 0 else 0)", "return y"]
  expect nodiv("find {problem} --from -43").accepted_lines()
    == ["t: i8 = x + 1", "y: i8 = x * 2 + t", "return y"]
}

// == When find has no recipe ==

test "an answer has to fit the word, with its sign" {
  above = nodiv("find 2/1 --to 64 --round floor --word 8 --signed")
  above.expect_report(1, "No recipe: the answer for x = 64 is 128, which overflows i8.")
  expect above.report.ends_with("as far as x = 63.\n")

  below = nodiv("find 2/1 --from -128 --to 0 --round floor --word 8")
  expect below.code == 1 and below.report.ends_with("as far as x = -64.\n")
}

test "find keeps to the product's width" {
  nodiv("find 1/10 --to 2^32-1 --round floor --word 32 --product-words 1")
    .expect_report(1, "No recipe was found whose product fits in 32 bits.")
}

test "with a signed product, find says why there's no recipe" {
  nodiv("find 2/1 --to 64 --round floor --word 8 --signed-product")
    .expect_report(1, "No recipe: the answer for x = 64 is 128, which overflows i8.")

  nodiv("find 1/10 --to 2^31-1 --round floor --word 32 --signed-product --product-words 1")
    .expect_report(1, "No recipe was found whose product fits in 32 bits.")
}

// == The verdicts of check ==

test "check accepts right constants, and says how wrong ones fail" {
  (arguments, code, start) = each(
    ("--to 1028 --word 32", 0, "Accepted: x * 1/10, rounded toward minus infinity"),
    (
      "--to 1029 --word 32",
      1,
      "Rejected: at x = 1029, the recipe gives 103, but the answer is 102.",
    ),
    ("--to 320 --word 16", 1, "Rejected: at x = 320, the product is 65600, which overflows u16."),
    ("--to 320 --word 16 --product-words 2", 0, "Accepted"),
    ("--to 9 --word 8", 1, "Rejected: the shift has to be less than the product's width."),
    (
      "--from -1 --to 9 --word 32",
      1,
      "Rejected: at x = -1, the recipe gives 0, but the answer is -1.",
    ),
    ("--from -99 --to 99 --word 32 --negative-addend 1843", 0, "Accepted"),
  )
  nodiv("{check_tenth} {arguments}").expect_report(code, start)
}

test "rejected constants are shown where they first fail" {
  outcome = nodiv("{check_tenth} --to 65535 --word 32")
  expect outcome.code == 1
  expect outcome.report.contains(
    "Its widest exact range is 0 <= x <= 1028.\n  Just past that, at x = 1029,"
  )
}

test "check takes a whole part and a tie threshold, and one addend serves both signs" {
  constants = "--whole 1 --multiplier 2 --shift 2 --addend 3 --tie 2"
  expect nodiv("check 3/2 --from -80 --to 80 --round half-even --word 8 {constants}").code == 0
}

// == A bias and the larger addends that it comes to ==

test "a bias of 0 changes no report" {
  range = each("--to 1028", "--to 1029", "--from -9 --to 9", "--to 99 --whole 2^32")
  arguments = "{check_tenth} {range} --word 32 {each("", "--signed-product")}"
  expect nodiv("{arguments} --bias 0") == nodiv(arguments)
}

test "a bias gives the report that larger addends do, apart from its lines, unless b overflows" {
  set_time_limit(120s)
  var rng = random.new(10), accepted = 0
  for _ in 0..600 {
    denominator = 2 + rng.below(12)
    numerator = 1 + rng.below(2 * denominator)
    product_words = 1 + rng.below(3)
    shift = if product_words == 3 { 10 + rng.below(4) } else { 2 + rng.below(6) }
    multiplier = ((numerator % denominator) << shift) / denominator + rng.below(2)
    bias = 1 + rng.below(denominator / 2)
    addend = rng.below(3)
    negative_addend = rng.below(3)
    rule = rng.choice(["ceiling", "away-from-zero", "half-away", "half-even"]) else panic("no rule")

    // In a signed word, b has room for any of these biases.
    common = "check {numerator}/{denominator} --from {-rng.below(9)} --to {rng.below(30)} --signed "
      + "--round {rule} --word 10 --product-words {product_words} --multiplier {multiplier} "
      + "--shift {shift} --whole {numerator / denominator} --tie {rng.below(2)}"
    more = bias * multiplier
    biased = nodiv("{common} --bias {bias} --addend {addend} --negative-addend {negative_addend}")
    expected = nodiv("{common} --addend {addend + more} --negative-addend {negative_addend + more}")
    expect biased.code == expected.code and biased.without_recipe() == expected.without_recipe()
    if biased.code == 0 { accepted += 1 }
  }

  expect accepted > 20
}

test "a bias that's too much for the product gets a counterexample, unlike such an addend" {
  nodiv("{check_tenth} --to 9 --word 16 --bias 320")
    .expect_report(1, "Rejected: at x = 0, the product is 65600, which overflows u16.")
}

// == Hints ==

test "constants that don't fit the machine are rejected with the reason, and its hint" {
  (constants, reason, hint) = each(
    ("--multiplier 1 --shift 8", "the shift has to be less", width_hint),
    (
      "--multiplier 1 --shift 7 --product-words 3",
      "a three-word product has to be shifted",
      width_hint,
    ),
    ("--multiplier 256 --shift 7", "the multiplier has to fit", word_hint),
    ("--multiplier 2^16 --shift 8 --product-words 3", "the multiplier has to fit", word_hint),
    ("--multiplier 256 --shift 7 --signed-product", "the multiplier has to fit", word_hint),
    ("--multiplier 1 --shift 7 --addend 256", "an addend has to fit", width_hint),
    ("--multiplier 1 --shift 7 --whole 256", "the whole part has to fit", word_hint),
    ("--multiplier 1 --shift 7 --tie 128", "the tie threshold has to fit", width_hint),
    ("--multiplier 128 --shift 7 --signed-product", "each constant has to fit", width_hint),
    ("--multiplier 1 --shift 7 --bias 256 --signed", "the bias has to fit", word_hint),
  )
  outcome = nodiv("check 1/10 --to 9 --round floor --word 8 {constants}")
  outcome.expect_report(1, "Rejected: {reason}")
  expect not outcome.report.contains("at x =")
  expect outcome.report.ends_with(". {hint}\n")
}

test "a signed product's rejection has the hint unless y overflows" {
  (arguments, reason, has_hint) = each(
    ("3/1 --from -43 --multiplier 3", "at x = -43, the product is -129, which overflows i8.", true),
    (
      "299/100 --from -43 --multiplier 3 --negative-addend 1",
      "at x = -43, part of the product is -129, which overflows i8.",
      true,
    ),
    (
      "3/1 --from -43 --multiplier 0 --whole 3",
      "at x = -43, y is -129, which overflows i8.",
      false,
    ),
    (
      "299/100 --from -44 --multiplier 0 --whole 3 --negative-addend 3 --sign-step",
      "at x = -44, part of y is -132, which overflows i8.",
      true,
    ),
    (
      "299/100 --from -43 --multiplier 1 --whole 2 --sign-step",
      "at x = -43, part of y is -129, which overflows i8.",
      true,
    ),
    ("3/1 --multiplier 128", "each constant has to fit in the product's signed type. --", true),
  )
  outcome = nodiv("check {arguments} --to 9 --round ceiling --word 8 --shift 0 --signed-product")
  outcome.expect_report(1, "Rejected: {reason}")
  expect outcome.report.contains(width_hint) == has_hint
}

test "an overflow of b is named, with the hint about the word, and ends the widest range" {
  constants = "--multiplier 2^32-1 --shift 32 --bias 1 --product-words 2"
  outcome = nodiv("check 1/1 --to 2^32-1 --round floor --word 32 {constants}")
  expect outcome.code == 1
  expect outcome.sections()[0] == """
    Rejected: at x = 4294967295, b is 4294967296, which overflows u32.
      Its widest exact range is 0 <= x <= 4294967294.
      Just past that, at x = 4294967295, b is 4294967296, which overflows u32.
      {word_hint}
    """
}

test "in a signed word, the hint for b comes before the line about |x|" {
  constants = "--multiplier 1 --shift 9 --bias 200 --product-words 2"
  outcome = nodiv("check 1/1000 --from -56 --to 0 --round toward-zero --word 8 {constants}")
  outcome.expect_report(1, "Rejected: at x = -56, b is 256")
  expect outcome.report.contains(
    "u8.\n  {word_hint}\n  This verdict is for code that works on |x|."
  )
}

test "a b that only overflows just past the widest range gets no hint" {
  (arguments, code, start) = each(
    ("1/10 --to 254 --multiplier 51 --shift 9 --bias 1", 0, "Accepted"),
    ("2/1 --to 255 --whole 2 --multiplier 1 --shift 9 --bias 200", 1, "Rejected: at x = 255, y is"),
  )
  outcome = nodiv("check {arguments} --round floor --word 8 --product-words 2")
  outcome.expect_report(code, start)
  expect outcome.report.contains(", b is 256, which overflows u8.\n\n")
  expect not outcome.report.contains(word_hint)
}

test "the hints lead to the true verdict on code that works in one wider type" {
  set_time_limit(120s)
  var rng = random.new(11), hinted = [0, 0]
  for _ in 0..800 {
    divisor = 2 + rng.below(20)
    (rule, bias) = if rng.below(2) == 0 { ("floor", 0) } else { ("ceiling", divisor - 1) }
    shift = 6 + rng.below(6)
    multiplier = (1 << shift).ceil_div(divisor)
    highest = rng.below(64)

    // The code takes a 6-bit x, and works in 12 bits.
    var verdict: u8 = 0
    for x in 0..=highest {
      product = (x + bias) * multiplier
      if product >= 4096 or (product >> shift) != (x + bias) / divisor { verdict = 1 }
    }

    command = "check 1/{divisor} --to {highest} --round {rule} --multiplier {multiplier} "
      + "--shift {shift} --bias {bias}"
    Outcome { code, report, .. } = nodiv("{command} --word 6 --product-words 2")
    if report.contains(word_hint) {
      expect nodiv("{command} --word 12 --product-words 1").code == verdict
      hinted[verdict] += 1
    } else {
      expect code == verdict
    }

    // The product's width was right, so only an overflow is a reason to bring it up.
    expect report.contains(", the product is ") or not report.contains(width_hint)
  }

  expect hinted.all(count => count > 10)
}

// == Wrong answers from Go ==

test "a wrong candidate from Go isn't printed" {
  Search.derive.answer_next(plain_recipe(32, 1, 204, 11))
  outcome = nodiv("find 1/10 --to 1000 --round floor --word 32")
  outcome.expect_report(3, "Undecided")
  expect not outcome.report.contains("204")
}

test "find gives no recipe with a bias, even if Go proposes a right one" {
  Search.derive.answer_next(Recipe { ..plain_recipe(32, 1, 51, 9), bias: Integer.from_int(1) })
  expect nodiv("find 1/10 --to 99 --round floor --word 32").code == 3
}

test "right constants aren't accepted without a proof" {
  Corners.locate.answer_next(Staircase {
    line: line_of(1, 0, 10),
    tight: between(0, 10),
    loose: between(9, 19),
  })

  nodiv("{check_tenth} --to 1028 --word 32").expect_report(3, "Undecided")
}

// == Ways to write a number ==

test "every option that takes a number takes it in the ways that --help lists" {
  command = each(
    "find 3/2",
    "check 3/2 --whole 1 --multiplier 2 --shift 2 --addend 3 --negative-addend 3 --tie 2",
    "check 3/2 --whole 1 --multiplier 2 --shift 2 --bias 1 --addend 1 --tie 2",
  )
  arguments = "{command} --from 1 --to 80 --round half-even --word 16 --product-words 2"
  expected = nodiv(arguments)
  expect expected.code == 0

  words = arguments.words().map(word => "{word}")
  for at, word in words {
    n = word.to_int() else continue
    for spelling in ["0x{n.hex(1)}", "0_{n}", "10^0+{n - 1}", "2^7-{128 - n}"] {
      expect nodiv("{words[..at].join(" ")} {spelling} {words[at + 1..].join(" ")}") == expected
    }
  }
}

test "a shift can be copied from a disassembly" {
  constants = "--multiplier 0xcccccccd --shift 0x23 --product-words 2"
  expect nodiv("check 1/10 --to 2^32-1 --round floor --word 32 {constants}").code == 0
}

test "the longest word's whole range can be written as a power" {
  set_time_limit(120s)
  command = "find 1/7 --round floor --word 65536"
  expected = nodiv("{command} --to 0x{"f".repeat(16_384)}")
  expect expected.code == 0 and nodiv("{command} --to 2^65536-1") == expected
}

test "the largest exponent gives what the same number does in hexadecimal, wherever it is" {
  set_time_limit(120s)
  (arguments, base) = (with_a_blank(), each(2, 10))
  hex = "0x{Integer.from_int(base).pow(65_536).to_radix(16)}"
  expect nodiv(arguments.replace("N", "{base}^65536")) == nodiv(arguments.replace("N", hex))
}

// == Mistakes in the command line ==

test "a mistake on the command line is named" {
  (arguments, message) = each(
    ("1/3 --from 5 --to 4 --word 8", "--to is below --from"),
    ("1/3 --to 256 --word 8", "--to doesn't fit in u8"),
    ("1/3 --from -1 --to 128 --word 8", "--to doesn't fit in i8"),
    ("1/3 --from -129 --to 0 --word 8", "--from doesn't fit in i8"),
    ("1/0 --to 9 --word 8", "FRACTION must be P/Q"),
    ("1/3 --to 9 --word 0", "--word must be"),
    ("1/3 --to 9 --word 2^16+1", "--word must be"),
    ("1/3 --to 9 --word 2^64+8", "--word must be"),
    ("1/3 --to 9 --word 8 --product-words 4", "--product-words must be"),
  )
  nodiv("find {arguments} --round floor").expect_mistake(message)
}

test "too large an exponent is a mistake wherever it is, and the message gives the limit" {
  number = each("2^65537", "10^65537-1", "2^18446744073709551616")
  nodiv(with_a_blank().replace("N", number)).expect_mistake("65536")
}

test "a signed product makes the word signed" {
  nodiv("{check_tenth} --to 2^15 --word 16 --signed-product")
    .expect_mistake("--to doesn't fit in i16")
}

test "a sign step without a signed product is a mistake" {
  nodiv("{check_tenth} --from -9 --to 9 --word 32 --sign-step")
    .expect_mistake("--sign-step needs --signed-product")
}

test "a bias with a signed product is a mistake, even if it's too large as well" {
  problem = "1/10 --to 1000 --round half-away --word 32 --multiplier 205 --shift 11"
  nodiv("check {problem} --bias {each("5", "2^32")} --signed-product")
    .expect_mistake("--bias has to be 0 with --signed-product")
}

test "a bias is never negative, and find takes none" {
  command = each("{check_tenth} --bias -1", "find 1/10 --round floor --bias 0")
  nodiv("{command} --to 99 --word 32").expect_mistake("--bias")
}

// == Repeated options ==

test "a second --to can't turn a rejection into an acceptance" {
  nodiv("{check_tenth} --to 65535 --word 32 --to 100").expect_mistake("--to was given twice")
}

test "an option that takes a value can't be given twice, even with the same value" {
  command = each(
    "find 3/2",
    "check 3/2 --whole 1 --multiplier 2 --shift 2 --bias 0 --addend 3 --negative-addend 3 --tie 2",
  )
  arguments = "{command} --from 1 --to 80 --round half-even --word 16 --product-words 2"
  expect nodiv(arguments).code == 0

  words = arguments.words().map(word => "{word}")
  for at in 2..words.size by 2 {
    (option, value) = (words[at], words[at + 1])
    for repeat in ["{option} {value}", "{option}={value}"] {
      nodiv("{arguments} {repeat}").expect_mistake("{option} was given twice")
    }
  }
}

test "an option before the command isn't dropped for a later one, even if its value is wrong" {
  nodiv("--to {each("65535", "x")} {check_tenth} --to 100 --word 32").expect_mistake("--to")
}

test "repeating an option that takes no value is harmless" {
  (command, flag) = each(
    ("find 1/4 --round toward-zero --from -8", "--signed"),
    ("find 1/4 --round toward-zero", "--signed-product"),
    (check_tenth, "--signed"),
    (check_tenth, "--signed-product"),
    ("{check_tenth} --signed-product", "--sign-step"),
  )
  arguments = "{command} --to 8 --word 16 {flag}"
  once = nodiv(arguments)
  expect once.code == 0 and nodiv("{arguments} {flag}") == once
}
