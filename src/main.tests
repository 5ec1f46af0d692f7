// These tests run the real main, with the real Go code.
import random
import system { FakeEnv, FakeLog, FakeStdout }
import ./corners/corners { Corners }
import ./helpers { between, line_of, plain_recipe }
import ./search/search { Search }
import ./staircase { Staircase }

with Env = FakeEnv.new(), Log = FakeLog.new(), Stdout, Console = FakeStdout.new()

fn nodiv(arguments: Str) -> u8 {
  Env.arguments = arguments.words().map(word => "{word}")
  main()
}

test "find prints a recipe" {
  expect nodiv("find 1/10 --to 2^32-1 --round floor --word 32") == 0
  expect Stdout.out.contains("t: u64 = x * 0xcccccccd\n      y: u32 = t >> 35\n")
}

test "the heading names the fraction and the rule that were asked for" {
  (rule, wording) = each(
    ("floor", "toward minus infinity"),
    ("ceiling", "toward plus infinity"),
    ("toward-zero", "toward zero"),
    ("away-from-zero", "away from zero"),
    ("half-toward-zero", "to nearest, ties toward zero"),
    ("half-away", "to nearest, ties away from zero"),
    ("half-even", "to nearest, ties to even"),
  )
  expect nodiv("find 6/20 --from -9 --to 99 --round {rule} --word 16") == 0
  expect Stdout.out.lines()[..2] == [
    "Accepted: x * 6/20, rounded {wording}",
    "  It's exact, with no overflow, for -9 <= x <= 99.",
  ]
}

test "an answer has to fit the word, with its sign" {
  expect nodiv("find 2/1 --to 64 --round floor --word 8 --signed") == 1
  expect Stdout.out.starts_with("No recipe: the answer for x = 64 is 128, which overflows i8.")
  expect Stdout.out.ends_with("as far as x = 63.\n")
  expect nodiv("find 2/1 --from -128 --to 0 --round floor --word 8") == 1
  expect Stdout.out.ends_with("as far as x = -64.\n")
}

test "find keeps to the product's width" {
  expect nodiv("find 1/10 --to 2^32-1 --round floor --word 32 --product-words 1") == 1
  expect Stdout.out.starts_with("No recipe was found whose product fits in 32 bits.")
}

test "find has a one-word recipe if check accepts one, even where no answer is a tie" {
  problem = "1/7 --from -16 --to 12 --round ceiling --word 7 --product-words 1"
  constants = "--multiplier 1 --shift 3 --addend 8 --negative-addend 2 --tie 1"
  expect nodiv("check {problem} {constants}") == 0
  expect nodiv("find {problem}") == 0
}

test "a tie step stretches the range of a one-word recipe" {
  expect nodiv("find 441/480 --to 8300 --round floor --word 32 --product-words 1") == 0
}

// The body of the recipe that a command accepts.
fn recipe_lines(arguments: Str) -> List<Text> {
  Stdout.out.clear()
  expect nodiv(arguments) == 0
  Stdout.out.utf8_lossy().split_text("\n\n")[1].lines()[2..].map(line => "{line.trim()}")
}

test "a wider product is better than a tie step" {
  expect recipe_lines("find 441/480 --to 8300 --round floor --word 32")
    == ["t: u64 = x * 0x1d6667", "y: u32 = t >> 21", "return y"]

  expect recipe_lines("find 1024/3600 --to 3599 --round ceiling --word 16") == [
    "low: u32 = x * 18059 + 63185",
    "high: u32 = x * 2 + 7 + (low >> 16)",
    "y: u16 = high >> 3",
    "return y",
  ]

  expect recipe_lines("find 1193182/48000 --from -48000 --to 48000 --round ceiling --word 32") == [
    "n: u32 = abs(x)",
    "t: u64 = n * 0x1b746509 + (0 if x < 0 else 0x1fffa379)",
    "y: u32 = n * 24 + (t >> 29)",
    "return -y if x < 0 else y",
  ]
}

test "a whole part is better than a tie step" {
  expect recipe_lines("find 90000/1023 --to 1023 --round toward-zero --word 32")
    == ["t: u32 = x * 0x1f3fd", "y: u32 = x * 87 + (t >> 17)", "return y"]
}

test "a tie step is used if nothing else fits within --product-words" {
  expect recipe_lines("find 441/480 --to 8300 --round floor --word 32 --product-words 1") == [
    "t: u32 = x * 0x3accd",
    "y: u32 = t >> 18",
    "rest: u32 = t & 0x3ffff",
    "if rest < 2: y -= y & 1",
    "return y",
  ]

  expect recipe_lines("find 1024/3600 --to 3599 --round ceiling --word 16 --product-words 2") == [
    "t: u32 = x * 37283 + 0x1fd99",
    "y: u16 = t >> 17",
    "rest: u32 = t & 0x1ffff",
    "if rest < 391: y -= y & 1",
    "return y",
  ]
}

test "a tie step that no width can do without gets the narrowest product" {
  expect recipe_lines("find 255/1000 --to 1000 --round half-even --word 32") == [
    "t: u32 = x * 2089 + 4092",
    "y: u32 = t >> 13",
    "rest: u32 = t & 0x1fff",
    "if rest < 25: y -= y & 1",
    "return y",
  ]
}

test "a whole part is better than a third word" {
  expect recipe_lines("find 60000/255 --to 255 --round half-away --word 16")
    == ["t: u32 = x * 301 + 526", "y: u16 = x * 235 + (t >> 10)", "return y"]
}

test "a wrong candidate from Go isn't printed" {
  Search.derive.answer_next(plain_recipe(32, 1, 204, 11))
  expect nodiv("find 1/10 --to 1000 --round floor --word 32") == 3
  expect Stdout.out.starts_with("Undecided") and not Stdout.out.contains("204")
}

test "find gives no recipe with a bias, even if Go proposes a right one" {
  Search.derive.answer_next(Recipe { ..plain_recipe(32, 1, 51, 9), bias: Integer.from_int(1) })
  expect nodiv("find 1/10 --to 99 --round floor --word 32") == 3
}

test "a mistake on the command line is named" {
  (arguments, message) = each(
    ("1/3 --from 5 --to 4 --word 8", "--to is below --from"),
    ("1/3 --to 256 --word 8", "--to doesn't fit in u8"),
    ("1/3 --from -1 --to 128 --word 8", "--to doesn't fit in i8"),
    ("1/3 --from -129 --to 0 --word 8", "--from doesn't fit in i8"),
    ("1/0 --to 9 --word 8", "FRACTION must be P/Q"),
    ("1/3 --to 9 --word 0", "--word must be"),
    ("1/3 --to 9 --word 2^16+1", "--word must be"),
    ("1/3 --to 9 --word 2^64+8", "--word must be"),
    ("1/3 --to 9 --word 8 --product-words 4", "--product-words must be"),
  )
  expect nodiv("find {arguments} --round floor") == 2
  expect Stdout.out == "" and Log.lines.any(line => line.contains(message))
}

const check_tenth = "check 1/10 --round floor --multiplier 205 --shift 11"

test "check accepts right constants, and says how wrong ones fail" {
  (arguments, code, start) = each(
    ("--to 1028 --word 32", 0, "Accepted: x * 1/10, rounded toward minus infinity"),
    (
      "--to 1029 --word 32",
      1,
      "Rejected: at x = 1029, the recipe gives 103, but the answer is 102.",
    ),
    ("--to 320 --word 16", 1, "Rejected: at x = 320, the product is 65600, which overflows u16."),
    ("--to 320 --word 16 --product-words 2", 0, "Accepted"),
    ("--to 9 --word 8", 1, "Rejected: the shift has to be less than the product's width."),
    (
      "--from -1 --to 9 --word 32",
      1,
      "Rejected: at x = -1, the recipe gives 0, but the answer is -1.",
    ),
    ("--from -99 --to 99 --word 32 --negative-addend 1843", 0, "Accepted"),
  )
  expect nodiv("{check_tenth} {arguments}") == code
  expect Stdout.out.starts_with(start)
}

const width_hint = "--product-words sets the product's width."

const word_hint =
  "If your code works in one wider type, pass its width as --word, with --product-words 1."

test "constants that don't fit the machine are rejected with the reason, and its hint" {
  (constants, reason, hint) = each(
    ("--multiplier 1 --shift 8", "the shift has to be less", width_hint),
    (
      "--multiplier 1 --shift 7 --product-words 3",
      "a three-word product has to be shifted",
      width_hint,
    ),
    ("--multiplier 256 --shift 7", "the multiplier has to fit", word_hint),
    ("--multiplier 2^16 --shift 8 --product-words 3", "the multiplier has to fit", word_hint),
    ("--multiplier 256 --shift 7 --signed-product", "the multiplier has to fit", word_hint),
    ("--multiplier 1 --shift 7 --addend 256", "an addend has to fit", width_hint),
    ("--multiplier 1 --shift 7 --whole 256", "the whole part has to fit", word_hint),
    ("--multiplier 1 --shift 7 --tie 128", "the tie threshold has to fit", width_hint),
    ("--multiplier 128 --shift 7 --signed-product", "each constant has to fit", width_hint),
    ("--multiplier 1 --shift 7 --bias 256 --signed", "the bias has to fit", word_hint),
  )
  expect nodiv("check 1/10 --to 9 --round floor --word 8 {constants}") == 1
  expect Stdout.out.starts_with("Rejected: {reason}") and not Stdout.out.contains("at x =")
  expect Stdout.out.ends_with(". {hint}\n")
}

test "check takes a whole part and a tie threshold, and one addend serves both signs" {
  constants = "--whole 1 --multiplier 2 --shift 2 --addend 3 --tie 2"
  expect nodiv("check 3/2 --from -80 --to 80 --round half-even --word 8 {constants}") == 0
}

test "right constants aren't accepted without a proof" {
  Corners.locate.answer_next(Staircase {
    line: line_of(1, 0, 10),
    tight: between(0, 10),
    loose: between(9, 19),
  })

  expect nodiv("{check_tenth} --to 1028 --word 32") == 3
  expect Stdout.out.starts_with("Undecided")
}

test "rejected constants are shown where they first fail" {
  expect nodiv("{check_tenth} --to 65535 --word 32") == 1
  expect Stdout.out.contains(
    "Its widest exact range is 0 <= x <= 1028.\n  Just past that, at x = 1029,"
  )
}

test "a shift can be copied from a disassembly" {
  constants = "--multiplier 0xcccccccd --shift 0x23 --product-words 2"
  expect nodiv("check 1/10 --to 2^32-1 --round floor --word 32 {constants}") == 0
}

test "every option that takes a number takes it in the ways that --help lists" {
  command = each(
    "find 3/2",
    "check 3/2 --whole 1 --multiplier 2 --shift 2 --addend 3 --negative-addend 3 --tie 2",
    "check 3/2 --whole 1 --multiplier 2 --shift 2 --bias 1 --addend 1 --tie 2",
  )
  arguments = "{command} --from 1 --to 80 --round half-even --word 16 --product-words 2"
  expect nodiv(arguments) == 0
  expected = Stdout.out

  words = arguments.words().map(word => "{word}")
  for at, word in words {
    n = word.to_int() else continue
    for spelling in ["0x{n.hex(1)}", "0_{n}", "10^0+{n - 1}", "2^7-{128 - n}"] {
      Stdout.out.clear()
      expect nodiv("{words[..at].join(" ")} {spelling} {words[at + 1..].join(" ")}") == 0
      expect Stdout.out == expected
    }
  }
}

test "a sign step without a signed product is a mistake" {
  expect nodiv("{check_tenth} --from -9 --to 9 --word 32 --sign-step") == 2
  expect Stdout.out == ""
    and Log.lines.any(line => line.contains("--sign-step needs --signed-product"))
}

test "a signed product makes the word signed" {
  expect nodiv("{check_tenth} --to 2^15 --word 16 --signed-product") == 2
  expect Log.lines.any(line => line.contains("--to doesn't fit in i16"))
}

test "a signed product's rejection has the hint unless y overflows" {
  (arguments, reason, has_hint) = each(
    ("3/1 --from -43 --multiplier 3", "at x = -43, the product is -129, which overflows i8.", true),
    (
      "299/100 --from -43 --multiplier 3 --negative-addend 1",
      "at x = -43, part of the product is -129, which overflows i8.",
      true,
    ),
    (
      "3/1 --from -43 --multiplier 0 --whole 3",
      "at x = -43, y is -129, which overflows i8.",
      false,
    ),
    (
      "299/100 --from -44 --multiplier 0 --whole 3 --negative-addend 3 --sign-step",
      "at x = -44, part of y is -132, which overflows i8.",
      true,
    ),
    (
      "299/100 --from -43 --multiplier 1 --whole 2 --sign-step",
      "at x = -43, part of y is -129, which overflows i8.",
      true,
    ),
    ("3/1 --multiplier 128", "each constant has to fit in the product's signed type. --", true),
  )
  expect nodiv("check {arguments} --to 9 --round ceiling --word 8 --shift 0 --signed-product") == 1
  expect Stdout.out.starts_with("Rejected: {reason}")
  expect Stdout.out.contains(width_hint) == has_hint
}

test "with a signed product, an eighth rounded down is a bare shift" {
  expect recipe_lines("find 1/8 --from -2^31 --to 2^31-1 --round floor --word 32 --signed-product")
    == ["t: i32 = x", "y: i32 = t >> 3", "return y"]
}

test "find takes no sign step that would overflow part of y" {
  problem = "299/100 --to -1 --round ceiling --word 8 --signed-product"
  expect recipe_lines("find {problem} --from -42")
    == ["t: i8 = x * 3", "y: i8 = t + (1 if x < 0 else 0)", "return y"]
  expect recipe_lines("find {problem} --from -43")
    == ["t: i8 = x + 1", "y: i8 = x * 2 + t", "return y"]
}

test "with a signed product, find says as before why there's no recipe" {
  expect nodiv("find 2/1 --to 64 --round floor --word 8 --signed-product") == 1
  expect Stdout.out.starts_with("No recipe: the answer for x = 64 is 128, which overflows i8.")

  Stdout.out.clear()
  expect nodiv("find 1/10 --to 2^31-1 --round floor --word 32 --signed-product --product-words 1")
    == 1
  expect Stdout.out.starts_with("No recipe was found whose product fits in 32 bits.")
}

fn outcome(arguments: Str) -> (u8, Text) {
  Stdout.out.clear()
  code = nodiv(arguments)
  (code, Stdout.out.utf8_lossy())
}

test "a bias with a signed product is a mistake, even if it's too large as well" {
  problem = "1/10 --to 1000 --round half-away --word 32 --multiplier 205 --shift 11"
  expect outcome("check {problem} --bias {each("5", "2^32")} --signed-product") == (2, "")
  expect Log.lines.any(line => line.contains("--bias has to be 0 with --signed-product"))
}

test "a bias is never negative, and find takes none" {
  command = each("{check_tenth} --bias -1", "find 1/10 --round floor --bias 0")
  expect outcome("{command} --to 99 --word 32") == (2, "")
  expect Log.lines.any(line => line.contains("--bias"))
}

test "a bias of 0 changes no report" {
  range = each("--to 1028", "--to 1029", "--from -9 --to 9", "--to 99 --whole 2^32")
  arguments = "{check_tenth} {range} --word 32 {each("", "--signed-product")}"
  expect outcome("{arguments} --bias 0") == outcome(arguments)
}

test "an overflow of b is named, with the hint about the word, and ends the widest range" {
  constants = "--multiplier 2^32-1 --shift 32 --bias 1 --product-words 2"
  expect nodiv("check 1/1 --to 2^32-1 --round floor --word 32 {constants}") == 1
  expect Stdout.out.utf8_lossy().split_text("\n\n").list()[0] == """
    Rejected: at x = 4294967295, b is 4294967296, which overflows u32.
      Its widest exact range is 0 <= x <= 4294967294.
      Just past that, at x = 4294967295, b is 4294967296, which overflows u32.
      {word_hint}
    """
}

test "in a signed word, the hint for b comes before the line about |x|" {
  constants = "--multiplier 1 --shift 9 --bias 200 --product-words 2"
  expect nodiv("check 1/1000 --from -56 --to 0 --round toward-zero --word 8 {constants}") == 1
  expect Stdout.out.starts_with("Rejected: at x = -56, b is 256")
  expect Stdout.out.contains("u8.\n  {word_hint}\n  This verdict is for code that works on |x|.")
}

test "a b that only overflows just past the widest range gets no hint" {
  (arguments, code, start) = each(
    ("1/10 --to 254 --multiplier 51 --shift 9 --bias 1", 0, "Accepted"),
    ("2/1 --to 255 --whole 2 --multiplier 1 --shift 9 --bias 200", 1, "Rejected: at x = 255, y is"),
  )
  expect nodiv("check {arguments} --round floor --word 8 --product-words 2") == code
  expect Stdout.out.starts_with(start)
    and Stdout.out.contains(", b is 256, which overflows u8.\n\n")
  expect not Stdout.out.contains(word_hint)
}

test "a bias that's too much for the product gets a counterexample, unlike such an addend" {
  expect nodiv("{check_tenth} --to 9 --word 16 --bias 320") == 1
  expect Stdout.out.starts_with("Rejected: at x = 0, the product is 65600, which overflows u16.")
}

fn without_recipe(report: Str) -> List<Text> {
  report.split_text("\n\n").filter(part => not part.starts_with("Recipe")).map(part => "{part}")
}

test "a bias gives the report that larger addends do, apart from its lines, unless b overflows" {
  set_time_limit(120s)
  var rng = random.new(10), accepted = 0
  for _ in 0..600 {
    denominator = 2 + rng.below(12)
    numerator = 1 + rng.below(2 * denominator)
    product_words = 1 + rng.below(3)
    shift = if product_words == 3 { 10 + rng.below(4) } else { 2 + rng.below(6) }
    multiplier = ((numerator % denominator) << shift) / denominator + rng.below(2)
    bias = 1 + rng.below(denominator / 2)
    addend = rng.below(3)
    negative_addend = rng.below(3)
    rule = rng.choice(["ceiling", "away-from-zero", "half-away", "half-even"]) else panic("no rule")

    // In a signed word, b has room for any of these biases.
    common = "check {numerator}/{denominator} --from {-rng.below(9)} --to {rng.below(30)} --signed "
      + "--round {rule} --word 10 --product-words {product_words} --multiplier {multiplier} "
      + "--shift {shift} --whole {numerator / denominator} --tie {rng.below(2)}"
    more = bias * multiplier
    (code, biased) =
      outcome("{common} --bias {bias} --addend {addend} --negative-addend {negative_addend}")
    (expected_code, expected) =
      outcome("{common} --addend {addend + more} --negative-addend {negative_addend + more}")
    expect code == expected_code and without_recipe(biased) == without_recipe(expected)
    if code == 0 { accepted += 1 }
  }

  expect accepted > 20
}

test "a second --to can't turn a rejection into an acceptance" {
  expect outcome("{check_tenth} --to 65535 --word 32 --to 100") == (2, "")
  expect Log.lines.any(line => line.contains("--to was given twice"))
}

test "an option that takes a value can't be given twice, even with the same value" {
  command = each(
    "find 3/2",
    "check 3/2 --whole 1 --multiplier 2 --shift 2 --bias 0 --addend 3 --negative-addend 3 --tie 2",
  )
  arguments = "{command} --from 1 --to 80 --round half-even --word 16 --product-words 2"
  expect nodiv(arguments) == 0

  words = arguments.words().map(word => "{word}")
  for at in 2..words.size by 2 {
    (option, value) = (words[at], words[at + 1])
    for repeat in ["{option} {value}", "{option}={value}"] {
      Log.lines.clear()
      expect outcome("{arguments} {repeat}") == (2, "")
      expect Log.lines.any(line => line.contains("{option} was given twice"))
    }
  }
}

test "an option before the command isn't dropped for a later one, even if its value is wrong" {
  expect outcome("--to {each("65535", "x")} {check_tenth} --to 100 --word 32") == (2, "")
  expect Log.lines.any(line => line.contains("--to"))
}

test "repeating an option that takes no value is harmless" {
  (command, flag) = each(
    ("find 1/4 --round toward-zero --from -8", "--signed"),
    ("find 1/4 --round toward-zero", "--signed-product"),
    (check_tenth, "--signed"),
    (check_tenth, "--signed-product"),
    ("{check_tenth} --signed-product", "--sign-step"),
  )
  arguments = "{command} --to 8 --word 16 {flag}"
  once = outcome(arguments)
  expect once.0 == 0 and outcome("{arguments} {flag}") == once
}

test "the hints lead to the true verdict on code that works in one wider type" {
  set_time_limit(120s)
  var rng = random.new(11), hinted = [0, 0]
  for _ in 0..800 {
    divisor = 2 + rng.below(20)
    (rule, bias) = if rng.below(2) == 0 { ("floor", 0) } else { ("ceiling", divisor - 1) }
    shift = 6 + rng.below(6)
    multiplier = (1 << shift).ceil_div(divisor)
    highest = rng.below(64)

    // The code takes a 6-bit x, and works in 12 bits.
    var verdict: u8 = 0
    for x in 0..=highest {
      product = (x + bias) * multiplier
      if product >= 4096 or (product >> shift) != (x + bias) / divisor { verdict = 1 }
    }

    command = "check 1/{divisor} --to {highest} --round {rule} --multiplier {multiplier} "
      + "--shift {shift} --bias {bias}"
    (code, text) = outcome("{command} --word 6 --product-words 2")
    if text.contains(word_hint) {
      expect nodiv("{command} --word 12 --product-words 1") == verdict
      hinted[verdict] += 1
    } else {
      expect code == verdict
    }

    // The product's width was right, so only an overflow is a reason to bring it up.
    expect text.contains(", the product is ") or not text.contains(width_hint)
  }

  expect hinted.all(count => count > 10)
}

test "the longest word's whole range can be written as a power" {
  set_time_limit(120s)
  command = "find 1/7 --round floor --word 65536"
  expected = outcome("{command} --to 0x{"f".repeat(16_384)}")
  expect expected.0 == 0 and outcome("{command} --to 2^65536-1") == expected
}

test "the message for too large an exponent gives the limit" {
  expect outcome("find 1/7 --to 2^65537 --round floor --word 32") == (2, "")
  expect Log.lines.any(line => line.contains("65536"))
}

// A command line with N in place of one number of its fraction, its range or its constants.
fn with_a_blank() -> Text {
  arguments = each(
    "N/7 --to 9 --multiplier 1 --shift 3",
    "1/N --to 9 --multiplier 1 --shift 3",
    "1/7 --to 9 --multiplier 1 --shift 3 --from -N",
    "1/7 --to N --multiplier 1 --shift 3",
    "1/7 --to 9 --multiplier N --shift 3",
    "1/7 --to 9 --multiplier 1 --shift N",
    "1/7 --to 9 --multiplier 1 --shift 3 --bias N",
    "1/7 --to 9 --multiplier 1 --shift 3 --addend N",
    "1/7 --to 9 --multiplier 1 --shift 3 --negative-addend N",
    "1/7 --to 9 --multiplier 1 --shift 3 --whole N",
    "1/7 --to 9 --multiplier 1 --shift 3 --tie N",
  )
  "check {arguments} --round floor --word 8"
}

test "the largest exponent gives what the same number does in hexadecimal, wherever it is" {
  set_time_limit(120s)
  (arguments, base) = (with_a_blank(), each(2, 10))
  hex = "0x{Integer.from_int(base).pow(65_536).to_radix(16)}"
  expected = (outcome(arguments.replace("N", hex)), Log.lines)
  Log.lines.clear()
  expect (outcome(arguments.replace("N", "{base}^65536")), Log.lines) == expected
}

test "a larger exponent is a mistake wherever it is, and the message gives the limit" {
  number = each("2^65537", "10^65537-1", "2^18446744073709551616")
  expect outcome(with_a_blank().replace("N", number)) == (2, "")
  expect Log.lines.any(line => line.contains("65536"))
}
