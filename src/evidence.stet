// The inequalities that an accepted recipe rests on, and the cases to test a port of it with.
import big { Integer }
import unicode
import ./bounds { Corner, ErrorBound }
import ./formula { Share }
import ./ranges { Range }
import ./recipe { Value }
import ./search/search { Sample }
import ./staircase { Line }
import ./survey { Problem, Section }
import ./verdict { Accepted }
import ./words { IntegerType }

pub fn error_bounds(accepted: Accepted) -> List<Text> {
  var lines: List<Text> = ["A bound that holds at a staircase's corners holds all along it."]
  for bound in accepted.error_bounds { lines += [""] + section(bound) }
  lines
}

table subject(share: Share) -> Str {
  :all_of_it  => "|answer|"
  :lower_half => "|answer| // 2"
  :upper_half => "(|answer| + 1) // 2"
}

fn section(bound: ErrorBound) -> List<Text> {
  ErrorBound { section: Section { track, staircase }, magnitudes, exact, actual } = bound
  var rows: List<List<Text>> = [["corner n", "k", "r", "e"]]
  for Corner { n, step, exact_remainder, actual_remainder } in bound.corners() {
    rows.push(["{n}", "{step}", "{exact_remainder}", "{actual_remainder}"])
  }

  [
    "For n = {if track.is_negative { "-x" } else { "x" }} from {magnitudes.low} to {magnitudes.high}:",
    "  {subject(track.share)} is k = {quotient(staircase.line)}",
    "  fraction: {remainder_bound("r", exact)}",
    "  recipe:   {remainder_bound("e", actual)}",
  ] + aligned(rows).map(row => "    {row}")
}

fn dividend(line: Line) -> Text {
  product = if line.slope.to_int() == 1 { "n" } else { "{line.slope}*n" }
  if line.offset.is_zero() { return product }
  "{product} {if line.offset.negative { "-" } else { "+" }} {line.offset.abs()}"
}

fn quotient(line: Line) -> Text {
  above = if line.offset.is_zero() { dividend(line) } else { "({dividend(line)})" }
  "{above} // {line.divisor}"
}

fn remainder_bound(name: Str, line: Line) -> Text {
  "0 <= {name} < {line.divisor}, where {name} = {dividend(line)} - {line.divisor}*k"
}

pub fn size_bounds(accepted: Accepted) -> List<Text> {
  recipe = accepted.recipe
  base = "2^{recipe.word.bits}"
  product = if recipe.product_words == 3 { "high * {base} + low % {base}" } else { "t" }
  [size_bound(accepted, product, :product), size_bound(accepted, "y", :scaled)]
}

fn size_bound(accepted: Accepted, name: Str, value: Value) -> Text {
  Range { low, high } = accepted.extremes(value)
  IntegerType { bits, is_signed } = accepted.recipe.type_of(value)
  if not is_signed { return "{name} <= {high} < 2^{bits}" }
  "-2^{bits - 1} <= {low} <= {name} <= {high} < 2^{bits - 1}"
}

spec fn has_case(samples: [Sample], x: Int) -> Bool {
  any sample in samples { sample.input.value() == x }
}

// Whether x and its two neighbors are all tested, as far as they're in the range.
spec fn surround(samples: [Sample], range: Range, x: Int) -> Bool {
  every near in x - 1..=x + 1 {
    if range.covers(near) { has_case(samples, near) }
  }
}

// The corners and ends, which catch wrong constants, and their neighbors and those of zero, which
// catch a port that's off by one or slips on a sign. The answers come from dividing.
pub fn test_cases(accepted: Accepted) -> List<Sample> {
  // Each test case is in the range, and has the exactly rounded answer.
  claim every sample in result {
    accepted.problem.range.covers(sample.input.value())
      and accepted.problem.scaling.is_answer(sample.input.value(), sample.answer.value())
  }

  // They surround zero, both ends, and every corner of every error bound, on either side of zero.
  spec range = accepted.problem.range
  claim surround(result, range, 0)
  claim surround(result, range, range.low.value()) and surround(result, range, range.high.value())
  claim every bound in accepted.error_bounds {
    every corner in bound.section.staircase.corners() {
      surround(result, range, formula.signed(bound.section.track.is_negative, corner.value()))
    }
  }

  sections = accepted.error_bounds.map(bound => bound.section)
  cases_around(accepted.problem, accepted.problem.decisive_inputs(sections) + [Integer.from_int(0)])
}

fn cases_around(problem: Problem, centers: [Integer]) -> List<Sample> {
  claim every sample in result {
    problem.range.covers(sample.input.value())
      and problem.scaling.is_answer(sample.input.value(), sample.answer.value())
  }

  claim every center in centers { surround(result, problem.range, center.value()) }

  inputs = ranges.ascending(with_neighbors(centers))
  var samples = List<Sample>()
  for at, input in inputs {
    invariant every done in inputs[..at] {
      if problem.range.covers(done.value()) { has_case(samples, done.value()) }
    }

    if problem.range.has(input) {
      samples.push(Sample { input, answer: problem.scaling.answer(input) })
    }
  }

  samples
}

fn with_neighbors(centers: [Integer]) -> List<Integer> {
  claim every center in centers {
    every near in center.value() - 1..=center.value() + 1 { ranges.is_among(near, result) }
  }

  centers.map(x => x.sub_int(1)) + centers + centers.map(x => x.add_int(1))
}

pub fn test_table(accepted: Accepted) -> List<Text> {
  var rows: List<List<Text>> = [["x", "answer"]]
  for sample in test_cases(accepted) { rows.push(["{sample.input}", "{sample.answer}"]) }
  aligned(rows)
}

fn aligned(rows: [List<Text>]) -> List<Text> {
  unicode.format_table(rows, rows[0].map(_ => unicode.Align.right)).lines().map(line => "{line}")
}
