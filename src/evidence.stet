// The inequalities that an accepted recipe rests on, and the cases to test a port of it with.
import big { Integer }
import unicode
import ./bounds { Corner, ErrorBound }
import ./formula { Share }
import ./ranges
import ./recipe { Value }
import ./search/search { Sample }
import ./staircase { Line }
import ./survey { Section }
import ./verdict { Accepted }

pub fn error_bounds(accepted: Accepted) -> List<Text> {
  var lines: List<Text> = ["A bound that holds at a staircase's corners holds all along it."]
  for bound in accepted.error_bounds { lines += [""] + section(bound) }
  lines
}

table subject(share: Share) -> Str {
  :all_of_it  => "|answer|"
  :lower_half => "|answer| // 2"
  :upper_half => "(|answer| + 1) // 2"
}

fn section(bound: ErrorBound) -> List<Text> {
  ErrorBound { section: Section { track, staircase }, magnitudes, exact, actual } = bound
  var rows: List<List<Text>> = [["corner n", "k", "r", "e"]]
  for Corner { n, step, exact_remainder, actual_remainder } in bound.corners() {
    rows.push(["{n}", "{step}", "{exact_remainder}", "{actual_remainder}"])
  }

  [
    "For n = {if track.is_negative { "-x" } else { "x" }} from {magnitudes.low} to {magnitudes.high}:",
    "  {subject(track.share)} is k = {quotient(staircase.line)}",
    "  fraction: {remainder_bound("r", exact)}",
    "  recipe:   {remainder_bound("e", actual)}",
  ] + aligned(rows).map(row => "    {row}")
}

fn dividend(line: Line) -> Text {
  product = if line.slope.to_int() == 1 { "n" } else { "{line.slope}*n" }
  if line.offset.is_zero() { return product }
  "{product} {if line.offset.negative { "-" } else { "+" }} {line.offset.abs()}"
}

fn quotient(line: Line) -> Text {
  above = if line.offset.is_zero() { dividend(line) } else { "({dividend(line)})" }
  "{above} // {line.divisor}"
}

fn remainder_bound(name: Str, line: Line) -> Text {
  "0 <= {name} < {line.divisor}, where {name} = {dividend(line)} - {line.divisor}*k"
}

pub fn size_bounds(accepted: Accepted) -> List<Text> {
  recipe = accepted.recipe
  base = "2^{recipe.word.bits}"
  product = if recipe.product_words == 3 { "high * {base} + low % {base}" } else { "t" }
  [size_bound(accepted, product, :product), size_bound(accepted, "y", :scaled)]
}

// A value grows with the input's magnitude, so it's largest at an end of the range.
fn size_bound(accepted: Accepted, name: Str, value: Value) -> Text {
  at_low = accepted.recipe.compute(value, accepted.problem.range.low)
  at_high = accepted.recipe.compute(value, accepted.problem.range.high)
  largest = if at_low.compare(at_high) > 0 { at_low } else { at_high }
  "{name} <= {largest} < 2^{accepted.recipe.type_of(value).bits}"
}

// The corners and ends, which catch wrong constants, and their neighbors and those of zero, which
// catch a port that's off by one or slips on a sign. The answers come from dividing.
pub fn test_cases(accepted: Accepted) -> List<Sample> {
  // Each test case is in the range, and has the exactly rounded answer.
  claim every sample in result {
    accepted.problem.range.covers(sample.input.value())
      and accepted.problem.scaling.is_answer(sample.input.value(), sample.answer.value())
  }

  problem = accepted.problem
  centers = problem.decisive_inputs(accepted.error_bounds.map(bound => bound.section))
    + [Integer.from_int(0)]
  var samples = List<Sample>()
  for input in ranges.ascending(centers.flat_map(x => [x.sub_int(1), x, x.add_int(1)])) {
    if problem.range.has(input) {
      samples.push(Sample { input, answer: problem.scaling.answer(input) })
    }
  }

  samples
}

pub fn test_table(accepted: Accepted) -> List<Text> {
  var rows: List<List<Text>> = [["x", "answer"]]
  for sample in test_cases(accepted) { rows.push(["{sample.input}", "{sample.answer}"]) }
  aligned(rows)
}

fn aligned(rows: [List<Text>]) -> List<Text> {
  unicode.format_table(rows, rows[0].map(_ => unicode.Align.right)).lines().map(line => "{line}")
}
