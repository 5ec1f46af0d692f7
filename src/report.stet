// Words what was found for the user.
import ./evidence
import ./finder { Finding }
import ./listing
import ./ranges { Range }
import ./reach { Reach }
import ./recipe { ProductWords, Recipe }
import ./survey { Problem }
import ./verdict { Accepted, Counterexample, Verdict }
import ./words { Word }

pub table Outcome | exit_code: u8 {
  accepted        | 0
  rejected        | 1
  undecided       | 3
}

pub data Report { outcome: Outcome, text: Text }

pub fn of_finding(finding: Finding, word: Word, max_product_words: ProductWords) -> Report {
  claim (result.outcome == :accepted) == (finding is :found(_))

  match finding {
    :found(accepted) => Report { outcome: :accepted, text: acceptance(accepted) }
    :answer_overflows(sample, last_fit) => Report {
      outcome: :rejected,
      text: "No recipe: the answer for x = {sample.input} is {sample.answer}, which overflows {word}."
        + "\n  Answers fit as far as x = {last_fit}.",
    }
    :nothing => Report {
      outcome: :rejected,
      text: "No recipe was found whose product fits in {max_product_words * word.bits} bits. "
        + "Narrow the range, or raise --product-words.",
    }
    :unproved => Report {
      outcome: :undecided,
      text: "Undecided: the derived constants couldn't be proved. This is a bug in nodiv.",
    }
  }
}

pub fn of_verdict(problem: Problem, verdict: Verdict) -> Report {
  claim (result.outcome == :accepted) == (verdict is :accepted(_))

  match verdict {
    :accepted(accepted) => Report { outcome: :accepted, text: acceptance(accepted) }
    :refuted(counterexample) => Report {
      outcome: :rejected,
      text: refutation(problem, counterexample),
    }
    :misfit(misfit) => Report {
      outcome: :rejected,
      text: "Rejected: {misfit.message}. {width_hint}",
    }
    :undecided => Report {
      outcome: :undecided,
      text: "Undecided: the constants were neither proved nor disproved. This is a bug in nodiv.",
    }
  }
}

const width_hint = "--product-words sets the product's width."

fn refutation(problem: Problem, counterexample: Counterexample) -> Text {
  hints: List<Text> = if counterexample.overflow == :product { [width_hint] } else { [] }
  recipe = counterexample.recipe
  section("Rejected: {failure(counterexample)}.", extent(problem, recipe) + hints)
    + "\n\n"
    + steps(recipe)
}

// Says how far a recipe is exact, if that's known and isn't simply the range that was asked about.
fn extent(problem: Problem, recipe: Recipe) -> List<Text> {
  Reach { widest, failures } = reach.measure(problem, recipe) else return []
  var lines = List<Text>()
  if widest.problem != problem {
    lines.push("Its widest exact range is {span(widest.problem.range)}.")
  }

  for counterexample in failures { lines.push("Just past that, {failure(counterexample)}.") }
  lines
}

fn failure(counterexample: Counterexample) -> Text {
  Counterexample { scaling, recipe, input, overflow } = counterexample
  "at x = {input}, "
    + if overflow is some(value) {
      "{value.description} is {recipe.compute(value, input)}, which overflows {recipe.type_of(value)}"
    } else {
      "the recipe gives {recipe.compute(:output, input)}, but the answer is {scaling.answer(input)}"
    }
}

fn acceptance(accepted: Accepted) -> Text {
  scaling = accepted.problem.scaling
  [
    section(
      "Accepted: x * {scaling.numerator}/{scaling.denominator}, rounded {scaling.rounding.description}",
      ["It's exact, with no overflow, for {span(accepted.problem.range)}."]
        + extent(accepted.problem, accepted.recipe),
    ),
    steps(accepted.recipe),
    section("Error bounds", evidence.error_bounds(accepted)),
    section("Size bounds", evidence.size_bounds(accepted)),
    section("Test cases", evidence.test_table(accepted)),
  ].join("\n\n")
}

fn steps(recipe: Recipe) -> Text {
  section(
    "Recipe (each line is worked out at the width of its widest variable)",
    listing.steps(recipe),
  )
}

fn span(range: Range) -> Text { "{range.low} <= x <= {range.high}" }

fn section(title: Str, lines: [Text]) -> Text {
  title + lines.map(line => if line.is_empty() { "\n" } else { "\n  {line}" }).join("")
}
