// Words what was found for the user.
import ./finder { Finding }
import ./listing
import ./ranges { Range }
import ./recipe { ProductWords }
import ./verdict { Accepted }
import ./words { Word }

pub table Outcome | exit_code: u8 {
  accepted        | 0
  rejected        | 1
  undecided       | 3
}

pub data Report { outcome: Outcome, text: Text }

pub fn of_finding(finding: Finding, word: Word, max_product_words: ProductWords) -> Report {
  claim (result.outcome == :accepted) == (finding is :found(_))

  match finding {
    :found(accepted) => Report { outcome: :accepted, text: acceptance(accepted) }
    :answer_overflows(sample) => Report {
      outcome: :rejected,
      text: "No recipe: the answer for x = {sample.input} is {sample.answer}, which overflows {word}.",
    }
    :nothing => Report {
      outcome: :rejected,
      text: "No recipe was found whose product fits in {max_product_words * word.bits} bits. "
        + "Narrow the range, or raise --product-words.",
    }
    :unproved => Report {
      outcome: :undecided,
      text: "Undecided: the derived constants couldn't be proved. This is a bug in nodiv.",
    }
  }
}

fn acceptance(accepted: Accepted) -> Text {
  scaling = accepted.problem.scaling
  [
    section(
      "Accepted: x * {scaling.numerator}/{scaling.denominator}, rounded {scaling.rounding.description}",
      ["It's exact, with no overflow, for {span(accepted.problem.range)}."],
    ),
    section(
      "Recipe (each line is worked out at the width that it declares)",
      listing.steps(accepted.recipe),
    ),
  ].join("\n\n")
}

fn span(range: Range) -> Text { "{range.low} <= x <= {range.high}" }

fn section(title: Str, lines: [Text]) -> Text {
  title + lines.map(line => if line.is_empty() { "\n" } else { "\n  {line}" }).join("")
}
