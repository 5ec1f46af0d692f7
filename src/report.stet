// What a run found, and how that's worded for the user.
import big { Integer }
import ./evidence
import ./finder { Finding }
import ./listing
import ./ranges { Range }
import ./reach { Reach }
import ./recipe { Misfit, ProductWords, Recipe, Value }
import ./search/search { Sample }
import ./survey { Problem }
import ./verdict { Accepted, Counterexample, Verdict }
import ./words { Word }

// A report is data until it's printed, so that claims can say what the user is shown.
pub type Report =
  | accepted(Accepted, Reach?, Author)
  | refuted(Problem, Counterexample, Reach?)
  | misfit(Misfit)
  | answer_overflows(sample: Sample, last_fit: Integer, word: Word)
  | nothing(product_bits: Int)
  | unproved
  | undecided

// Who chose a recipe's constants. Only the user's are ever refuted.
pub type Author = user | finder

// The wider range that comes with a recipe is the widest for that recipe, fraction and rounding.
pub spec fn Report.has_its_own_reach(self) -> Bool {
  match self {
    :accepted(accepted, some(reach), _) =>
      reach.is_about(accepted.problem, accepted.recipe) and reach.is_widest_for(accepted.problem)
    :refuted(problem, found, some(reach)) =>
      reach.is_about(problem, found.recipe) and reach.is_widest_for(problem)
    else => true
  }
}

pub fn of_finding(finding: Finding, word: Word, max_product_words: ProductWords) -> Report {
  claim (result is :accepted(_, _, _)) == (finding is :found(_))
  claim if result is :accepted(accepted, _, author) {
    finding == :found(accepted) and author == :finder
  }

  claim if result is :answer_overflows(sample, last_fit, named) {
    finding == :answer_overflows(sample, last_fit) and named == word
  }

  claim result is not :refuted(_, _, _) | :misfit(_) and result.has_its_own_reach()

  match finding {
    :found(accepted) =>
      :accepted(accepted, reach.measure(accepted.problem, accepted.recipe), :finder)
    :answer_overflows(sample, last_fit) => :answer_overflows(sample, last_fit, word)
    :nothing => :nothing(max_product_words * word.bits)
    :unproved => :unproved
  }
}

pub fn of_verdict(problem: Problem, verdict: Verdict) -> Report {
  claim (result is :accepted(_, _, _)) == (verdict is :accepted(_))
  claim if result is :accepted(accepted, _, author) {
    verdict == :accepted(accepted) and author == :user
  }

  claim if result is :refuted(asked, found, _) { asked == problem and verdict == :refuted(found) }
  claim (result is :misfit(_)) == (verdict is :misfit(_))
  claim result is not :answer_overflows(_, _, _) and result.has_its_own_reach()

  match verdict {
    :accepted(accepted) =>
      :accepted(accepted, reach.measure(accepted.problem, accepted.recipe), :user)
    :refuted(found) => :refuted(problem, found, reach.measure(problem, found.recipe))
    :misfit(misfit) => :misfit(misfit)
    :undecided => :undecided
  }
}

pub fn Report.exit_code(self) -> u8 {
  claim (result == 0) == (self is :accepted(_, _, _))

  match self {
    :accepted(_, _, _) => 0
    :refuted(_, _, _) | :misfit(_) | :answer_overflows(_, _, _) | :nothing(_) => 1
    :unproved | :undecided => 3
  }
}

pub fn Report.text(self) -> Text {
  match self {
    :accepted(accepted, reach, author) => acceptance(accepted, reach, author)
    :refuted(problem, counterexample, reach) => refutation(problem, counterexample, reach)
    :misfit(misfit) => "Rejected: {broken_limit(misfit)}. {misfit_hint(misfit).message}"
    :answer_overflows(sample, last_fit, word) =>
      "No recipe: the answer for x = {sample.input} is {sample.answer}, which overflows {word}."
        + "\n  Answers fit as far as x = {last_fit}."
    :nothing(product_bits) => "No recipe was found whose product fits in {product_bits} bits. "
      + "Narrow the range, or raise --product-words."
    :unproved => "Undecided: the derived constants couldn't be proved. This is a bug in nodiv."
    :undecided =>
      "Undecided: the constants were neither proved nor disproved. This is a bug in nodiv."
  }
}

table broken_limit(misfit: Misfit) -> Str {
  :long_shift  => "the shift has to be less than the product's width"
  :short_shift => "a three-word product has to be shifted by at least a word"
  :multiplier  => "the multiplier has to fit in a word, or in two for a three-word product"
  :addend      => "an addend has to fit in the product"
  :whole       => "the whole part has to fit in a word"
  :tie         => "the tie threshold has to fit in the bits that are shifted out, which may be two words at most"
  :signed_type => "each constant has to fit in the product's signed type"
  :bias        => "the bias has to fit in a word"
}

table value_name(value: Value) -> Str {
  :input                    => "the input"
  :product                  => "the product"
  :multiple                 => "part of the product"
  :scaled                   => "y"
  :whole_term or :unstepped => "part of y"
  :output                   => "the result"
  :biased                   => "b"
}

// Which width a rejection asks the user to look at. What has to fit in a word points to the word,
// even if a third word would make room for it, since the verdict would then be for other code.
table Hint      | message: Str {
  product_width | "--product-words sets the product's width."
  word_width    | "If your code works in one wider type, pass its width as --word, with --product-words 1."
}

table misfit_hint(misfit: Misfit) -> Hint {
  :long_shift or :short_shift or :addend or :tie or :signed_type => :product_width
  :multiplier or :whole or :bias                                 => :word_width
}

table overflow_hint(value: Value) -> Hint? {
  :product or :multiple or :whole_term or :unstepped => :product_width
  :biased                      => :word_width
  :input or :scaled or :output => none
}

fn hints(counterexample: Counterexample) -> List<Text> {
  value = counterexample.overflow else return []
  if overflow_hint(value) is some(hint) { [hint.message] } else { [] }
}

const magnitude_warning =
  "This verdict is for code that works on |x|. If yours works on x itself, pass --signed-product."

fn warnings(recipe: Recipe) -> List<Text> {
  if recipe.takes_magnitude() { [magnitude_warning] } else { [] }
}

fn refutation(problem: Problem, counterexample: Counterexample, reach: Reach?) -> Text {
  claim if counterexample.recipe.takes_magnitude() { result.contains(magnitude_warning) }

  layout(
    "Rejected: {failure(counterexample)}.",
    extent(problem, reach) + hints(counterexample) + warnings(counterexample.recipe),
    [steps(counterexample.recipe)],
  )
}

// The first section gives the verdict, and the others support it.
fn layout(heading: Str, lines: [Text], sections: [Text]) -> Text {
  claim if lines.last() is some(last) { result.contains(last) }

  section(heading, lines) + "\n\n" + sections.join("\n\n")
}

// Says how far a recipe is exact, if that's known and isn't simply the range that was asked about.
fn extent(problem: Problem, reach: Reach?) -> List<Text> {
  Reach { widest, failures } = reach else return []
  var lines = List<Text>()
  if widest.problem != problem {
    lines.push("Its widest exact range is {span(widest.problem.range)}.")
  }

  for counterexample in failures { lines.push("Just past that, {failure(counterexample)}.") }
  lines
}

fn failure(counterexample: Counterexample) -> Text {
  Counterexample { scaling, recipe, input, overflow } = counterexample
  "at x = {input}, "
    + if overflow is some(value) {
      "{value_name(value)} is {recipe.compute(value, input)}, which overflows {recipe.type_of(value)}"
    } else {
      "the recipe gives {recipe.compute(:output, input)}, but the answer is {scaling.answer(input)}"
    }
}

fn acceptance(accepted: Accepted, reach: Reach?, author: Author) -> Text {
  claim if author == :user and accepted.recipe.takes_magnitude() {
    result.contains(magnitude_warning)
  }

  scaling = accepted.problem.scaling
  layout(
    "Accepted: x * {scaling.numerator}/{scaling.denominator}, rounded {scaling.rounding.description}",
    ["It's exact, with no overflow, for {span(accepted.problem.range)}."]
      + extent(accepted.problem, reach)
      + if author == :user { warnings(accepted.recipe) } else { [] },
    [
      steps(accepted.recipe),
      section("Error bounds", evidence.error_bounds(accepted)),
      section("Size bounds", evidence.size_bounds(accepted)),
      section("Test cases", evidence.test_table(accepted)),
    ],
  )
}

fn steps(recipe: Recipe) -> Text {
  proved require recipe.misfit() is none

  section(
    "Recipe (each line is worked out at the width of its widest variable)",
    listing.steps(recipe),
  )
}

fn span(range: Range) -> Text { "{range.low} <= x <= {range.high}" }

fn section(title: Str, lines: [Text]) -> Text {
  claim if lines.last() is some(last) { result.ends_with(last) }

  title + lines.map(line => if line.is_empty() { "\n" } else { "\n  {line}" }).join("")
}
