// Finds a recipe. Go derives a candidate, which is then judged just as a user's constants are.
import big { Integer }
import ./recipe { ProductWords, Recipe }
import ./scaling { Scaling }
import ./search/search { Request, Sample, Search }
import ./survey { Problem }
import ./verdict { Accepted }
import ./words { Word }

pub type Finding =
  | found(Accepted)
  | answer_overflows(sample: Sample, last_fit: Integer)  // No recipe could give this answer.
  | nothing
  | unproved  // Go's candidate wasn't accepted.

// Whether an end of the range really has this answer, which the word can't hold, and `last_fit` is
// where the answers stop fitting on the way out to it.
pub spec fn shows_overflow(
  problem: Problem,
  word: Word,
  sample: Sample,
  last_fit: Integer,
) -> Bool {
  (sample.input == problem.range.low or sample.input == problem.range.high)
    and problem.scaling.is_answer(sample.input.value(), sample.answer.value())
    and not word.holds(sample.answer.value())
    and is_last_fit(problem.scaling, word, sample.input.value(), last_fit.value())
}

spec fn is_last_fit(scaling: Scaling, word: Word, too_far: Int, x: Int) -> Bool {
  next = if too_far < 0 { x - 1 } else { x + 1 }
  (too_far < x <= 0 or 0 <= x < too_far)
    and word.holds(scaling.rounded(x))
    and not word.holds(scaling.rounded(next))
}

// Whether Go was asked for this kind of recipe, and had none. That it misses none is only tested.
spec fn was_ruled_out(
  word: Word,
  is_signed_product: Bool,
  product_words: Int,
  allows_tie_step: Bool,
) -> Bool {
  any Search.derive(request) returned none {
    request.word == word
      and request.is_signed_product == is_signed_product
      and request.product_words == product_words
      and request.allows_tie_step == allows_tie_step
  }
}

// Prefers no tie step, and then the narrowest product. A tie step is the last resort for any rule,
// since it can make do with a smaller shift even if no answer is a tie.
pub fn find(
  problem: Problem,
  word: Word,
  max_product_words: ProductWords,
  is_signed_product: Bool = false,
) -> Finding {
  require word.is_signed or not is_signed_product

  // What's found is for the problem and the machine that were asked about, and has no bias.
  claim if result is :found(accepted) {
    accepted.problem == problem
      and accepted.recipe.word == word
      and accepted.recipe.is_signed_product == is_signed_product
      and accepted.recipe.product_words <= max_product_words
      and accepted.recipe.bias.is_zero()
  }

  claim if result is :answer_overflows(sample, last_fit) {
    shows_overflow(problem, word, sample, last_fit)
  }

  // There's a tie step only if every allowed width was searched in vain for a recipe without one.
  claim if result is :found(accepted) and not accepted.recipe.tie.is_zero() {
    every width in 1..=max_product_words { was_ruled_out(word, is_signed_product, width, false) }
  }

  // Each narrower product was searched in vain too, with a tie step if this recipe has one.
  claim if result is :found(accepted) {
    every width in 1..accepted.recipe.product_words {
      was_ruled_out(word, is_signed_product, width, not accepted.recipe.tie.is_zero())
    }
  }

  // Preferring no tie step never costs the user a recipe.
  claim if result is :nothing {
    every width in 1..=max_product_words {
      was_ruled_out(word, is_signed_product, width, false)
        and was_ruled_out(word, is_signed_product, width, true)
    }
  }

  if overflowing_end(problem, word) is some(end) {
    return :answer_overflows(end, last_input_that_fits(problem.scaling, word, end.input))
  }

  var request = Request {
    samples: decisive_samples(problem),
    word,
    product_words: 1,
    allows_tie_step: false,
    is_signed_product,
    whole: Scaling { ..problem.scaling, rounding: :floor }.answer(Integer.from_int(1)),
  }

  for allows_tie_step in [false, true] {
    for product_words in 1..=max_product_words {
      request = Request { ..request, product_words, allows_tie_step }
      candidate = Search.derive(request) else continue
      if not is_as_requested(candidate, request) { return :unproved }
      :accepted(accepted) = verdict.judge(problem, candidate) else return :unproved
      return :found(accepted)
    }
  }

  :nothing
}

// An end of the range whose answer doesn't fit the word. If both fit, so do all those between them.
fn overflowing_end(problem: Problem, word: Word) -> Sample? {
  for input in [problem.range.high, problem.range.low] {
    answer = problem.scaling.answer(input)
    if not word.has(answer) { return Sample { input, answer } }
  }

  none
}

// The corners of an answer's halves pin down any recipe, with a tie step or without.
fn decisive_samples(problem: Problem) -> List<Sample> {
  inputs = problem.decisive_inputs(problem.survey(has_ties: true))
  inputs.map(input => Sample { input, answer: problem.scaling.answer(input) })
}

// Go isn't trusted to keep to the kind of recipe that it was asked for, which never has a bias.
fn is_as_requested(candidate: Recipe, request: Request) -> Bool {
  candidate.word == request.word
    and candidate.product_words == request.product_words
    and candidate.is_signed_product == request.is_signed_product
    and candidate.bias.is_zero()
    and (request.allows_tie_step or candidate.tie.is_zero())
}

// The last one on the way from zero to an input whose answer overflows.
fn last_input_that_fits(scaling: Scaling, word: Word, too_far: Integer) -> Integer {
  proved require not word.holds(scaling.rounded(too_far.value()))
  claim is_last_fit(scaling, word, too_far.value(), result.value())

  // Start from the last input that fits before rounding. If the inputs fit the word, the fraction
  // is above one, so rounding lets in one more at most.
  (limit, step) = if too_far.negative { (word.range().low, -1) } else { (word.range().high, 1) }
  var last = limit.mul(scaling.denominator).div_rounded(scaling.numerator, :down)
    else panic("zero's answers all fit")
  prove word.holds(scaling.rounded(last.value())) by {
    scaling.stays_within(last.value(), limit.value())
  }

  prove too_far.value() < last.value() <= 0 or 0 <= last.value() < too_far.value() by {
    scaling.stays_within(too_far.value(), limit.value())
  }

  loop {
    invariant word.holds(scaling.rounded(last.value()))

    // It never reaches too_far, whose answer doesn't fit.
    invariant too_far.value() < last.value() <= 0 or 0 <= last.value() < too_far.value()

    next = last.add_int(step)
    if not word.has(scaling.answer(next)) { return last }
    last = next
  }
}
