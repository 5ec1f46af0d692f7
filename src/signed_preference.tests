// A slow search for the recipe with a signed product that `find` should give in a small word. It
// tries recipes in the order of preference, on every input, and calls none of the program's code.
import ./helpers { number, signed_recipe }
import ./model
import ./recipe { Recipe }
import ./survey { Problem }

data Point { x: Int, y: Int }

// What's chosen before the shift.
data Kind { has_tie_step: Bool, product_words: Int, whole: Int, addends: Int, has_sign_step: Bool }

fn kinds_in_order(own_whole: Int, max_product_words: Int) -> List<Kind> {
  var kinds = List<Kind>()
  for has_tie_step in [false, true] {
    for product_words in 1..=max_product_words {
      for whole in Set.of([0, own_whole]) {
        for addends in 0..=2 {
          for has_sign_step in [false, true] {
            kinds.push(Kind { has_tie_step, product_words, whole, addends, has_sign_step })
          }
        }
      }
    }
  }

  kinds
}

pub fn best_recipe(problem: Problem, bits: Int, max_product_words: Int) -> Recipe? {
  points = List.filled_by(
    model.small(problem.range.high) - model.small(problem.range.low) + 1,
    at => {
      x = model.small(problem.range.low) + at
      Point { x, y: model.answer(problem.scaling, x) }
    },
  )

  own_whole = model.small(problem.scaling.numerator) / model.small(problem.scaling.denominator)
  for kind in kinds_in_order(own_whole, max_product_words) {
    if kind.whole >= 1 << min(bits, kind.product_words * bits - 1) { continue }
    first_shift = if kind.product_words == 3 { bits } else { 0 }
    for shift in first_shift..kind.product_words * bits {
      if kind.has_tie_step and shift > 2 * bits { break }
      if kind.best_at(bits, shift, points) is some(recipe) { return recipe }
    }
  }

  none
}

fn Kind.best_at(self, bits: Int, shift: Int, points: [Point]) -> Recipe? {
  negatives = points.filter(point => point.x < 0)
  others = points.filter(point => point.x >= 0)
  var least = 0, most = (1 << min(max(1, @product_words - 1) * bits, @product_words * bits - 1)) - 1

  // Along one side of zero, the line rises to within 2 of what the answers do.
  for side in [negatives, others] {
    [first, .., last] = side else continue
    run = last.x - first.x
    rise = last.y - first.y - @whole * run
    least = max(least, (rise - 2) * (1 << shift) / run)
    most = min(most, (rise + 2) * (1 << shift) / run)
  }

  for multiplier in least..=most {
    for tie in 0..(if @has_tie_step { 1 << shift } else { 1 }) {
      trial = Trial { kind: self, bits, shift, multiplier, tie }
      addend = trial.least_addend(if @addends == 2 { others } else { points }) else continue
      negative_addend =
        trial.least_addend(if @addends == 2 { negatives } else { points }) else continue
      return trial.recipe(addend, negative_addend)
    }
  }

  none
}

// A recipe before it has addends.
data Trial { kind: Kind, bits: Int, shift: Int, multiplier: Int, tie: Int }

fn Trial.recipe(self, addend: Int, negative_addend: Int) -> Recipe {
  Recipe {
    ..signed_recipe(@bits, @kind.product_words, @multiplier, @shift),
    addend: number(addend),
    negative_addend: number(negative_addend),
    whole: number(@kind.whole),
    tie: number(@tie),
    has_sign_step: @kind.has_sign_step,
  }
}

// The least with which the model gives all these answers.
fn Trial.least_addend(self, points: [Point]) -> Int? {
  var least = 0
  var most = if @kind.addends == 0 { 0 } else { (1 << (@kind.product_words * @bits - 1)) - 1 }

  // These only spare the model the addends that leave an answer too low or too high.
  for Point { x, y } in points {
    sign_step = if @kind.has_sign_step and x < 0 { 1 } else { 0 }
    shortfall = (y - sign_step - x * @kind.whole) * (1 << @shift) - x * @multiplier
    least = max(least, shortfall + (y & 1) * @tie)
    most = min(most, shortfall + (1 << @shift) - 1 + (1 - (y & 1)) * @tie)
    if least > most { return none }
  }

  for addend in least..=most {
    recipe = @recipe(addend, addend)
    if points.all(point => model.run(recipe, point.x) == point.y) { return addend }
  }

  none
}
