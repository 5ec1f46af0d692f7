// The order in which `find` should prefer recipes, and a slow search for the best one in a small
// word. It tries every width, shift, whole part and multiplier, on every input, and calls none of
// the program's code.
import ./helpers { number }
import ./model
import ./recipe { Recipe }
import ./survey { Problem }
import ./words { Word }

// The least is the best, and the first field counts most.
pub data Rank { has_tie_step: Bool, product_words: Int, has_whole: Bool, addends: Int, shift: Int }

pub Rank is Ordered

pub fn rank(recipe: Recipe) -> Rank {
  addends = if recipe.addend != recipe.negative_addend {
    2
  } else if recipe.addend.is_zero() {
    0
  } else {
    1
  }

  Rank {
    has_tie_step: not recipe.tie.is_zero(),
    product_words: recipe.product_words,
    has_whole: not recipe.whole.is_zero(),
    addends,
    shift: recipe.shift,
  }
}

// The magnitudes of an input and its answer.
data Point { n: Int, y: Int }

// A recipe's line before it has addends: whole * 2^shift + multiplier, over 2^shift.
data Slope { rise: Int, shift: Int }

// What has to be added to the line to reach the point.
fn Slope.shortfall(self, point: Point) -> Int { (point.y << @shift) - point.n * @rise }

// The least that leaves no answer too low. An odd one has to get past the tie step too.
fn Slope.least_addend(self, points: [Point], tie: Int) -> Int {
  var addend = 0
  for point in points { addend = max(addend, @shortfall(point) + point.y % 2 * tie) }
  addend
}

// The least that could bring down each answer that any such addend leaves too high.
fn Slope.least_tie(self, points: [Point]) -> Int {
  addend = @least_addend(points, tie: 0)
  var tie = 0
  for point in points {
    tie = max(tie, addend - @shortfall(point) - (1 << @shift) + 1)
  }

  tie
}

// The recipes with this slope that the machine can run, if `points` get one addend and
// `negative_points` the other. A larger addend or threshold would never rank better or fit better.
fn Slope.recipes(self, word: Word, points: [Point], negative_points: [Point]) -> List<Recipe> {
  bits = word.bits
  tie = max(@least_tie(points), @least_tie(negative_points))
  if tie >= 1 << @shift or (tie > 0 and @shift > 2 * bits) { return [] }

  var recipes = List<Recipe>()
  for product_words in 1..=3 {
    if @shift >= product_words * bits or (product_words == 3 and @shift < bits) { continue }
    for whole in 0..=min(@rise >> @shift, (1 << bits) - 1) {
      multiplier = @rise - (whole << @shift)
      if multiplier >= 1 << (max(1, product_words - 1) * bits) { continue }
      recipes.push(Recipe {
        word,
        product_words,
        multiplier: number(multiplier),
        shift: @shift,
        addend: number(@least_addend(points, tie)),
        negative_addend: number(@least_addend(negative_points, tie)),
        whole: number(whole),
        tie: number(tie),
      })
    }
  }

  recipes
}

// Ranks that exact recipes have, which include the best one for each width.
pub fn possible_ranks(problem: Problem, word: Word) -> List<Rank> {
  var positives = List<Point>(), negatives = List<Point>()
  for x in model.small(problem.range.low)..=model.small(problem.range.high) {
    point = Point { n: x.abs(), y: model.answer(problem.scaling, x).abs() }
    if x < 0 { negatives.push(point) } else { positives.push(point) }
  }

  points = positives + negatives
  near = points.min_by(point => point.n) else panic("the range isn't empty")
  far = points.max_by(point => point.n) else panic("the range isn't empty")
  var ranks = List<Rank>()
  for shift in 0..3 * word.bits {
    // Even with a tie step, the line is less than 2 above each answer, and never below it.
    least = max((far.y - near.y - 2), 0) * (1 << shift) / max(far.n - near.n, 1)
    most = (far.y + 2) * (1 << shift) / max(far.n, 1)
    for rise in least..=most {
      if rise % (1 << shift) >= 1 << (2 * word.bits) { continue }  // No multiplier is this long.
      slope = Slope { rise, shift }
      for recipe in slope.recipes(word, points, points)
          + slope.recipes(word, positives, negatives) {
        if not ranks.has(rank(recipe)) and is_exact(problem, recipe) { ranks.push(rank(recipe)) }
      }
    }
  }

  ranks
}

fn is_exact(problem: Problem, recipe: Recipe) -> Bool {
  for x in model.small(problem.range.low)..=model.small(problem.range.high) {
    if model.run(recipe, x) != model.answer(problem.scaling, x) { return false }
  }

  true
}
