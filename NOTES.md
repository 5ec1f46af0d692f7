# Notes

## Open questions
None.

## Rules that must always hold
1. An accepted recipe, with a bias or without, gives the exactly rounded answer for every input in
   my range.
2. No value in an accepted recipe overflows, even part-way through a line, for any input in my range.
3. Every counterexample really fails in the lines that I'm shown, and the one that rejects my
   constants is in my range.
4. A recipe that is neither proved nor disproved is never accepted, whatever the Go code says.
5. The recipe, inequalities and test cases that I'm shown are the ones that were proved.
6. `find` gives me a tie step only if no exact recipe without one fits within my `--product-words`.
7. The order of preference never costs me a recipe. If only one with a tie step is found within my
   `--product-words`, `find` gives me that.
8. `--bias 0` changes no report.
9. Every recipe that `check` shows for |x| in a signed word comes with the line that says so.
10. No value on my command line is dropped in favor of a later one.

## Other rules
- A product may take one, two or three words, and `check` assumes one unless it's told otherwise.
- Inputs may be negative. A negative fraction is refused.
- `check` judges the recipe that it prints. That works on the magnitude of x in unsigned types, or
  with `--signed-product` on x itself in signed ones, apart from `rest` and its line.
- The line about |x| ends the report's first section, after any hint, even if my range has no
  negative input. `find` never prints it, and nor does a rejection that shows no recipe.
- `--sign-step` without `--signed-product` is a mistake in the command line.
- Any `--bias` but 0 with `--signed-product` is a mistake in the command line. `find` doesn't take
  the option, and never gives a recipe with a bias.
- A bias B adds the line `b = x + B`, or `n + B`, in the word's unsigned type, even if the multiplier
  is 0. Only the product multiplies `b`. The rest of the report is the one for addends that are larger
  by B * multiplier, unless `b` overflows or those addends wouldn't fit the machine.
- A range includes both ends. The input and the answer have the same type, which is signed if
  `--from` is negative, or `--signed` or `--signed-product` is given.
- An overflow is a failure even if wrapping around would happen to give the right answer.
- Each multiplication and sum, from left to right, has to fit the width of its line's widest variable.
- A counterexample names the first of these that overflows: the product, part of the product
  (x * multiplier), y before the tie step, part of y, the result, and `b`. Only in a one-bit word can
  a signed product's tie step overflow, and that's named as the result.
- A rejection's hint is for the value on its first line, and never for one "just past" the widest
  range. `b` gets the hint about one wider type, y and the result get none, and the others get the
  one about `--product-words`.
- An overflow of `b` is a failure even where the larger addends would overflow nothing. The size
  bounds have no line for `b`.
- A rejection names `b` only if none of the inputs that were tried fails in another way.
- Constants that don't fit the machine are rejected with the reason, and no counterexample. With
  `--signed-product`, the last such test is that the multiplier, whole part and addends fit the
  product's signed type. The limits apply to the constants as I gave them, and after all the others,
  a bias has to fit in a word.
- A multiplier, whole part or bias that "has to fit in a word" gets the hint about one wider type,
  even with a three-word product. The other reasons get the hint about `--product-words`.
- With `--signed-product`, the size bounds are the least and greatest values anywhere in the range.
  y's are for y before the tie step.
- Among the recipes that `--product-words` allows, `find` prefers no tie step, then a narrower
  product, no whole part, fewer addends, no sign step, a smaller shift, and last the least
  multiplier, tie and addends. So it takes three words only if no recipe that it should prefer fits
  in two. That holds for every rounding rule, and any of them may get a tie step.
- Addends that differ by sign count as two, even if one of them is 0.
- `find` tries only no whole part and the fraction's own. It finds a recipe whenever the answers fit
  the word and three words are allowed.
- The widest exact range is the unbroken one around the requested input nearest zero. It isn't
  shown if the recipe fails there. The failures "just past" it may be outside the requested range.
- A fraction needs its slash, since a bare 10 could mean either a factor or a divisor.
- A word has at most 65,536 bits, and the exponent in `2^N` or `10^N` is at most that, so that a slip
  can't ask for a number that fills the memory. The message for any unreadable number in the range,
  the fraction or the constants gives that limit. The shift counts as a constant, and one above 2^56
  is a mistake in the command line.
