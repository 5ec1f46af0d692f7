# Notes

## Open questions
None.

## Rules that must always hold
1. For every input in my range, an accepted recipe gives the exactly rounded answer, and no value in
   it overflows, even part-way through a line.
2. Every counterexample really fails in the lines that I'm shown, and the one that rejects my
   constants is in my range.
3. A recipe that is neither proved nor disproved is never accepted, whatever the Go code says.
4. The recipe, inequalities and test cases that I'm shown are the ones that were proved.
5. `find` gives me a tie step only if no exact recipe without one fits within my `--product-words`.
   That never costs me a recipe: if only one with a tie step is found there, `find` gives me that.
6. `--bias 0` changes no report.
7. Every recipe that `check` shows for |x| in a signed word comes with the line that says so.
8. No value on my command line is dropped in favor of a later one.

## Other rules
- A fraction can't be negative. It needs its slash, since a bare 10 could mean either a factor or a
  divisor.
- The message for any unreadable number in the range, the fraction or the constants gives the limit
  on exponents. The shift counts as a constant, and one above 2^56 is a mistake in the command line.
- In any recipe, each multiplication and sum, from left to right, has to fit the width of its line's
  widest variable. An overflow is a failure even if wrapping around would give the right answer.
- A counterexample names the first of these that overflows: the product, part of the product
  (x * multiplier), y before the tie step, part of y, the result, and `b`. A rejection names `b` only
  if none of the inputs that were tried fails in another way. Only in a one-bit word can a signed
  product's tie step overflow, and that's named as the result.
- Of the limits on constants, a signed product's type and the size of a bias are tested last.
- A rejection's hint is for what its first line names, and never for a failure "just past" the widest
  range. `b`, and a multiplier, whole part or bias that "has to fit in a word", get the hint about one
  wider type, even with a three-word product. y and the result get none. The other values and limits
  get the hint about `--product-words`.
- The line about |x| comes after any hint, and is there even if my range has no negative input. `find`
  never prints it, and nor does a rejection that shows no recipe.
- A bias gets its line for `b` even if the multiplier is 0. The size bounds have no line for `b`.
- `find` has the same order of preference for every rounding rule, so any of them may get a tie step.
  Addends that differ by sign count as two, even if one of them is 0.
- The widest exact range isn't shown if the recipe fails at the requested input nearest zero. The
  failures "just past" it may be outside the requested range.
