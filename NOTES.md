# Notes

## Open questions
- Should `find` also try a whole part that's above the fraction? It has never found a recipe for
  `999/1000 --from -128 --to 1 --round floor --word 8 --product-words 1`, though `check` accepts
  `--whole 1 --multiplier 0 --shift 1 --negative-addend 1 --tie 1`. The only such cases known are
  like that one: a fraction just below one, rounded down, from the word's lowest value to 1, in one
  word. They're left as they are, since the owner asked that reports with no tie step not change.

## Rules that must always hold
1. An accepted recipe gives the exactly rounded answer for every input in my range.
2. No value in an accepted recipe overflows, for any input in my range.
3. Every counterexample really fails, and the one that rejects my constants is in my range.
4. A recipe that is neither proved nor disproved is never accepted, whatever the Go code says.
5. The recipe, inequalities and test cases that I'm shown are the ones that were proved.
6. `find` gives me a tie step only if no exact recipe without one fits within my `--product-words`.
7. The order of preference never costs me a recipe. If only one with a tie step is found within my
   `--product-words`, `find` gives me that.

## Other rules
- A product may take one, two or three words, and `check` assumes one unless it's told otherwise.
- Inputs may be negative. A negative fraction is refused.
- `check` judges the recipe that it prints, which works on the magnitude of x in unsigned types.
- A range includes both ends. The input and the answer have the same type, which is signed if
  `--from` is negative or `--signed` is given. All the values between them are unsigned.
- An overflow is a failure even if wrapping around would happen to give the right answer.
- Constants that don't fit the machine are rejected with the reason, and no counterexample.
- Among the recipes that `--product-words` allows, `find` prefers no tie step, then a narrower
  product, then no whole part, then fewer addends, then a smaller shift. So it takes three words
  only if no recipe that it should prefer fits in two. That holds for every rounding rule, and any
  of them may get a tie step.
- The widest exact range is the unbroken one around the requested input nearest zero. It isn't
  shown if the recipe fails there. The failures "just past" it may be outside the requested range.
- A fraction needs its slash, since a bare 10 could mean either a factor or a divisor.
- A word has at most 65,536 bits, and the exponent in `2^N` or `10^N` is below that, so that a slip
  can't ask for a number that fills the memory.
