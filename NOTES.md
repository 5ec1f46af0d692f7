# Notes

## Open questions
- Does "no intermediate overflow" mean that every value fits in one word? Most real recipes use the
  double-width product that hardware gives, so a recipe states whether its product takes one, two or
  three words. `find` takes the narrowest that works, and prints each value's width. `check` can't
  see the user's code, so it assumes one word unless told otherwise.
- The spec doesn't say whether inputs or fractions may be negative. Inputs may be, since clock
  differences are. A negative fraction is refused: scale by its magnitude, and negate the answer.
- Should `check` also know the signed recipes that compilers use? It works on |x| in unsigned
  types, as its report shows. So it accepts a multiplier of 1 and a shift of 2 for 1/4 toward zero,
  though `x >> 2` in Go or C gives -1 for -1.
- Is a narrower product, or no whole part, worth a tie step? `find` takes it to be. So 441/480 up to
  8300, rounded down in 32 bits, gets four lines in one word, where two lines in two words would do.

## Rules that must always hold
1. An accepted recipe gives the exactly rounded answer for every input in my range.
2. No value in an accepted recipe overflows, for any input in my range.
3. Every counterexample really fails, and the one that rejects my constants is in my range.
4. A recipe that is neither proved nor disproved is never accepted, whatever the Go code says.
5. The recipe, inequalities and test cases that I'm shown are the ones that were proved.

## Other rules
- A range includes both ends. The input and the answer have the same type, which is signed if
  `--from` is negative or `--signed` is given. All the values between them are unsigned.
- An overflow is a failure even if wrapping around would happen to give the right answer.
- Constants that don't fit the machine are rejected with the reason, and no counterexample.
- `find` prefers a narrower product, then no whole part, then no tie step, then fewer addends, then
  a smaller shift. It may use a tie step with any rounding rule.
- The widest exact range is the unbroken one around the requested input nearest zero. It isn't
  shown if the recipe fails there. The failures "just past" it may be outside the requested range.
- A fraction needs its slash, since a bare 10 could mean either a factor or a divisor.
- A word has at most 65,536 bits, and the exponent in `2^N` or `10^N` is below that, so that a slip
  can't ask for a number that fills the memory.
