# Notes

## Open questions
- Does "no intermediate overflow" mean that every value fits in one word? Most real recipes use the
  double-width product that hardware gives, so a recipe states whether its product takes one, two or
  three words. `find` takes the narrowest that works, and prints each value's width. `check` can't
  see the user's code, so it assumes one word unless told otherwise.
- The spec doesn't say whether inputs or fractions may be negative. Inputs may be, since clock
  differences are. A negative fraction is refused: scale by its magnitude, and negate the answer.

## Rules that must always hold
1. An accepted recipe gives the exactly rounded answer for every input in my range.
2. No value in an accepted recipe overflows, for any input in my range.
3. A counterexample to my constants is in my range, and really fails.
4. A recipe that is neither proved nor disproved is never accepted, whatever the Go code says.
5. The recipe, inequalities and test cases that I'm shown are the ones that were proved.
