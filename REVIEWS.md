# Reviews

## 2027-01-08, of 665826b
**No bug found.**

### What I tried
- About 64,000 random `find` and `check` requests, with every rule, both kinds of product, biases,
  ties and words of 1 to 256 bits. I ran the printed lines in an interpreter of my own, on every
  input for words of up to 8 bits, and on samples above that. Verdicts, counterexamples, widest
  ranges, error bounds and test cases all agreed.
- In 21,000 of those, for words of up to 8 bits, I compared `find` with a search of my own. It always
  gave the preferred recipe among the whole parts that it tries. No other whole part would have
  saved a tie step or a third word.
- 6,000 reports with a bias, against those for the larger addends. They differed only where `b`
  overflows or a constant breaks a limit, as README.md says.
- Odd and malformed numbers, fractions and options, a full output device, 40 runs at once, running
  through a link, and a main.foreign that's missing or cut short.
- Words and fractions of up to 65,536 bits. The times were about what README.md gives.

### Known gaps, for the owner to decide
All of these are deliberate or documented, but could hurt a user. The worst is first.
1. **Wrong signed code can be accepted if `--signed` is given for `--signed-product`.**
   `check 1/4 --from -2^31 --to 2^31-1 --round toward-zero --word 32 --signed --multiplier 1
   --shift 2` exits with 0, though `x >> 2` is wrong at -1. The printed lines take `abs(x)`, but
   nothing else in the report warns of it, and a script sees only the exit code.
2. **Exact code with a multiplier that's longer than a word is "Rejected".** `check 1/7 --to 2^31-1
   --round floor --word 32 --multiplier 0x124924925 --shift 35 --product-words 2` exits with 1,
   though that product fits in 64 bits and the answers are right. It's accepted with
   `--product-words 3`, whose lines are different code, or with `--word 64`.
3. **Exact code that widens x before adding a bias is "Rejected".** `check 1/10 --to 255 --round
   floor --word 8 --multiplier 51 --shift 9 --bias 1 --product-words 2` says that `b` overflows u8,
   though C would work `x + 1` out as an int. The report doesn't suggest the larger addend. This is
   NOTES.md's first open question.
4. **The longest fractions take a lot of memory.** `find` on a random 65,535-bit fraction, with
   `--to 2^65535 --round floor --word 65536`, was accepted after 13 minutes and took 3.9 GB.
   README.md warns of "over five minutes", but not of the memory.
5. **`find` can miss a one-word recipe that has another whole part.** Besides README.md's example,
   `find 128/1 --from -1 --to 0 --round floor --word 8 --signed-product --product-words 1` finds none,
   though `check` accepts `--whole 1 --multiplier 127 --shift 0`. The cases that I looked at were all
   as contrived as these.

## 2027-01-08, of 052dee6
**No bug found.** I looked where the review above didn't, and its five gaps are still open.

### What I tried
- 6,000 `find` requests in words of 12 to 64 bits, against a solver of my own that tries every shift.
  They had every rule and both kinds of product, and either a denominator of up to 1,100 over any
  range, or one of up to 70 bits over a few hundred inputs. Each recipe was the preferred one,
  constant for constant, and `check` gave the same report for it. They agreed on "No recipe" too.
- Those without `--signed-product`, against a build from before `--bias`. No report had changed.
- 1,555 printed 32- and 64-bit recipes, put into C at their printed widths and run under gcc's
  checks for undefined behavior. All 82,397 answers were right, at the test cases and at the ends
  and random inputs of the widest range.
- 792 sets of Granlund and Montgomery's constants for division, signed and unsigned. All were
  accepted. The cases in examples.jsonl and ticket.jsonl pass too.
- 300 timed runs, with Fibonacci ratios, ranges far from zero, and 65,536-bit fractions in short
  words. Times varied fivefold with the machine. At its quietest they were about what README.md
  gives, with 8 seconds for the slowest, a 31-bit fraction in the longest word.
- Interrupting, suspending and killing a run, killing either Go process, deleting the program in
  mid-run, closed and non-blocking streams, an empty environment and a single core. Each gave the
  usual report or none, and an interrupted run left no process behind.
- Options that are repeated, misspelled or before the command, and constants in C's notations.

### Known gaps, for the owner to decide
None gives a wrong report. The worst is first.
1. **The last of a repeated option wins, with no warning.** `check 1/10 --to 65535 --round floor
   --word 32 --multiplier 205 --shift 11 --to 100` exits with 0, though those constants fail at 1029.
   The report does name the range that it used, but a script sees only the exit code.
2. **The longest word's whole range can't be written as a power.** `find 1/7 --to 2^65536-1 --round
   floor --word 65536` says that `--to` "must be an integer, such as ... 2^32-1". NOTES.md gives the
   limit on exponents, but the message, the help and README.md don't.
3. **Exit code 101 also means that a Go process died,** as it might when memory runs out. README.md
   gives that code only for a report that couldn't be written.
4. **A renamed program needs its folder renamed too.** Copied to `nodiv`, with main.foreign beside it
   as README.md says, it exits with 2. Its message does ask for nodiv.foreign.
