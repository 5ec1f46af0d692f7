# nodiv

Division is slow, so code that scales an integer by a fixed fraction, such as a conversion of clock
ticks, often multiplies and shifts instead. Constants that are slightly off give the right answer for
most inputs, and a wrong one for a few. nodiv finds constants that are right for every input in your
range, and proves that they are. It can also prove or disprove constants of your own.

## Getting started

Run `stet build`, which needs Go and a C compiler. It writes the program to tmp/main, and the folder
main.foreign, which has to stay beside it. If you rename the program, rename that folder to match:
a program called nodiv needs nodiv.foreign.

This asks how to divide any unsigned 32-bit integer by ten, rounding down:

    $ tmp/main find 1/10 --to 2^32-1 --round floor --word 32
    Accepted: x * 1/10, rounded toward minus infinity
      It's exact, with no overflow, for 0 <= x <= 4294967295.

    Recipe (each line is worked out at the width of its widest variable)
      def scale(x: u32) -> u32:
          t: u64 = x * 0xcccccccd
          y: u32 = t >> 35
          return y

    Error bounds
      A bound that holds at a staircase's corners holds all along it.

      For n = x from 0 to 4294967295:
        |answer| is k = n // 10
        fraction: 0 <= r < 10, where r = n - 10*k
        recipe:   0 <= e < 34359738368, where e = 3435973837*n - 34359738368*k
            corner n          k  r            e
                   0          0  0            0
                   9          0  9  30923764533
          4294967289  429496728  9  31782757989
          4294967290  429496729  0    858993458

    Size bounds
      t <= 14757395256390660915 < 2^64
      y <= 429496729 < 2^32

    Test cases
               x     answer
               0          0
               1          0
               8          0
               9          0
              10          1
      4294967288  429496728
      4294967289  429496728
      4294967290  429496729
      4294967291  429496729
      4294967294  429496729
      4294967295  429496729

The report gives its verdict first. Then comes the *recipe*, which is the code to copy, in Python's
syntax with a type for each variable. The error bounds show why its answers are exact, and the size
bounds show why nothing overflows. The test cases are for trying your own copy of it.

## What a recipe is made of

The *word* is the integer type of the input x and of the answer, such as u32 above. Unless you ask
for a signed product (see below), every recipe has this form, without the steps that do nothing:

    b = |x| + bias
    t = b * multiplier + (negative-addend if x < 0 else addend)
    y = |x| * whole + (t >> shift)
    if t % 2^shift < tie: y -= y & 1
    return -y if x < 0 else y

- The *multiplier* and the *shift* do the scaling, since multiplier / 2^shift is close to the
  fraction.
- The *product* is t. It may take one word, two (a widening multiplication) or three (a pair of them).
- An *addend* is added before the shift, to round the right way. Negative inputs may have their own.
- The *whole part* is multiplied separately, which keeps the product small. For 125/3, it can be 41,
  which leaves 2/3 to the multiplier.
- The *tie step* is the line that rounds y down to an even number.
- A *bias* is added before the multiplication.

## The command line

Both commands, `find` and `check`, take a fraction and these options:
- `--from` and `--to` give the range of inputs, which includes both ends. It starts at 0 by default.
- `--round` names one of seven rounding rules, which `--help` lists.
- `--word` gives the number of bits in the word, from 1 to 65536. The word is signed if `--from` is
  negative, or if you pass `--signed` or `--signed-product`.
- `--product-words` says how many words the product may take. It's 3 by default for `find`, and 1 for
  `check`.

Numbers may be written as `1_000`, `0xff`, `10^9` or `2^32-1`. The exponent in `2^N` or `10^N` can be
at most 65536. That reaches the end of the longest word, and keeps a slip from filling the memory.

Giving an option that takes a value twice is a mistake, even with the same value. Repeating one that
takes no value is harmless.

## Exit codes

| Code | What it means |
|-|-|
| 0 | The recipe was accepted. |
| 1 | Your constants were rejected, or `find` has no recipe. |
| 2 | The command line has a mistake, or main.foreign is missing. |
| 3 | A recipe was neither proved nor disproved. |
| 101 | The report couldn't be written, or one of the program's Go processes died, as it may if memory runs out. |

## Finding a recipe

`find` handles fractions above one, negative inputs and any of the rounding rules:

    tmp/main find 125/3 --to 2^58 --round floor --word 64
    tmp/main find 10^9/2893437001 --from -2^63 --to 2^63-1 --round toward-zero --word 64
    tmp/main find 255/1000 --to 1000 --round half-even --word 32 --product-words 1

Among the recipes that `--product-words` allows, `find` prefers no tie step, then a narrower product,
no whole part, fewer addends, no sign step (see below), a smaller shift, and last the least
multiplier, tie and addends. So the first of these gives a plain `x * 0x1d6667 >> 21` in two words,
and the second a tie step:

    tmp/main find 441/480 --to 8300 --round floor --word 32
    tmp/main find 441/480 --to 8300 --round floor --word 32 --product-words 1

`find` tries only no whole part and the fraction's own, so it can miss a one-word recipe that has
another. It finds none for `999/1000 --from -128 --to 1 --round floor --word 8 --product-words 1`,
though `check` accepts `--whole 1 --multiplier 0 --shift 1 --negative-addend 1 --tie 1`.

## Checking your own

Give `check` your constants. If they're wrong, it shows a *counterexample*, which is an input at which
they fail, and how far they can be trusted:

    $ tmp/main check 1/10 --to 65535 --round floor --word 32 --multiplier 205 --shift 11
    Rejected: at x = 65529, the recipe gives 6559, but the answer is 6552.
      Its widest exact range is 0 <= x <= 1028.
      Just past that, at x = 1029, the recipe gives 103, but the answer is 102.

    Recipe (each line is worked out at the width of its widest variable)
      def scale(x: u32) -> u32:
          t: u32 = x * 205
          y: u32 = t >> 11
          return y

`check` has an option for each constant: `--multiplier`, `--shift`, `--addend`, `--negative-addend`,
`--whole`, `--tie` and `--bias`. It takes the product to be one word unless you pass
`--product-words`.

The verdict is about the recipe that it prints, in which b, t and y are unsigned even if x is signed.
It says nothing of code that shifts a negative product, or keeps the product in a signed type. To
check such code, use `--signed-product`, and `--sign-step` if it adds one for a negative x. In a
signed word without `--signed-product`, `check` ends its verdict on any recipe that it shows with
this line:

    This verdict is for code that works on |x|. If yours works on x itself, pass --signed-product.

Constants that break one of these limits are rejected with no counterexample, even if they'd give
the right answers:
- The shift is less than the product's width, and at least a word for a three-word product.
- The multiplier fits in a word, or in two for a three-word product.
- Each addend fits in the product, and the whole part and the bias each fit in a word.
- The tie is less than 2^shift, and is 0 if the shift is more than two words.
- With `--signed-product`, the multiplier, whole part and addends fit the product's signed type.

If your code works in one wider type, pass its width as `--word`, with `--product-words 1`. The report
says so when the multiplier, the whole part or the bias doesn't fit in a word. For example,
`x * 0x124924925 >> 35` in 64 bits overflows from x = 3758096384, as `--word 64` shows. The same
constants are accepted for every 32-bit x with `--word 32 --product-words 3`, but that verdict is for
a pair of widening multiplications.

## Checking code that adds before it multiplies

For code such as `((x + 127) * 0x8081) >> 23`, pass what's added first as `--bias`:

    $ tmp/main check 1/255 --to 65025 --round half-away --word 32 --multiplier 0x8081 --shift 23 \
        --bias 127
    ...
      def scale(x: u32) -> u32:
          b: u32 = x + 127
          t: u32 = b * 32897
          y: u32 = t >> 23
          return y

The bias is 0 by default, and then there's no line for `b`. It's never negative, and has to fit in a
word. In a signed word it's added to `n`, the magnitude of x. Any addends are still added after the
multiplication, and the whole part still multiplies x or `n`. `find` doesn't take the option, and
with `--signed-product` any bias but 0 is a mistake in the command line.

A bias comes to adding `bias * multiplier` to both addends. Apart from the recipe's lines, the report
is the one for those larger addends, with two exceptions:
- **`b` has to fit the word's unsigned type,** whatever `--product-words` is. An input at which it
  doesn't is a failure, and the widest exact range stops short of it. If your code widens x before it
  adds, pass that type's width as `--word`, as the report says, or else pass the larger addends.
- **The limits on constants are for those that you gave.** So a bias that's too much for the product
  gets a counterexample, where the larger addend would be said not to fit.

In this example, only `b` overflows:

    $ tmp/main check 1/10 --to 255 --round floor --word 8 --multiplier 51 --shift 9 --bias 1 \
        --product-words 2
    Rejected: at x = 255, b is 256, which overflows u8.
      Its widest exact range is 0 <= x <= 254.
      Just past that, at x = 255, b is 256, which overflows u8.
      If your code works in one wider type, pass its width as --word, with --product-words 1.

## Multiplying signed inputs as they are

With `--signed-product`, which implies `--signed`, both commands use this recipe. It doesn't take the
magnitude of x, so it has no sign to restore:

    t = x * multiplier + (negative-addend if x < 0 else addend)
    y = x * whole + (t >> shift) + (1 if x < 0 else 0)
    if t % 2^shift < tie: y -= y & 1
    return y

Shifts round toward minus infinity, and `%` is never negative. The last term of y is the sign step,
which is optional. `check` includes it if you pass `--sign-step`, which is a mistake in the command
line without `--signed-product`.

    $ tmp/main find 1/1000 --from -2^63 --to 2^63-1 --round toward-zero --word 64 --signed-product
    ...
      def scale(x: i64) -> i64:
          t: i128 = x * 0x20c49ba5e353f7cf
          y: i64 = (t >> 71) + (1 if x < 0 else 0)
          return y

    $ tmp/main check 1/4 --from -2^31 --to 2^31-1 --round toward-zero --word 32 --signed-product \
        --multiplier 1 --shift 2
    Rejected: at x = -2147483647, the recipe gives -536870912, but the answer is -536870911.
      Its widest exact range is 0 <= x <= 2147483647.
      Just past that, at x = -1, the recipe gives -1, but the answer is 0.

Every variable is signed, except for `rest` and its line. Constants are never negative, and have to
fit the product's signed type as well as their usual limits.

Each multiplication and sum, from left to right, has to fit the width of its line, even where the
total would. A counterexample names the first of these that overflows: "the product", "part of the
product" (x * multiplier), "y" (before the tie step) and "part of y" (its first value that doesn't
fit). The size bounds are the least and greatest values of that product and that y anywhere in the
range. The tie step may then lower y by one.

The error bounds are still about magnitudes. Where n = -x, the recipe's inequality has
`2^shift - 1 + tie - negative-addend` in place of the negative addend, less another 2^shift with a
sign step. That's because:
- t is `-(n * multiplier - negative-addend)`, so the addend is taken away from the magnitude.
- Rounding t down rounds its magnitude up, which is the same as adding `2^shift - 1` and rounding down.
- The tie step rounds y down to even, and so its magnitude up to even. That's the same as adding one
  to the magnitude at a tie, and then rounding down to even. Adding `tie` carries that one at just
  the inputs where `t % 2^shift < tie`.
- The sign step takes one from the magnitude, which is 2^shift before the shift.

## Time and memory

Times vary with the machine, so these are only a guide. A run takes about a second at most for words
and fractions of up to 2,048 bits, or for a short fraction in any word, though the longest words can
take a few seconds. A 16,384-bit fraction takes about 20 seconds, or up to 100 with both signs and
ties to even. The longest fractions need a lot of memory too: one of 65,535 bits took 18 minutes and
4.2 GB.

## How it works

A line that's rounded down makes a staircase, and over any range, four corners pin that staircase
down: a line that matches it at those inputs matches it at all the others. Both the exact answer and
a recipe are such lines, one for each sign of x, or two with ties to even.

Go's math/big locates the corners and a recipe's first failures (src/corners), and solves the bounds
on error and size at the corners for the constants (src/search). Neither is trusted: src/bounds.stet
and src/verdict.stet check what they say on every run.

## What's proved

Go's code isn't proved, so its constants and corners are checked on every run. If that check fails,
the report says "Undecided", or leaves out the widest range. With those checks, the following is
proved for both commands, with `--signed-product` or without, and for every fraction, range, rounding
rule and word:
- **An accepted recipe** gives the exactly rounded answer for every input in your range. Nothing in
  it overflows, even part-way through a line. No other report has the exit code 0.
- **It's the recipe that you asked for.** It has your fraction, range, rule, word and choice of
  `--signed-product`, and keeps within `--product-words`. With `check`, it has your constants, bias
  and sign step. With `find`, it has no bias.
- **A verdict on code that works on |x| says so.** Whenever `check` accepts a recipe or shows a
  counterexample, in a signed word without `--signed-product`, the report's text has that line.
  Where it stands, and that no other report has it, are only tested.
- **The recipe's lines,** including `b`, `low`, `high` and `rest`, give the same results as the
  general recipes above for every input in the word, and overflow at the same inputs. No constant or
  shift is too wide for its line.
- **A counterexample** really fails: either the value that it names overflows, or nothing does and
  the recipe gives the wrong answer. The one that rejects your constants is in your range.
- **Constants are said not to fit** exactly when they break one of the limits under "Checking your
  own". That says nothing about whether they'd give the right answers.
- **The widest range,** when one is shown, is exact with no overflow too. It includes the input in
  your range that's nearest zero. At each end, either the word stops or the next input is a
  counterexample.
- **The error bounds** cover every input in your range. Each section is for all the inputs of one
  sign, and its inequalities hold for all of them. Its table has all the corners, with the right
  numbers.
- **The size bounds** are the least and greatest values that the product and y take in the range,
  before any tie step, and they fit. The least are shown only for a signed product.
- **The test cases** have the exactly rounded answers, and are in the range. They include both ends,
  every corner of every section, zero and the neighbors of all those, as far as the range has them.
- **An answer that's said to overflow** is the answer at an end of your range, and does overflow.
  In "Answers fit as far as x = N", the answer for N fits, and the next one toward that end doesn't.
- **`find` searches in order.** It tries a wider product only after the narrower ones, tries a tie
  step only after every width without one, and gives up only after it has tried them all. That's
  proved of the search alone. It's only tested that the search gets your `--product-words` and the
  right inputs and answers, that Go finds a recipe if there is one, and that "No recipe was found"
  is printed only when the search gave up.

## Where the proofs stop

They start from the options as they were read, and end at the report's numbers and at the recipe's
lines as data (src/program.stet). Of the report's wording, they cover only the line about |x|. What
a recipe's line means is defined in src/machine.stet, and what a rounding rule means by Stet's
library of big integers. The proofs say nothing of a run that panics or never ends, and would allow
every recipe to be left undecided. They don't tell exit code 1 from 3, so it's only tested that an
undecided recipe isn't reported as a failure.

## What's only tested

These things are tested, and not proved:
- **A report's text has the right wording,** each number in its place, and every line and row.
  test/reports.py reads over 600 reports back, and works out their headings, sections, spans,
  corners, sizes, test cases and counterexamples again with Python's numbers. It decides each printed
  recipe and inequality over the whole of its range, by a method that uses no corners. The reports in
  test/transcripts are compared word for word.
- **The command line is read correctly.** Its mistakes are refused, and each `--round` name stands
  for the right rule.
- **There's a result.** A verdict is always reached, a widest range is shown, and `find` succeeds
  whenever the answers fit the word and it may use three words. Small cases are compared with a model
  that tries every input, and test/speed.sh times long words.
- **`find` misses no recipe that it should prefer,** apart from those with a whole part that it
  doesn't try, and so takes a tie step or a third word only when it has to. For words of up to 7
  bits, it's compared at each `--product-words` with a search of every width, shift, whole part and
  multiplier, and each kind of two-word recipe has a case. In 16-, 32- and 64-bit words, it's only
  compared with its own recipes for other words. With `--signed-product`, its recipe is compared,
  constant for constant, with the first in a search of every recipe that has no whole part or the
  fraction's own, for words of up to 7 bits.
- **A bias gives the report of the larger addends,** and `--bias 0` changes no report.
- **A rejection gives the right reason and hint** for constants that don't fit the machine, and
  names the right value when several overflow. For random code that works in one wider type, the
  hints are followed, and the verdict is compared with running that code on every input.

To check all of this again, run `stet prove --thorough` and `stet test --thorough --scripts`.
