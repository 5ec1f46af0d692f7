#!/usr/bin/env python3
"""Reads the built program's reports as a user would, and checks them with Python's own numbers.

The proofs stop short of the printed text, so this runs each recipe just as it's printed, over its
whole range, and works out each inequality, test case and counterexample again.
"""
import ast
import math
import os
import random
import re
import subprocess
import textwrap
from fractions import Fraction

from stairs import Stairs, as_stairs, check_against_every_input

HALF = Fraction(1, 2)
RULES = {
    "floor": math.floor,
    "ceiling": math.ceil,
    "toward-zero": math.trunc,
    "away-from-zero": lambda z: math.ceil(z) if z > 0 else math.floor(z),
    "half-toward-zero": lambda z: math.ceil(z - HALF) if z > 0 else math.floor(z + HALF),
    "half-away": lambda z: math.floor(z + HALF) if z > 0 else math.ceil(z - HALF),
    "half-even": round,
}
WORDING = {
    "floor": "toward minus infinity",
    "ceiling": "toward plus infinity",
    "toward-zero": "toward zero",
    "away-from-zero": "away from zero",
    "half-toward-zero": "to nearest, ties toward zero",
    "half-away": "to nearest, ties away from zero",
    "half-even": "to nearest, ties to even",
}
SECTION = re.compile(
    r"  For n = (-?)x from (\d+) to (\d+):\n"
    r"    (.*) is k = (.*)\n"
    r"    fraction: 0 <= r < (\d+), where r = (.*)\n"
    r"    recipe:   0 <= e < (\d+), where e = (.*)\n"
    r" +corner n +k +r +e((?:\n[ \d]+)+)"
)
MAGNITUDE_WARNING = "This verdict is for code that works on |x|. If yours works on x itself, pass --signed-product."
WIDTH_HINT = "--product-words sets the product's width."
WORD_HINT = "If your code works in one wider type, pass its width as --word, with --product-words 1."
N = Stairs(1, 0)
SIGNED = "--signed-product"
rng = random.Random(1)


def limits(type_name):
    bits = int(type_name[1:])
    return (0, 2**bits - 1) if type_name[0] == "u" else (-(2 ** (bits - 1)), 2 ** (bits - 1) - 1)


def fits(value, type_name):
    least, most = limits(type_name)
    return least <= value <= most


def arithmetic(formula):
    """A formula's multiplications and sums, in the order that they're worked out."""
    if not isinstance(formula, ast.BinOp) or not isinstance(formula.op, (ast.Add, ast.Mult)):
        return []
    return arithmetic(formula.left) + arithmetic(formula.right) + [compile(ast.Expression(formula), "part", "eval")]


def sides(low, high):
    """Each sign that the range has, with its least and greatest magnitudes."""
    both = [("", max(low, 0), high), ("-", max(-high, 1), -low)]
    return [(sign, least, most) for sign, least, most in both if least <= most]


def side_ends(low, high):
    return [-n if sign else n for sign, *magnitudes in sides(low, high) for n in magnitudes]


def corners(staircase, low, high):
    """The first and last n at which the division leaves its least and greatest remainders."""
    period = staircase.divisor
    inverse = pow(staircase.slope, -1, period)
    solutions = [(remainder - staircase.offset) * inverse for remainder in (0, period - 1)]
    return {end for n in solutions for end in (low + (n - low) % period, high - (high - n) % period)}


class Report:
    def __init__(self, command, fraction, rule, low, high, word, constants={}, flags=""):
        options = " ".join(f"--{name} {value}" for name, value in constants.items())
        arguments = (
            f"{command} {fraction.numerator}/{fraction.denominator} --round {rule} --from {low} "
            f"--to {high} --word {word[1:]} {'--signed' if word[0] == 'i' else ''} {options} {flags}"
        )
        done = subprocess.run([os.environ["PROGRAM"], *arguments.split()], capture_output=True, text=True)
        assert done.stderr == "", done.stderr
        self.text, self.low, self.high, self.word = done.stdout, low, high, word
        self.command, self.fraction, self.rule, self.constants = command, fraction, rule, constants
        self.is_signed_product, self.has_sign_step = "--signed-product" in flags, "--sign-step" in flags
        self.letter = "i" if self.is_signed_product else "u"
        self.answer = lambda x: RULES[rule](x * fraction)
        self.is_accepted = self.text.startswith("Accepted")
        assert done.returncode == (0 if self.is_accepted else 1), self.text

        body = re.search(rf"def scale\(x: {word}\) -> {word}:\n(.*?return [^\n]*)", self.text, re.S)[1]
        self.types = dict(re.findall(r"(\w+): ([iu]\d+) =", body), result=word)
        for name in self.types.keys() - {"result"}:
            assert self.types[name][0] == ("u" if name == "rest" else self.letter)
        source = re.sub(r": [iu]\d+ =", " =", textwrap.dedent(body)).replace("return", "result =")
        self.code = compile(source, "recipe", "exec")
        self.lines = source.splitlines()
        bits = int(word[1:])
        self.product, self.product_type = ("t", self.types.get("t"))
        if "high" in self.types:
            self.product, self.product_type = f"high * 2^{bits} + low % 2^{bits}", f"{self.letter}{3 * bits}"

        # For each variable, the type at which its line is worked out, and the line's parts.
        self.parts = {}
        for line in ast.parse(source).body:
            if isinstance(line, ast.Assign):
                names = [node.id for node in ast.walk(line) if isinstance(node, ast.Name)]
                width = max(int(self.types.get(name, word)[1:]) for name in names)
                self.parts[names[0]] = f"{self.types[names[0]][0]}{width}", arithmetic(line.value)

    def run(self, x):
        """Returns the recipe's variables, and each value that doesn't fit, as (line's variable, value, type)."""
        types, parts, overflows = self.types, self.parts, []

        class Variables(dict):
            def __setitem__(self, name, value):
                line_type, formulas = parts[name]
                values = [(eval(formula, {}, self), line_type) for formula in formulas] + [(value, types[name])]
                overflows.extend((name, *each) for each in values if not fits(*each))
                super().__setitem__(name, value)

        variables = Variables(x=x)
        exec(self.code, {}, variables)
        return variables, overflows

    def value(self, formula, x):
        return eval(formula.replace("^", "**"), {}, self.run(x)[0])

    def unrounded_y(self, x):
        y, _ = self.recipe_stairs("-" if x < 0 else "")
        return y.total(abs(x), abs(x))

    def recipe_stairs(self, sign):
        """Runs the recipe on all the inputs of one sign. Returns y and the tie threshold."""
        *lines, ending = self.lines
        takes_magnitude = self.word[0] == "i" and not self.is_signed_product
        assert ending == ("result = -y if x < 0 else y" if takes_magnitude else "result = y")
        tie_step = re.fullmatch(r"if rest < (\w+): y -= y & 1", lines[-1])
        variables = {"x": None, "abs": lambda _: N} if takes_magnitude else {"x": -N if sign else N}
        for line in lines[:-1] if tie_step else lines:
            name, formula = line.split(" = ")
            value = eval(formula.replace("x < 0", str(sign == "-")), variables)
            variables[name] = as_stairs(value) if isinstance(value, int) else value
        if tie_step:
            assert variables["rest"] == variables["y"].shifted_out()
            assert int(tie_step[1], 0) < variables["rest"].modulus <= 2 ** int(self.types["rest"][1:])
        return variables["y"], int(tie_step[1], 0) if tie_step else 0

    def answer_stairs(self, sign):
        """The same for the answer's magnitude. It bisects for the least remainder that's rounded up."""
        numerator, denominator = self.fraction.as_integer_ratio()
        down, up = 0, denominator
        while up - down > 1:
            middle = (down + up) // 2
            is_up = abs(RULES[self.rule]((1 + Fraction(middle, denominator)) * (-1 if sign else 1))) == 2
            down, up = (down, middle) if is_up else (middle, up)
        return Stairs(numerator, denominator - up, denominator), int(self.rule == "half-even" and denominator % 2 == 0)

    def lines_to_compare(self, sign):
        """The answer's staircase and the recipe's, or with ties, theirs for each half of the answer."""
        (exact, exact_tie), (actual, actual_tie) = self.answer_stairs(sign), self.recipe_stairs(sign)
        lower, upper = actual.halves(actual_tie)
        if sign and self.is_signed_product:
            actual, lower, upper = -actual, -upper, -lower
        if not exact_tie and not actual_tie:
            return [("|answer|", exact, actual)]
        return list(zip(["|answer| // 2", "(|answer| + 1) // 2"], exact.halves(exact_tie), [lower, upper]))

    def verify(self):
        for low, high in re.findall(r"(-?\d+) <= x <= (-?\d+)", self.text):
            self.verify_range(int(low), int(high))
        self.verify_failures()
        self.verify_extent()
        self.verify_hints()
        self.verify_warning()
        if self.constants:
            self.verify_constants()
        if self.is_accepted:
            self.verify_heading()
            corner_inputs = self.verify_error_bounds()
            self.verify_size_bounds()
            self.verify_test_cases(corner_inputs)
        else:
            assert self.low <= int(re.match(r"Rejected: at x = (-?\d+)", self.text)[1]) <= self.high

    def verify_hints(self):
        """Only the value on a rejection's first line gets a hint, which follows the widest range."""
        ending = [line for line in self.text.split("\n\n")[0].splitlines() if MAGNITUDE_WARNING not in line][-1]
        for hint, values in [(WIDTH_HINT, "the product|part of"), (WORD_HINT, "b is")]:
            is_due = re.match(rf"Rejected: at x = -?\d+, ({values})", self.text) is not None
            assert self.text.count(hint) == is_due == (ending == f"  {hint}")

    def verify_warning(self):
        """If check's lines take the magnitude of x, the verdict ends by saying so. No other report does."""
        needs_warning = self.command == "check" and "n = abs(x)" in self.lines
        assert self.text.count(MAGNITUDE_WARNING) == needs_warning
        assert self.text.split("\n\n")[0].endswith(f"\n  {MAGNITUDE_WARNING}") == needs_warning

    def verify_heading(self):
        assert self.text.splitlines()[:2] == [
            f"Accepted: x * {self.fraction.numerator}/{self.fraction.denominator}, rounded {WORDING[self.rule]}",
            f"  It's exact, with no overflow, for {self.low} <= x <= {self.high}.",
        ]

    def verify_input(self, x):
        variables, overflows = self.run(x)
        assert not overflows and variables["result"] == self.answer(x), x

    def verify_range(self, low, high):
        if high - low < 1024:
            inputs = range(low, high + 1)
        else:
            inputs = side_ends(low, high) + [rng.randint(low, high) for _ in range(100)]
        for x in inputs:
            self.verify_input(x)

        # The values move one way with n, so nothing overflows between the ends either.
        for sign, least, most in sides(low, high):
            for _, exact, actual in self.lines_to_compare(sign):
                assert exact.agrees(actual, least, most)

    def verify_failures(self):
        for x, how in re.findall(r"at x = (-?\d+), (.*)\.", self.text):
            variables, overflows = self.run(int(x))
            output, answer = variables["result"], self.answer(int(x))
            if overflows:
                values = [
                    ("the product", self.value(self.product, int(x)), self.product_type),
                    *(("part of the product", *rest) for name, *rest in overflows if name == "t"),
                    ("y", self.unrounded_y(int(x)), self.types["y"]),
                    *(("part of y", *rest) for name, *rest in overflows if name == "y"),
                    ("the result", output, self.word),
                    *(("b", *rest) for name, *rest in overflows if name == "b"),
                ]
                name, value, type_name = next(each for each in values if not fits(*each[1:]))
                assert how == f"{name} is {value}, which overflows {type_name}"
            else:
                assert output != answer
                assert how == f"the recipe gives {output}, but the answer is {answer}"

    def verify_extent(self):
        """The widest range is stated unless it's the user's own, and ends at failures or with the word."""
        start = min(max(0, self.low), self.high)
        variables, overflows = self.run(start)
        past = [int(x) for x in re.findall(r"Just past that, at x = (-?\d+)", self.text)]
        widest = re.search(r"Its widest exact range is (-?\d+) <= x <= (-?\d+)", self.text)
        if overflows or variables["result"] != self.answer(start):
            assert not widest and not past
        else:
            low, high = map(int, widest.groups()) if widest else (self.low, self.high)
            assert low <= start <= high and (widest or self.is_accepted)
            assert past == [x for x in (low - 1, high + 1) if fits(x, self.word)]

    def verify_constants(self):
        """The recipe that's printed is the one that the user gave."""
        given = self.constants
        assert self.product_type == f"{self.letter}{given['product-words'] * int(self.word[1:])}"
        slope = (given.get("whole", 0) << given["shift"]) + given["multiplier"]
        bias = given.get("bias", 0)
        assert self.types.get("b") == (f"u{self.word[1:]}" if bias else None)
        assert not bias or self.value("b", 0) == bias
        for sign, _, _ in sides(*limits(self.word)):
            addend = given.get("negative-addend", given["addend"]) if sign else given["addend"]
            addend += bias * given["multiplier"]
            operand = -N if sign and self.is_signed_product else N
            y = (operand * slope + addend >> given["shift"]) + (1 if sign and self.has_sign_step else 0)
            assert self.recipe_stairs(sign) == (y, given.get("tie", 0))

    def verify_error_bounds(self):
        """Returns the inputs at the corners."""
        block = re.search(r"\nError bounds\n.*?\n\n(.*)\n\nSize bounds\n", self.text, re.S)[1]
        needed = [(*side, *lines) for side in sides(self.low, self.high) for lines in self.lines_to_compare(side[0])]
        corner_inputs = set()
        for section, (sign, low, high, subject, *lines) in zip(block.split("\n\n"), needed, strict=True):
            *heading, staircase, r_limit, r, e_limit, e, table = SECTION.fullmatch(section).groups()
            assert heading == [sign, str(low), str(high), subject]
            bounds, stairs = [(int(r_limit), r), (int(e_limit), e)], eval(staircase, {"n": N})
            for (limit, formula), line in zip(bounds, lines):
                assert eval(formula, {"n": N, "k": 0}) // limit == line and formula.endswith(f" - {limit}*k")
                assert line.agrees(stairs, low, high)

            rows = [list(map(int, row.split())) for row in table.strip().splitlines()]
            assert [row[0] for row in rows] == sorted(corners(stairs, low, high))
            for n, k, *remainders in rows:
                x = -n if sign else n
                corner_inputs.add(x)
                assert k == eval(staircase, {"n": n}) == eval(subject.replace("|answer|", str(abs(self.answer(x)))))
                for remainder, (limit, formula) in zip(remainders, bounds, strict=True):
                    assert 0 <= remainder == eval(formula, {"n": n, "k": k}) < limit
        return corner_inputs

    def verify_size_bounds(self):
        inputs = range(self.low, self.high + 1) if self.high - self.low < 256 else side_ends(self.low, self.high)
        expected = []
        for name, values, type_name in [
            (self.product, [self.value(self.product, x) for x in inputs], self.product_type),
            ("y", [self.unrounded_y(x) for x in inputs], f"{self.letter}{self.word[1:]}"),
        ]:
            assert all(fits(value, type_name) for value in values)
            bits = int(type_name[1:])
            if self.is_signed_product:
                expected.append(f"  -2^{bits - 1} <= {min(values)} <= {name} <= {max(values)} < 2^{bits - 1}")
            else:
                expected.append(f"  {name} <= {max(values)} < 2^{bits}")
        assert re.search(r"\nSize bounds\n(.*?)\n\n", self.text, re.S)[1].splitlines() == expected

    def verify_test_cases(self, corner_inputs):
        cases = dict(map(int, row.split()) for row in self.text.split("Test cases\n")[1].splitlines()[1:])
        nearby = {x + step for x in corner_inputs | {self.low, 0, self.high} for step in (-1, 0, 1)}
        assert list(cases) == sorted(x for x in nearby if self.low <= x <= self.high)
        for x, answer in cases.items():
            assert answer == self.answer(x)
            self.verify_input(x)


def find(rule, word, flags=""):
    least, most = limits(word)
    size = rng.choice([12, math.isqrt(most), most])
    fraction = Fraction(rng.randint(1, size), rng.randint(1, size))
    spare = math.ceil(fraction) * rng.choice([1, 1, math.isqrt(most)])
    report = Report("find", fraction, rule, -(-least // spare), most // spare, word, flags=flags)
    assert report.is_accepted, report.text
    return report


def find_in_part_of_word(rule, low, high, flags=""):
    """An even denominator gives ties, and the range needn't have zero or both signs."""
    fraction = Fraction(rng.choice([1, 7, 11]), rng.choice([6, 10, 12]))
    report = Report("find", fraction, rule, low, high, "i32", flags=flags)
    assert report.is_accepted, report.text
    return report


def check_near_miss(rule, word):
    bits, product_words = int(word[1:]), rng.randint(1, 3)
    shift = bits + rng.randrange(bits) if product_words == 3 else rng.randrange(2, bits)
    fraction = Fraction(rng.randint(1, 6), rng.randint(9, 20))
    multiplier = math.ceil(fraction * 2**shift)
    addend = rng.choice([0, 2 ** (shift - 1), math.floor(2**shift * (1 - Fraction(1, fraction.denominator)))])
    low, high = (limit >> rng.randrange(bits) for limit in limits(word))
    constants = {"multiplier": multiplier, "shift": shift, "addend": addend, "product-words": product_words}
    return Report("check", fraction, rule, low, high, word, constants)


def check_every_step(word, product_words):
    """Ties to even, with a whole part. The range is most of the word, so that any value may overflow."""
    bits = int(word[1:])
    shift = rng.randrange(bits, 2 * bits + 1) if product_words == 3 else rng.randrange(4, bits)
    whole, part = rng.randint(1, 2), Fraction(rng.choice([1, 5]), rng.choice([6, 8]))
    constants = {
        "multiplier": math.ceil(part * 2**shift),
        "shift": shift,
        "addend": 2 ** (shift - 1),
        "negative-addend": 2 ** (shift - 1) + rng.randrange(2),
        "whole": whole,
        "tie": 2**shift // part.denominator,
        "product-words": product_words,
    }
    low, high = (limit >> rng.randrange(3) for limit in limits(word))
    return Report("check", whole + part, "half-even", low, high, word, constants)


def check_signed_product(rule, word, product_words):
    """Constants that fit the machine and are nearly right, on a range that runs up to an overflow or past it."""
    bits = int(word[1:])
    shift = rng.randrange(bits, 2 * bits + 1) if product_words == 3 else rng.randrange(2, bits - 1)
    whole, part = rng.randrange(3), Fraction(rng.choice([1, 5]), rng.choice([6, 7, 8]))
    addend = 2 ** (shift - 1) if rule.startswith("half") else rng.choice([0, 2**shift - 1])
    constants = {
        "multiplier": math.ceil(part * 2**shift),
        "shift": shift,
        "addend": addend,
        "negative-addend": rng.choice([addend, 2**shift - 1 - addend]),
        "whole": whole,
        "tie": 2**shift // part.denominator if rule == "half-even" else 0,
        "product-words": product_words,
    }
    low, high = (limit >> rng.randrange(bits) for limit in limits(word))
    flags = rng.choice([SIGNED, SIGNED, f"{SIGNED} --sign-step"])
    return Report("check", whole + part, rule, low, high, word, constants, flags)


def check_bias(rule, word, product_words):
    """Rounds by adding first, with a multiplier that's rounded up, on a range that may reach an overflow."""
    bits = int(word[1:])
    divisor, whole = rng.choice([3, 6, 7, 10, 100]), rng.choice([0, 0, 1])
    shift = {1: bits // 2, 2: bits + 1, 3: 2 * bits}[product_words]
    constants = {
        "multiplier": -(-(2**shift) // divisor),
        "shift": shift,
        "bias": divisor // 2 if rule.startswith("half") else divisor - 1,
        "addend": 0,
        "negative-addend": rng.randrange(2),
        "whole": whole,
        "tie": 2**shift // divisor if rule == "half-even" else 0,
        "product-words": product_words,
    }
    low, high = (limit >> rng.choice([0, rng.randrange(bits)]) for limit in limits(word))
    return Report("check", whole + Fraction(1, divisor), rule, low, high, word, constants)


check_against_every_input(random.Random(2))
WORDS = ["u8", "i10", "u32", "i64", "u64"]
found = [find(rule, word) for rule in RULES for word in WORDS * 4 + ["i128", "i256", "i1024"]]
PARTS = [(-70_000, 900), (13, 50_000), (-50_000, -13), (-40, 0), (-1, 1), (5, 5), (0, 0)]
found += [find_in_part_of_word(rule, low, high) for rule in RULES for low, high in PARTS]
found.append(Report("find", Fraction(11, 14), "half-even", 0, 2**64 - 1, "u64"))  # Three words, with ties.
checked = [check_near_miss(rule, word) for rule in RULES for word in WORDS * 4]
checked += [check_every_step(word, product_words) for product_words in (1, 2, 3) for word in WORDS * 3]

# At x = 255, this product is exactly 2^24.
too_much = {"multiplier": 2**16 - 1, "shift": 16, "addend": 2**16 + 255, "product-words": 3}
checked.append(Report("check", Fraction(1), "floor", 255, 255, "u8", too_much))

SIGNED_WORDS = ["i8", "i10", "i32", "i64"]
found_signed = [find(rule, word, SIGNED) for rule in RULES for word in SIGNED_WORDS * 3 + ["i128", "i1024"]]
found_signed += [find_in_part_of_word(rule, low, high, SIGNED) for rule in RULES for low, high in PARTS]
found_signed.append(Report("find", Fraction(13, 20), "half-even", -64, 63, "i7", flags=SIGNED))  # Three words, with ties.
checked_signed = [check_signed_product(rule, word, n) for rule in RULES for word in SIGNED_WORDS for n in (1, 2, 3)]

# At x = -43, these give the right answer, but 3x overflows on the way. Without an addend or a sign step, y does.
for multiplier, whole, addend, flags in [(3, 0, 1, ""), (0, 3, 1, ""), (1, 2, 0, "--sign-step"), (0, 3, 0, "")]:
    constants = {"multiplier": multiplier, "whole": whole, "addend": addend, "shift": 0, "product-words": 1}
    checked_signed.append(Report("check", Fraction(299, 100), "ceiling", -43, -1, "i8", constants, f"{SIGNED} {flags}"))

ADDING_RULES = ["ceiling", "away-from-zero", "half-away", "half-even"]
checked_bias = [check_bias(rule, word, n) for rule in ADDING_RULES for word in WORDS * 2 for n in (1, 2, 3)]

# In a signed word, only a bias of half the word or more overflows b. This one does past 55 either way.
for low, high in [(-55, 55), (-56, 0), (0, 56)]:
    constants = {"multiplier": 1, "shift": 9, "bias": 200, "addend": 0, "product-words": 2}
    checked_bias.append(Report("check", Fraction(1, 1000), "toward-zero", low, high, "i8", constants))

for each in found + checked + found_signed + checked_signed + checked_bias:
    try:
        each.verify()
    except Exception:
        print(each.text)
        raise

# Each kind of step and of verdict has to have come up.
for step in [" t: ", "high: ", "= t & ", "| (low &", "if x < 0 else 0", "For n = -x", "|answer| // 2"]:
    assert any(step in each.text for each in found), step
for verdict in ["Accepted", "the recipe gives", "the product is", "y is", "the result is", "overflows u24"]:
    assert any(verdict in each.text.splitlines()[0] for each in checked), verdict
for verdict in ["Accepted", "Rejected"]:
    assert any(each.text.startswith(verdict) and MAGNITUDE_WARNING in each.text for each in checked), verdict
for step in [" t: ", "high: ", "= t & ", "| (low &", "+ (1 if x < 0 else 0)", "|answer| // 2"]:
    assert any(step in each.text for each in found_signed), step
for verdict in ["Accepted", "the recipe gives", ", the product is", "part of the product", ", y is", "part of y"]:
    assert any(verdict in each.text.splitlines()[0] for each in checked_signed), verdict
for verdict in ["Accepted", "the recipe gives", "the product is", "y is", "b is"]:
    assert any(verdict in each.text.splitlines()[0] for each in checked_bias), verdict
