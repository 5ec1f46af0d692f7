#!/usr/bin/env python3
"""Reads the built program's reports as a user would, and checks them with Python's own numbers.

The proofs stop short of the printed text, so this runs each recipe just as it's printed, and
works out each inequality, test case and counterexample again.
"""
import math
import os
import random
import re
import subprocess
import sys
import textwrap
from fractions import Fraction

HALF = Fraction(1, 2)
RULES = {
    "floor": math.floor,
    "ceiling": math.ceil,
    "toward-zero": math.trunc,
    "away-from-zero": lambda z: math.ceil(z) if z > 0 else math.floor(z),
    "half-toward-zero": lambda z: math.ceil(z - HALF) if z > 0 else math.floor(z + HALF),
    "half-away": lambda z: math.floor(z + HALF) if z > 0 else math.ceil(z - HALF),
    "half-even": round,
}
WORDING = {
    "floor": "toward minus infinity",
    "ceiling": "toward plus infinity",
    "toward-zero": "toward zero",
    "away-from-zero": "away from zero",
    "half-toward-zero": "to nearest, ties toward zero",
    "half-away": "to nearest, ties away from zero",
    "half-even": "to nearest, ties to even",
}
SECTION = re.compile(
    r"  For n = (-?)x from (\d+) to (\d+):\n"
    r"    (.*) is k = (.*)\n"
    r"    fraction: 0 <= r < (\d+), where r = (.*)\n"
    r"    recipe:   0 <= e < (\d+), where e = (.*)\n"
    r" +corner n +k +r +e((?:\n[ \d]+)+)"
)
rng = random.Random(1)


def limits(type_name):
    bits = int(type_name[1:])
    return (0, 2**bits - 1) if type_name[0] == "u" else (-(2 ** (bits - 1)), 2 ** (bits - 1) - 1)


def fits(value, type_name):
    least, most = limits(type_name)
    return least <= value <= most


def corners(staircase, low, high):
    """The first and last n at which the printed division leaves its least and greatest remainders."""
    dividend, period = staircase.split(" // ")
    offset, period = eval(dividend, {"n": 0}), int(period)
    inverse = pow(eval(dividend, {"n": 1}) - offset, -1, period)
    solutions = [(remainder - offset) * inverse for remainder in (0, period - 1)]
    return {end for n in solutions for end in (low + (n - low) % period, high - (high - n) % period)}


class Report:
    def __init__(self, command, fraction, rule, low, high, word, options=""):
        arguments = (
            f"{command} {fraction.numerator}/{fraction.denominator} --round {rule} --from {low} "
            f"--to {high} --word {word[1:]} {'--signed' if word[0] == 'i' else ''} {options}"
        )
        done = subprocess.run([os.environ["PROGRAM"], *arguments.split()], capture_output=True, text=True)
        assert done.stderr == "", done.stderr
        self.text, self.low, self.high, self.word = done.stdout, low, high, word
        self.fraction, self.rule = fraction, rule
        self.answer = lambda x: RULES[rule](x * fraction)
        self.is_accepted = self.text.startswith("Accepted")
        assert done.returncode == (0 if self.is_accepted else 1), self.text

        body = re.search(rf"def scale\(x: {word}\) -> {word}:\n(.*?return [^\n]*)", self.text, re.S)[1]
        self.types = dict(re.findall(r"(\w+): (u\d+) =", body), result=word)
        source = re.sub(r": u\d+ =", " =", textwrap.dedent(body)).replace("return", "result =")
        self.code = compile(source, "recipe", "exec")

    def run(self, x):
        """Returns the recipe's variables, and each value that it assigned but that doesn't fit."""
        types, overflows = self.types, []

        class Variables(dict):
            def __setitem__(self, name, value):
                if not fits(value, types[name]):
                    overflows.append(value)
                super().__setitem__(name, value)

        variables = Variables(x=x)
        exec(self.code, {}, variables)
        return variables, overflows

    def verify(self):
        for low, high in re.findall(r"(-?\d+) <= x <= (-?\d+)", self.text):
            self.verify_range(int(low), int(high))
        self.verify_failures()
        if self.is_accepted:
            self.verify_heading()
            corner_inputs = self.verify_error_bounds()
            self.verify_size_bounds()
            self.verify_test_cases(corner_inputs)
        else:
            assert self.low <= int(re.match(r"Rejected: at x = (-?\d+)", self.text)[1]) <= self.high

    def verify_heading(self):
        assert self.text.splitlines()[:2] == [
            f"Accepted: x * {self.fraction.numerator}/{self.fraction.denominator}, rounded {WORDING[self.rule]}",
            f"  It's exact, with no overflow, for {self.low} <= x <= {self.high}.",
        ]

    def verify_input(self, x):
        variables, overflows = self.run(x)
        assert not overflows and variables["result"] == self.answer(x), x

    def verify_range(self, low, high):
        if high - low < 1024:
            inputs = range(low, high + 1)
        else:
            inputs = [low, high] + [rng.randint(low, high) for _ in range(100)]
        for x in inputs:
            self.verify_input(x)

    def verify_failures(self):
        for x, how in re.findall(r"at x = (-?\d+), (.*)\.", self.text):
            variables, overflows = self.run(int(x))
            output, answer = variables["result"], self.answer(int(x))
            if overflows:
                value, type_name = re.search(r"is (-?\d+), which overflows (\w+)", how).groups()
                assert not fits(int(value), type_name)
                assert int(value) == overflows[0] or "high" in variables
            else:
                assert output != answer
                assert how == f"the recipe gives {output}, but the answer is {answer}"

    def needed_sections(self):
        """Each sign that the range has, with its magnitudes, for the answer or for both its halves."""
        has_ties = "rest" in self.types or (self.rule == "half-even" and self.fraction.denominator % 2 == 0)
        subjects = ["|answer| // 2", "(|answer| + 1) // 2"] if has_ties else ["|answer|"]
        sides = [("", max(self.low, 0), self.high), ("-", max(-self.high, 1), -self.low)]
        return [(sign, low, high, subject) for sign, low, high in sides if low <= high for subject in subjects]

    def verify_error_bounds(self):
        """Returns the inputs at the corners."""
        block = re.search(r"\nError bounds\n.*?\n\n(.*)\n\nSize bounds\n", self.text, re.S)[1]
        corner_inputs = set()
        for section, needed in zip(block.split("\n\n"), self.needed_sections(), strict=True):
            sign, low, high, subject, staircase, *bounds, table = SECTION.fullmatch(section).groups()
            assert (sign, int(low), int(high), subject) == needed
            rows = [list(map(int, row.split())) for row in table.strip().splitlines()]
            assert [row[0] for row in rows] == sorted(corners(staircase, int(low), int(high)))
            for n, k, *remainders in rows:
                x = -n if sign else n
                corner_inputs.add(x)
                assert k == eval(staircase, {"n": n}) == eval(subject.replace("|answer|", str(abs(self.answer(x)))))
                for remainder, limit, formula in zip(remainders, bounds[::2], bounds[1::2], strict=True):
                    assert 0 <= remainder == eval(formula, {"n": n, "k": k}) < int(limit)
        return corner_inputs

    def verify_size_bounds(self):
        bounds = re.findall(r"  (.*) <= (\d+) < 2\^(\d+)", self.text)
        assert len(bounds) == 2
        for formula, largest, bits in bounds:
            for x in self.low, self.high:
                assert eval(formula.replace("^", "**"), {}, self.run(x)[0]) <= int(largest) < 2 ** int(bits)

    def verify_test_cases(self, corner_inputs):
        cases = dict(map(int, row.split()) for row in self.text.split("Test cases\n")[1].splitlines()[1:])
        nearby = {x + step for x in corner_inputs | {self.low, 0, self.high} for step in (-1, 0, 1)}
        assert list(cases) == sorted(x for x in nearby if self.low <= x <= self.high)
        for x, answer in cases.items():
            assert answer == self.answer(x)
            self.verify_input(x)


def find(rule, word):
    least, most = limits(word)
    size = rng.choice([12, math.isqrt(most), most])
    fraction = Fraction(rng.randint(1, size), rng.randint(1, size))
    spare = math.ceil(fraction) * rng.choice([1, 1, math.isqrt(most)])
    report = Report("find", fraction, rule, -(-least // spare), most // spare, word)
    assert report.is_accepted, report.text
    return report


def find_in_part_of_word(rule, low, high):
    """An even denominator gives ties, and the range needn't have zero or both signs."""
    report = Report("find", Fraction(rng.choice([1, 7, 11]), rng.choice([6, 10, 12])), rule, low, high, "i32")
    assert report.is_accepted, report.text
    return report


def check_near_miss(rule, word):
    bits, product_words = int(word[1:]), rng.randint(1, 3)
    shift = bits + rng.randrange(bits) if product_words == 3 else rng.randrange(2, bits)
    fraction = Fraction(rng.randint(1, 6), rng.randint(9, 20))
    multiplier = math.ceil(fraction * 2**shift)
    addend = rng.choice([0, 2 ** (shift - 1), math.floor(2**shift * (1 - Fraction(1, fraction.denominator)))])
    low, high = (limit >> rng.randrange(bits) for limit in limits(word))
    options = f"--multiplier {multiplier} --shift {shift} --addend {addend} --product-words {product_words}"
    return Report("check", fraction, rule, low, high, word, options)


WIDEST = sys.argv[1] if len(sys.argv) > 1 else "i256"
WORDS = ["u8", "i10", "u32", "i64", "u64"]
found = [find(rule, word) for rule in RULES for word in WORDS * 4 + ["i128", WIDEST]]
PARTS = [(-70_000, 900), (13, 50_000), (-50_000, -13), (-40, 0), (-1, 1), (5, 5), (0, 0)]
found += [find_in_part_of_word(rule, low, high) for rule in RULES for low, high in PARTS]
checked = [check_near_miss(rule, word) for rule in RULES for word in WORDS * 4]
for each in found + checked:
    try:
        each.verify()
    except Exception:
        print(each.text)
        raise

# Each kind of step and of verdict has to have come up.
for step in [" t: ", "high: ", "= t & ", "| (low &", "if x < 0 else 0", "For n = -x", "|answer| // 2"]:
    assert any(step in each.text for each in found), step
for verdict in ["Accepted", "the recipe gives", "overflows"]:
    assert any(verdict in each.text.splitlines()[0] for each in checked), verdict
