"""Works out everything that a report says again, from the request and the printed recipe."""
import random
import re

from .ranges import fits, limits, side_ends, sides
from .recipe import PrintedRecipe
from .stairs import N

WORDING = {
    "floor": "toward minus infinity",
    "ceiling": "toward plus infinity",
    "toward-zero": "toward zero",
    "away-from-zero": "away from zero",
    "half-toward-zero": "to nearest, ties toward zero",
    "half-away": "to nearest, ties away from zero",
    "half-even": "to nearest, ties to even",
}
SECTION = re.compile(
    r"  For n = (-?)x from (\d+) to (\d+):\n"
    r"    (.*) is k = (.*)\n"
    r"    fraction: 0 <= r < (\d+), where r = (.*)\n"
    r"    recipe:   0 <= e < (\d+), where e = (.*)\n"
    r" +corner n +k +r +e((?:\n[ \d]+)+)"
)
MAGNITUDE_WARNING = "This verdict is for code that works on |x|. If yours works on x itself, pass --signed-product."
WIDTH_HINT = "--product-words sets the product's width."
WORD_HINT = "If your code works in one wider type, pass its width as --word, with --product-words 1."
rng = random.Random(3)


class Report:
    def __init__(self, request, text):
        self.request, self.text = request, text
        self.is_accepted = text.startswith("Accepted")
        self.recipe = PrintedRecipe(text, request.word, request.is_signed_product)


def verify(report):
    request = report.request
    for low, high in re.findall(r"(-?\d+) <= x <= (-?\d+)", report.text):
        verify_range(report, int(low), int(high))
    verify_failures(report)
    verify_extent(report)
    verify_hints(report)
    verify_warning(report)
    if request.constants:
        verify_constants(report)
    if report.is_accepted:
        verify_heading(report)
        corner_inputs = verify_error_bounds(report)
        verify_size_bounds(report)
        verify_test_cases(report, corner_inputs)
    else:
        assert request.command == "check", "find is only asked about problems whose answers fit"
        assert request.low <= int(re.match(r"Rejected: at x = (-?\d+)", report.text)[1]) <= request.high


def lines_to_compare(report, sign):
    """The answer's staircase and the recipe's, or with ties, theirs for each half of the answer."""
    request, recipe = report.request, report.recipe
    (exact, exact_tie), (actual, actual_tie) = request.answer_stairs(sign), recipe.stairs(sign)
    lower, upper = actual.halves(actual_tie)
    if sign and request.is_signed_product:
        actual, lower, upper = -actual, -upper, -lower
    if not exact_tie and not actual_tie:
        return [("|answer|", exact, actual)]
    return list(zip(["|answer| // 2", "(|answer| + 1) // 2"], exact.halves(exact_tie), [lower, upper]))


def verify_hints(report):
    """Only the value on a rejection's first line gets a hint, which follows the widest range."""
    ending = [line for line in report.text.split("\n\n")[0].splitlines() if MAGNITUDE_WARNING not in line][-1]
    for hint, values in [(WIDTH_HINT, "the product|part of"), (WORD_HINT, "b is")]:
        is_due = re.match(rf"Rejected: at x = -?\d+, ({values})", report.text) is not None
        assert report.text.count(hint) == is_due == (ending == f"  {hint}")


def verify_warning(report):
    """If check's lines take the magnitude of x, the verdict ends by saying so. No other report does."""
    request, recipe = report.request, report.recipe
    needs_warning = request.command == "check" and "n = abs(x)" in recipe.lines
    assert report.text.count(MAGNITUDE_WARNING) == needs_warning
    assert report.text.split("\n\n")[0].endswith(f"\n  {MAGNITUDE_WARNING}") == needs_warning


def verify_heading(report):
    request = report.request
    assert report.text.splitlines()[:2] == [
        f"Accepted: x * {request.fraction.numerator}/{request.fraction.denominator}, rounded {WORDING[request.rule]}",
        f"  It's exact, with no overflow, for {request.low} <= x <= {request.high}.",
    ]


def verify_input(report, x):
    request, recipe = report.request, report.recipe
    variables, overflows = recipe.run(x)
    assert not overflows and variables["result"] == request.answer(x), x


def verify_range(report, low, high):
    if high - low < 1024:
        inputs = range(low, high + 1)
    else:
        inputs = side_ends(low, high) + [rng.randint(low, high) for _ in range(100)]
    for x in inputs:
        verify_input(report, x)

    # The values move one way with n, so nothing overflows between the ends either.
    for sign, least, most in sides(low, high):
        for _, exact, actual in lines_to_compare(report, sign):
            assert exact.agrees(actual, least, most)


def verify_failures(report):
    request, recipe = report.request, report.recipe
    for x, how in re.findall(r"at x = (-?\d+), (.*)\.", report.text):
        variables, overflows = recipe.run(int(x))
        output, answer = variables["result"], request.answer(int(x))
        if overflows:
            values = [
                ("the product", recipe.value(recipe.product, int(x)), recipe.product_type),
                *(("part of the product", *rest) for name, *rest in overflows if name == "t"),
                ("y", recipe.unrounded_y(int(x)), recipe.types["y"]),
                *(("part of y", *rest) for name, *rest in overflows if name == "y"),
                ("the result", output, request.word),
                *(("b", *rest) for name, *rest in overflows if name == "b"),
            ]
            name, value, type_name = next(each for each in values if not fits(*each[1:]))
            assert how == f"{name} is {value}, which overflows {type_name}"
        else:
            assert output != answer
            assert how == f"the recipe gives {output}, but the answer is {answer}"


def verify_extent(report):
    """The widest range is stated unless it's the user's own, and ends at failures or with the word."""
    request, recipe = report.request, report.recipe
    start = min(max(0, request.low), request.high)
    variables, overflows = recipe.run(start)
    past = [int(x) for x in re.findall(r"Just past that, at x = (-?\d+)", report.text)]
    widest = re.search(r"Its widest exact range is (-?\d+) <= x <= (-?\d+)", report.text)
    if overflows or variables["result"] != request.answer(start):
        assert not widest and not past
    else:
        low, high = map(int, widest.groups()) if widest else (request.low, request.high)
        assert low <= start <= high and (widest or report.is_accepted)
        assert past == [x for x in (low - 1, high + 1) if fits(x, request.word)]


def verify_constants(report):
    """The recipe that's printed is the one that the user gave."""
    request, recipe = report.request, report.recipe
    given = request.constants
    assert recipe.product_type == f"{recipe.letter}{given['product-words'] * int(request.word[1:])}"
    slope = (given.get("whole", 0) << given["shift"]) + given["multiplier"]
    bias = given.get("bias", 0)
    assert recipe.types.get("b") == (f"u{request.word[1:]}" if bias else None)
    assert not bias or recipe.value("b", 0) == bias
    for sign, _, _ in sides(*limits(request.word)):
        addend = given.get("negative-addend", given["addend"]) if sign else given["addend"]
        addend += bias * given["multiplier"]
        operand = -N if sign and request.is_signed_product else N
        y = (operand * slope + addend >> given["shift"]) + (1 if sign and request.has_sign_step else 0)
        assert recipe.stairs(sign) == (y, given.get("tie", 0))


def corners(staircase, low, high):
    """The first and last n at which the division leaves its least and greatest remainders."""
    period = staircase.divisor
    inverse = pow(staircase.slope, -1, period)
    solutions = [(remainder - staircase.offset) * inverse for remainder in (0, period - 1)]
    return {end for n in solutions for end in (low + (n - low) % period, high - (high - n) % period)}


def verify_error_bounds(report):
    """Returns the inputs at the corners."""
    request = report.request
    block = re.search(r"\nError bounds\n.*?\n\n(.*)\n\nSize bounds\n", report.text, re.S)[1]
    needed = [
        (*side, *lines) for side in sides(request.low, request.high) for lines in lines_to_compare(report, side[0])
    ]
    corner_inputs = set()
    for section, (sign, low, high, subject, *lines) in zip(block.split("\n\n"), needed, strict=True):
        *heading, staircase, r_limit, r, e_limit, e, table = SECTION.fullmatch(section).groups()
        assert heading == [sign, str(low), str(high), subject]
        bounds, stairs = [(int(r_limit), r), (int(e_limit), e)], eval(staircase, {"n": N})
        for (limit, formula), line in zip(bounds, lines):
            assert eval(formula, {"n": N, "k": 0}) // limit == line and formula.endswith(f" - {limit}*k")
            assert line.agrees(stairs, low, high)

        rows = [list(map(int, row.split())) for row in table.strip().splitlines()]
        assert [row[0] for row in rows] == sorted(corners(stairs, low, high))
        for n, k, *remainders in rows:
            x = -n if sign else n
            corner_inputs.add(x)
            assert k == eval(staircase, {"n": n}) == eval(subject.replace("|answer|", str(abs(request.answer(x)))))
            for remainder, (limit, formula) in zip(remainders, bounds, strict=True):
                assert 0 <= remainder == eval(formula, {"n": n, "k": k}) < limit
    return corner_inputs


def verify_size_bounds(report):
    request, recipe = report.request, report.recipe
    low, high = request.low, request.high
    inputs = range(low, high + 1) if high - low < 256 else side_ends(low, high)
    expected = []
    for name, values, type_name in [
        (recipe.product, [recipe.value(recipe.product, x) for x in inputs], recipe.product_type),
        ("y", [recipe.unrounded_y(x) for x in inputs], f"{recipe.letter}{request.word[1:]}"),
    ]:
        assert all(fits(value, type_name) for value in values)
        bits = int(type_name[1:])
        if request.is_signed_product:
            expected.append(f"  -2^{bits - 1} <= {min(values)} <= {name} <= {max(values)} < 2^{bits - 1}")
        else:
            expected.append(f"  {name} <= {max(values)} < 2^{bits}")
    assert re.search(r"\nSize bounds\n(.*?)\n\n", report.text, re.S)[1].splitlines() == expected


def verify_test_cases(report, corner_inputs):
    request = report.request
    cases = dict(map(int, row.split()) for row in report.text.split("Test cases\n")[1].splitlines()[1:])
    nearby = {x + step for x in corner_inputs | {request.low, 0, request.high} for step in (-1, 0, 1)}
    assert list(cases) == sorted(x for x in nearby if request.low <= x <= request.high)
    for x, answer in cases.items():
        assert answer == request.answer(x)
        verify_input(report, x)
