#!/usr/bin/env python3
"""Reads the built program's reports as a user would, and checks them with Python's own numbers.

The proofs stop short of the printed text, so this runs each recipe just as it's printed, over its
whole range, and works out each inequality, test case and counterexample again.

Each test_ function here draws one kind of request, and says what has to come up among the reports.
readback/ reads and verifies each report.
"""
import math
import random
from fractions import Fraction

from readback.ranges import limits
from readback.request import RULES, Request
from readback.stairs import check_against_every_input
from readback.verify import MAGNITUDE_WARNING, Report, verify

SIGNED = "--signed-product"
WORDS = ["u8", "i10", "u32", "i64", "u64"]
SIGNED_WORDS = ["i8", "i10", "i32", "i64"]
PARTS = [(-70_000, 900), (13, 50_000), (-50_000, -13), (-40, 0), (-1, 1), (5, 5), (0, 0)]
rng = random.Random(1)


def verified(request):
    """Returns the report's text."""
    text = request.run()
    try:
        verify(Report(request, text))
    except Exception:
        print("nodiv", *request.arguments())
        print(text)
        raise
    return text


def expect_steps(reports, steps):
    for step in steps:
        assert any(step in report for report in reports), step


def expect_verdicts(reports, verdicts):
    for verdict in verdicts:
        assert any(verdict in report.splitlines()[0] for report in reports), verdict


def find(rule, word, flags=""):
    least, most = limits(word)
    size = rng.choice([12, math.isqrt(most), most])
    fraction = Fraction(rng.randint(1, size), rng.randint(1, size))
    spare = math.ceil(fraction) * rng.choice([1, 1, math.isqrt(most)])
    return Request("find", fraction, rule, -(-least // spare), most // spare, word, flags=flags)


def find_in_part_of_word(rule, low, high, flags=""):
    """An even denominator gives ties, and the range needn't have zero or both signs."""
    fraction = Fraction(rng.choice([1, 7, 11]), rng.choice([6, 10, 12]))
    return Request("find", fraction, rule, low, high, "i32", flags=flags)


def test_find():
    requests = [find(rule, word) for rule in RULES for word in WORDS * 4 + ["i128", "i256", "i1024"]]
    requests += [find_in_part_of_word(rule, low, high) for rule in RULES for low, high in PARTS]

    # This one takes three words, with ties.
    requests.append(Request("find", Fraction(11, 14), "half-even", 0, 2**64 - 1, "u64"))

    reports = [verified(request) for request in requests]
    expect_steps(reports, [" t: ", "high: ", "= t & ", "| (low &", "if x < 0 else 0", "For n = -x", "|answer| // 2"])


def test_find_with_signed_product():
    requests = [find(rule, word, SIGNED) for rule in RULES for word in SIGNED_WORDS * 3 + ["i128", "i1024"]]
    requests += [find_in_part_of_word(rule, low, high, SIGNED) for rule in RULES for low, high in PARTS]

    # This one takes three words, with ties.
    requests.append(Request("find", Fraction(13, 20), "half-even", -64, 63, "i7", flags=SIGNED))

    reports = [verified(request) for request in requests]
    expect_steps(reports, [" t: ", "high: ", "= t & ", "| (low &", "+ (1 if x < 0 else 0)", "|answer| // 2"])


def check_near_miss(rule, word):
    bits, product_words = int(word[1:]), rng.randint(1, 3)
    shift = bits + rng.randrange(bits) if product_words == 3 else rng.randrange(2, bits)
    fraction = Fraction(rng.randint(1, 6), rng.randint(9, 20))
    multiplier = math.ceil(fraction * 2**shift)
    addend = rng.choice([0, 2 ** (shift - 1), math.floor(2**shift * (1 - Fraction(1, fraction.denominator)))])
    low, high = (limit >> rng.randrange(bits) for limit in limits(word))
    constants = {"multiplier": multiplier, "shift": shift, "addend": addend, "product-words": product_words}
    return Request("check", fraction, rule, low, high, word, constants)


def check_every_step(word, product_words):
    """Ties to even, with a whole part. The range is most of the word, so that any value may overflow."""
    bits = int(word[1:])
    shift = rng.randrange(bits, 2 * bits + 1) if product_words == 3 else rng.randrange(4, bits)
    whole, part = rng.randint(1, 2), Fraction(rng.choice([1, 5]), rng.choice([6, 8]))
    constants = {
        "multiplier": math.ceil(part * 2**shift),
        "shift": shift,
        "addend": 2 ** (shift - 1),
        "negative-addend": 2 ** (shift - 1) + rng.randrange(2),
        "whole": whole,
        "tie": 2**shift // part.denominator,
        "product-words": product_words,
    }
    low, high = (limit >> rng.randrange(3) for limit in limits(word))
    return Request("check", whole + part, "half-even", low, high, word, constants)


def test_check():
    requests = [check_near_miss(rule, word) for rule in RULES for word in WORDS * 4]
    requests += [check_every_step(word, product_words) for product_words in (1, 2, 3) for word in WORDS * 3]

    # At x = 255, this product is exactly 2^24.
    too_much = {"multiplier": 2**16 - 1, "shift": 16, "addend": 2**16 + 255, "product-words": 3}
    requests.append(Request("check", Fraction(1), "floor", 255, 255, "u8", too_much))

    reports = [verified(request) for request in requests]
    expect_verdicts(
        reports, ["Accepted", "the recipe gives", "the product is", "y is", "the result is", "overflows u24"]
    )
    expect_verdicts([report for report in reports if MAGNITUDE_WARNING in report], ["Accepted", "Rejected"])


def check_signed_product(rule, word, product_words):
    """Constants that fit the machine and are nearly right, on a range that runs up to an overflow or past it."""
    bits = int(word[1:])
    shift = rng.randrange(bits, 2 * bits + 1) if product_words == 3 else rng.randrange(2, bits - 1)
    whole, part = rng.randrange(3), Fraction(rng.choice([1, 5]), rng.choice([6, 7, 8]))
    addend = 2 ** (shift - 1) if rule.startswith("half") else rng.choice([0, 2**shift - 1])
    constants = {
        "multiplier": math.ceil(part * 2**shift),
        "shift": shift,
        "addend": addend,
        "negative-addend": rng.choice([addend, 2**shift - 1 - addend]),
        "whole": whole,
        "tie": 2**shift // part.denominator if rule == "half-even" else 0,
        "product-words": product_words,
    }
    low, high = (limit >> rng.randrange(bits) for limit in limits(word))
    flags = rng.choice([SIGNED, SIGNED, f"{SIGNED} --sign-step"])
    return Request("check", whole + part, rule, low, high, word, constants, flags)


def test_check_with_signed_product():
    requests = [check_signed_product(rule, word, n) for rule in RULES for word in SIGNED_WORDS for n in (1, 2, 3)]

    # At x = -43, these give the right answer, but 3x overflows on the way. Without an addend or a sign step, y does.
    for multiplier, whole, addend, flags in [(3, 0, 1, ""), (0, 3, 1, ""), (1, 2, 0, "--sign-step"), (0, 3, 0, "")]:
        constants = {"multiplier": multiplier, "whole": whole, "addend": addend, "shift": 0, "product-words": 1}
        requests.append(Request("check", Fraction(299, 100), "ceiling", -43, -1, "i8", constants, f"{SIGNED} {flags}"))

    reports = [verified(request) for request in requests]
    expect_verdicts(
        reports, ["Accepted", "the recipe gives", ", the product is", "part of the product", ", y is", "part of y"]
    )


def check_bias(rule, word, product_words):
    """Rounds by adding first, with a multiplier that's rounded up, on a range that may reach an overflow."""
    bits = int(word[1:])
    divisor, whole = rng.choice([3, 6, 7, 10, 100]), rng.choice([0, 0, 1])
    shift = {1: bits // 2, 2: bits + 1, 3: 2 * bits}[product_words]
    constants = {
        "multiplier": -(-(2**shift) // divisor),
        "shift": shift,
        "bias": divisor // 2 if rule.startswith("half") else divisor - 1,
        "addend": 0,
        "negative-addend": rng.randrange(2),
        "whole": whole,
        "tie": 2**shift // divisor if rule == "half-even" else 0,
        "product-words": product_words,
    }
    low, high = (limit >> rng.choice([0, rng.randrange(bits)]) for limit in limits(word))
    return Request("check", whole + Fraction(1, divisor), rule, low, high, word, constants)


def test_check_with_bias():
    adding_rules = ["ceiling", "away-from-zero", "half-away", "half-even"]
    requests = [check_bias(rule, word, n) for rule in adding_rules for word in WORDS * 2 for n in (1, 2, 3)]

    # In a signed word, only a bias of half the word or more overflows b. This one does past 55 either way.
    for low, high in [(-55, 55), (-56, 0), (0, 56)]:
        constants = {"multiplier": 1, "shift": 9, "bias": 200, "addend": 0, "product-words": 2}
        requests.append(Request("check", Fraction(1, 1000), "toward-zero", low, high, "i8", constants))

    reports = [verified(request) for request in requests]
    expect_verdicts(reports, ["Accepted", "the recipe gives", "the product is", "y is", "b is"])


check_against_every_input(random.Random(2))

# These share one generator, so their order decides which requests are drawn.
test_find()
test_check()
test_find_with_signed_product()
test_check_with_signed_product()
test_check_with_bias()
