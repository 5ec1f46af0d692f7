"""What a user asks nodiv, and the exact answers that they should get."""
import math
import os
import subprocess
from dataclasses import dataclass, field
from fractions import Fraction

from .stairs import Stairs

HALF = Fraction(1, 2)
RULES = {
    "floor": math.floor,
    "ceiling": math.ceil,
    "toward-zero": math.trunc,
    "away-from-zero": lambda z: math.ceil(z) if z > 0 else math.floor(z),
    "half-toward-zero": lambda z: math.ceil(z - HALF) if z > 0 else math.floor(z + HALF),
    "half-away": lambda z: math.floor(z + HALF) if z > 0 else math.ceil(z - HALF),
    "half-even": round,
}


@dataclass
class Request:
    command: str
    fraction: Fraction
    rule: str
    low: int
    high: int
    word: str
    constants: dict = field(default_factory=dict)
    flags: str = ""

    @property
    def is_signed_product(self):
        return "--signed-product" in self.flags

    @property
    def has_sign_step(self):
        return "--sign-step" in self.flags

    def arguments(self):
        options = " ".join(f"--{name} {value}" for name, value in self.constants.items())
        signed = "--signed" if self.word[0] == "i" else ""
        return (
            f"{self.command} {self.fraction.numerator}/{self.fraction.denominator} --round {self.rule} "
            f"--from {self.low} --to {self.high} --word {self.word[1:]} {signed} {options} {self.flags}"
        ).split()

    def run(self):
        """Returns the built program's report, whose exit code has to agree with its verdict."""
        done = subprocess.run([os.environ["PROGRAM"], *self.arguments()], capture_output=True, text=True)
        assert done.stderr == "", done.stderr
        assert done.returncode == (0 if done.stdout.startswith("Accepted") else 1), done.stdout
        return done.stdout

    def answer(self, x):
        return RULES[self.rule](x * self.fraction)

    def answer_stairs(self, sign):
        """The answer's magnitude for all the inputs of one sign, and its tie threshold.

        It bisects for the least remainder that's rounded up.
        """
        numerator, denominator = self.fraction.as_integer_ratio()
        down, up = 0, denominator
        while up - down > 1:
            middle = (down + up) // 2
            is_up = abs(RULES[self.rule]((1 + Fraction(middle, denominator)) * (-1 if sign else 1))) == 2
            down, up = (down, middle) if is_up else (middle, up)
        return Stairs(numerator, denominator - up, denominator), int(self.rule == "half-even" and denominator % 2 == 0)
