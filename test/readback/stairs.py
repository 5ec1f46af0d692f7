"""Stand-ins for numbers, with which recipe.py runs a printed line on every input at once.

Staircases are compared by adding up their steps, which shares nothing with nodiv's use of corners.
"""
from dataclasses import dataclass


@dataclass(frozen=True)
class Stairs:
    """(slope * n + offset) // divisor, for every n. An operation that gives no staircase fails."""

    slope: int
    offset: int
    divisor: int = 1

    def __add__(self, other):
        other = as_stairs(other)
        assert 1 in (self.divisor, other.divisor)
        return Stairs(
            self.slope * other.divisor + other.slope * self.divisor,
            self.offset * other.divisor + other.offset * self.divisor,
            self.divisor * other.divisor,
        )

    def __mul__(self, factor):
        assert self.divisor == 1
        return Stairs(self.slope * factor, self.offset * factor)

    __radd__, __rmul__ = __add__, __mul__

    def __sub__(self, other):
        return self + other * -1

    def __neg__(self):
        return Stairs(-self.slope, self.divisor - 1 - self.offset, self.divisor)

    def __floordiv__(self, divisor):
        return Stairs(self.slope, self.offset, self.divisor * divisor)

    def __rshift__(self, shift):
        return self // 2**shift

    def __and__(self, mask):
        assert mask & (mask + 1) == 0
        return LowBits(self, mask + 1)

    def shifted_out(self):
        """What the division leaves over."""
        return Stairs(self.slope, self.offset) & (self.divisor - 1)

    def halves(self, tie):
        """y // 2 and (y + 1) // 2, if y is rounded down to even where its remainder is below `tie`."""
        return [self // 2, Stairs(self.slope, self.offset + self.divisor - tie, 2 * self.divisor)]

    def total(self, low, high):
        """The sum over low <= n <= high, by Euclid's algorithm."""
        count, total = max(high - low + 1, 0), 0
        slope, offset, divisor = self.slope, self.slope * low + self.offset, self.divisor
        while count:
            total += slope // divisor * (count * (count - 1) // 2) + offset // divisor * count
            count, offset = divmod(slope % divisor * count + offset % divisor, divisor)
            slope, divisor = divisor, slope % divisor
        return total

    def agrees(self, other, low, high):
        """On each side of where two lines cross, one is never lower, so equal sums mean equal steps."""
        drift = self.slope * other.divisor - other.slope * self.divisor
        gap = other.offset * self.divisor - self.offset * other.divisor
        crossing = min(max(gap // drift, low - 1), high) if drift else high
        return all(self.total(*side) == other.total(*side) for side in [(low, crossing), (crossing + 1, high)])


N = Stairs(1, 0)


def as_stairs(value):
    return value if isinstance(value, Stairs) else Stairs(0, value)


@dataclass
class LowBits:
    """(stairs % modulus) * scale."""

    stairs: Stairs
    modulus: int
    scale: int = 1

    def __lshift__(self, shift):
        return LowBits(self.stairs, self.modulus, self.scale << shift)

    def __or__(self, lower):
        """Puts the bits of a quotient above those of its remainder."""
        assert self.scale == self.stairs.divisor and lower == self.stairs.shifted_out()
        return LowBits(Stairs(self.stairs.slope, self.stairs.offset), self.modulus * self.scale)

    def __eq__(self, other):
        difference = self.stairs - other.stairs
        is_congruent = difference.slope % self.modulus == difference.offset % self.modulus == 0
        return is_congruent and (self.modulus, self.scale, 1) == (other.modulus, other.scale, difference.divisor)


def check_against_every_input(rng):
    for _ in range(5000):
        a, b = (Stairs(rng.randrange(9), rng.randrange(-9, 9), rng.randint(1, 9)) for _ in range(2))
        low = rng.randrange(5)
        inputs = range(low, low + rng.randint(1, 6))
        a_steps, b_steps = ([(each.slope * n + each.offset) // each.divisor for n in inputs] for each in (a, b))
        assert a.total(low, inputs[-1]) == sum(a_steps)
        assert a.agrees(b, low, inputs[-1]) == (a_steps == b_steps)
