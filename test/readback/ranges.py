"""The ranges of integer types, and the two sides of a range of inputs."""


def limits(type_name):
    bits = int(type_name[1:])
    return (0, 2**bits - 1) if type_name[0] == "u" else (-(2 ** (bits - 1)), 2 ** (bits - 1) - 1)


def fits(value, type_name):
    least, most = limits(type_name)
    return least <= value <= most


def sides(low, high):
    """Each sign that the range has, with its least and greatest magnitudes."""
    both = [("", max(low, 0), high), ("-", max(-high, 1), -low)]
    return [(sign, least, most) for sign, least, most in both if least <= most]


def side_ends(low, high):
    return [-n if sign else n for sign, *magnitudes in sides(low, high) for n in magnitudes]
