"""A plain fit of solid harmonics, from their definition in angles and by Gram-Schmidt."""
import functools
import math
import operator


def sphere(radius, count=1000):
    heights = [1 - 2 * k / (count - 1) for k in range(count)]
    angles = [k * (3 - math.sqrt(5)) * math.pi for k in range(count)]
    rings = [radius * math.sqrt(1 - z * z) for z in heights]
    return [(r * math.cos(a), r * math.sin(a), radius * z) for r, a, z in zip(rings, angles, heights)]


@functools.cache
def legendre_powers(n, m):
    """The (n + m)th derivative of (x^2 - 1)^n, as pairs of a factor and a power."""
    return [
        ((-1) ** (n - k) * math.comb(n, k) * math.perm(2 * k, n + m), 2 * k - n - m)
        for k in range(n + 1)
        if 2 * k >= n + m
    ]


def harmonic(n, m, wave, point):
    x, y, z = point
    polar = math.atan2(math.hypot(x, y), z)
    series = math.fsum(factor * math.cos(polar) ** power for factor, power in legendre_powers(n, m))
    return math.hypot(x, y, z) ** n * math.sin(polar) ** m * series * wave(m * math.atan2(y, x))


def terms(degree, order):
    waves = [(0, math.cos)] + [(m, wave) for m in range(1, order + 1) for wave in (math.cos, math.sin)]
    return [(n, m, wave) for n in range(degree + 1) for m, wave in waves if m <= n]


def fit(degree, order, points, values, others):
    """Returns the fit at the points and then at the others, or None if it isn't supported there."""
    if len(set(points)) <= len(terms(degree, order)):
        return None

    def dot(a, b):
        return sum(map(operator.mul, a[: len(points)], b))

    basis = []
    for term in terms(degree, order):
        column = [harmonic(*term, point) for point in points + others]
        size = max(map(abs, column))
        for unit in basis:
            share = dot(unit, column)
            column = [a - share * b for a, b in zip(column, unit)]
        length = math.sqrt(dot(column, column))
        if length < 1e-9 * size:
            return None
        basis.append([a / length for a in column])

    rows = list(zip(*basis))
    if any(sum(a * a for a in row) > 100 for row in rows[len(points) :]):
        return None

    shares = [dot(unit, [value - values[0] for value in values]) for unit in basis]
    return [values[0] + sum(map(operator.mul, shares, row)) for row in rows]
