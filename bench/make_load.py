"""Prints a load of about 200 MB: a million tables of order 4 to 8, 20,000 groups of order 16 to 64,
and 3,000 quandles, all relabeled and shuffled. It takes a minute or two.

    python3 bench/make_load.py > tmp/load.txt
"""
import itertools
import math
import random
import sys

rng = random.Random(1)


def table_by(order, product):
    return [[product(x, y) for y in range(order)] for x in range(order)]


def direct_product(a, b):
    n = len(b)
    return table_by(len(a) * n, lambda x, y: a[x // n][y // n] * n + b[x % n][y % n])


def lawless(order):
    return table_by(order, lambda x, y: rng.randrange(order))


def latin_square(order):
    rows = []
    while len(rows) < order:
        row = []
        for y in range(order):
            free = set(range(order)) - set(row) - {above[y] for above in rows}
            if not free:
                break
            row.append(rng.choice(sorted(free)))
        else:
            rows.append(row)
    return rows


def loop(order):
    square = latin_square(order)
    columns = sorted(range(order), key=lambda y: square[0][y])
    return sorted([row[y] for y in columns] for row in square)


def semigroup(order):
    """Returns a nilpotent semigroup, as most are, or else one of maps from a set to itself."""
    if rng.random() < 0.4:
        values = rng.randint(2, order - 2)
        return table_by(order, lambda x, y: rng.randrange(values) if min(x, y) >= values else 0)
    while True:
        points = rng.randint(3, 6)
        given = {tuple(rng.choices(range(points), k=points)) for _ in range(rng.randint(1, 4))}
        maps = sorted(given)
        for f in maps:
            maps += sorted({tuple(g[i] for i in f) for g in given} - set(maps))
            if len(maps) > order:
                break
        if len(maps) == order:
            return [[maps.index(tuple(g[i] for i in f)) for g in maps] for f in maps]


def metacyclic(m, n, r, s):
    """Returns the group with a^m = 1, b^n = a^s and b a = a^r b."""

    def product(x, y):
        (i, j), (k, l) = divmod(x, n), divmod(y, n)
        return (i + k * r**j + s * ((j + l) // n)) % m * n + (j + l) % n

    return table_by(m * n, product)


def permutation_group(points, is_wanted):
    maps = [p for p in itertools.permutations(range(points)) if is_wanted(p)]
    return [[maps.index(tuple(g[i] for i in f)) for g in maps] for f in maps]


def is_even(permutation):
    return sum(a > b for a, b in itertools.combinations(permutation, 2)) % 2 == 0


def profile(group):
    """Returns facts that differ between most groups, to keep one of each."""

    def order_of(x):
        powers = [x]
        while group[powers[-1]][x] != x:
            powers.append(group[powers[-1]][x])
        return len(powers)

    elements = range(len(group))
    squares = [group[x][x] for x in elements]
    commuting = [sum(group[x][y] == group[y][x] for y in elements) for x in elements]
    return tuple(sorted((order_of(x), squares.count(x), commuting[x]) for x in elements))


def groups(count):
    found = {}
    for m, n in itertools.product(range(1, 65), repeat=2):
        for r, s in itertools.product(range(m), {0, m // 2}):
            if m * n <= 64 and math.gcd(r, m) == 1 and (r**n - 1) % m == 0 == s * (r - 1) % m:
                group = metacyclic(m, n, r, s)
                found.setdefault(profile(group), group)
    for points, is_wanted in [(4, is_even), (4, bool), (5, is_even)]:
        group = permutation_group(points, is_wanted)
        found[profile(group)] = group
    for _ in range(2):
        for a, b in itertools.combinations_with_replacement(list(found.values()), 2):
            if len(a) * len(b) <= 64:
                group = direct_product(a, b)
                found.setdefault(profile(group), group)
    return rng.sample([group for group in found.values() if len(group) >= 16], count)


def relabeled_text(table):
    elements = rng.sample(range(len(table)), len(table))
    names = {element: str(name) for name, element in enumerate(elements)}
    return "".join(" ".join([names[table[x][y]] for y in elements]) + "\n" for x in elements)


def main():
    kinds = [semigroup, loop, latin_square, lawless]
    small = [rng.choice(kinds)(rng.randint(4, 8)) for _ in range(60_000)]
    weights = [1 / (rank + 20) for rank in range(len(small))]
    tables = small + rng.choices(small, weights, k=1_000_000 - len(small))
    tables += rng.choices(groups(100), k=20_000)
    for p in [11, 13, 17, 19, 23, 29, 31, 37, 41, 43, 47, 53, 59, 61]:
        for t in range(p):
            tables += [table_by(p, lambda x, y: (t * x + (1 - t) * y) % p)] * 6
    rng.shuffle(tables)
    for table in tables:
        sys.stdout.write(relabeled_text(table) + "\n")


if __name__ == "__main__":
    main()
