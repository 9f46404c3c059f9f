#!/usr/bin/env python3
"""Checks that the built program, $PROGRAM, never splits relabeled copies between classes. No class
mixes two structures, as is proved, so the right count of classes shows that none was split."""
import itertools
import re

from helpers import abelian_group, graph, rng, run, shuffled, table_by, text_of


def count_classes(text):
    return int(run([], text).split(maxsplit=4)[3].replace(",", ""))


def expect_copies_together(structures, copies):
    """Returns the count of classes. Some of the structures may be the same."""
    tables = [shuffled(table) for _ in range(copies) for table in structures]
    classes = run([], text_of(tables)).split("\n\n")[1:]
    class_of = {}
    for number, paragraph in enumerate(classes):
        for position in re.findall(r"^  table (\d+)", paragraph, re.M):
            kind = (int(position) - 1) % len(structures)
            assert class_of.setdefault(kind, number) == number, f"split: {structures[kind]}"
    assert len(class_of) == len(structures)
    return len(classes)


def partitions(total, least):
    if total == 0:
        yield []
    for first in range(least, total + 1):
        for rest in partitions(total - first, first):
            yield [first, *rest]


def cycles(sizes):
    """Returns a permutation whose cycles have these sizes."""
    starts = itertools.accumulate(sizes, initial=0)
    return [start + (i + 1) % size for start, size in zip(starts, sizes) for i in range(size)]


def dihedral_group(m):
    return table_by(2 * m, lambda x, y: (x // 2 + y // 2 * (-1) ** x) % m * 2 + (x + y) % 2)


def direct_product(a, b):
    n = len(b)
    return table_by(len(a) * n, lambda x, y: a[x // n][y // n] * n + b[x % n][y % n])


def near_groups(group):
    """Returns tables that each fall just short of being a group. Its identity has to be 0."""
    n = len(group)
    damaged = [list(row) for row in group]
    damaged[rng.randrange(1, n)][rng.randrange(1, n)] = rng.randrange(n)

    # This loop has an identity and inverses, and only a few triples that don't associate.
    twisted = direct_product(group, abelian_group([2]))
    x, y = rng.randrange(1, n), rng.randrange(1, n)
    for i, j in itertools.product(range(2), repeat=2):
        twisted[2 * x + i][2 * y + j] ^= 1

    with_zero = table_by(n + 1, lambda x, y: n if n in (x, y) else group[x][y])
    left_identities = direct_product(group, table_by(2, lambda x, y: y))
    right_identities = direct_product(group, table_by(2, lambda x, y: x))
    return [damaged, twisted, with_zero, left_identities, right_identities]


def any_circulant(n):
    steps = rng.sample(range(1, n), min(rng.randint(1, 3), n - 1))
    return graph(n, {(x, (x + step) % n) for x in range(n) for step in steps})


# Every commutative table of order 4 (OEIS A001425).
rows = "{0} {1} {2} {3}\n{1} {4} {5} {6}\n{2} {5} {7} {8}\n{3} {6} {8} {9}\n\n"
text = "".join(itertools.starmap(rows.format, itertools.product("0123", repeat=10)))
assert count_classes(text) == 43_968

# Every graph on 6 points (OEIS A000088), among enough lone points to fill either size of vector code.
pairs = list(itertools.combinations(range(6), 2))
all_edges = [set(itertools.compress(pairs, bits)) for bits in itertools.product([0, 1], repeat=15)]
for order in [8, 9]:
    assert count_classes(text_of([shuffled(graph(order, edges)) for edges in all_edges])) == 156

# Every set of rings of one order. Their points look alike, so the search has to tell them apart.
for order in [8, 9, 16, 23, 25]:
    rings = [graph(order, set(enumerate(cycles(sizes)))) for sizes in partitions(order, 3)]
    assert expect_copies_together(rings, copies=8) == len(rings)

# Groups skip the deep marks, so a table that passed for one under only some names would be split.
groups = [abelian_group(sizes) for n in range(2, 33) for sizes in [[n], [2, n // 2]]]
groups += [dihedral_group(m) for m in range(2, 17)] + [abelian_group([2] * 5)]
expect_copies_together(groups + [table for group in groups for table in near_groups(group)], 8)

# Every order up to and past the last that vectors take, in families that have many ties.
families = [
    any_circulant,
    lambda n: table_by(n, lambda x, y, a=rng.randrange(n), b=rng.randrange(n): (a * x + b * y) % n),
    lambda n: table_by(n, lambda x, y, f=rng.choices(range(n), k=n): f[x]),
    lambda n: table_by(n, lambda x, y, f=rng.choices(range(n), k=n): (x + f[(y - x) % n]) % n),
    lambda n: table_by(n, lambda x, y: x * y % n),
]
expect_copies_together([make(n) for n in range(1, 67) for make in families for _ in range(2)], 5)
