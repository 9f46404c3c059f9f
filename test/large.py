#!/usr/bin/env python3
"""Runs the built program, $PROGRAM, on large inputs whose classes are known, and checks every
renaming that it prints."""
import itertools

from helpers import abelian_group, classify, shuffled, table_by


def expect_own_classes(structures, copies):
    """Checks that relabeled copies of different structures are sorted by where they came from."""
    classes, _ = classify([shuffled(table) for _ in range(copies) for table in structures])
    count = len(structures)
    assert classes == [list(range(i, count * copies, count)) for i in range(count)]


def latin_squares(rows, possible_rows):
    if not possible_rows:
        yield rows
    for row in possible_rows:
        fitting = [other for other in possible_rows if all(a != b for a, b in zip(row, other))]
        yield from latin_squares(rows + [row], fitting)


# There are 1,411 quasigroups of order 5 (OEIS A057991). Under 1% of the tables may cost a
# comparison that finds no match.
squares = list(latin_squares([], list(itertools.permutations(range(5)))))
classes, wasted = classify(squares)
assert (len(squares), len(classes)) == (161_280, 1411)
assert wasted < len(squares) / 100, wasted

# The seven abelian groups of order 32.
factors = [[32], [16, 2], [8, 4], [8, 2, 2], [4, 4, 2], [4, 2, 2, 2], [2, 2, 2, 2, 2]]
expect_own_classes([abelian_group(sizes) for sizes in factors], copies=300)

# Weighted means over a prime are all different, though many share a fingerprint.
expect_own_classes([table_by(31, lambda x, y: (a * x + (1 - a) * y) % 31) for a in range(31)], 10)

# Every size at once, so that the cores meet each new class in several pieces of one batch.
orders = [*range(3, 12), 16, 17, 32, 33, 63, 64, 65]
products = [lambda x, y: x + y, lambda x, y: x * y, lambda x, y: x + 1]
expect_own_classes([table_by(n, lambda x, y: f(x, y) % n) for n in orders for f in products], 30)

# Large tables with huge numbers of symmetries, and more elements than a byte can number.
products = [lambda x, y: 0, lambda x, y: x, lambda x, y: x ^ 1, lambda x, y: x * y % 300, max]
expect_own_classes([table_by(300, product) for product in products], copies=2)
