#!/usr/bin/env python3
"""Gives the built program, $PROGRAM, families of many structures whose elements all look alike.
However many share a fingerprint, a table may only be compared with a few that it doesn't match."""
from helpers import classify, cubic, graph, rng, semigroup, semilattice, shuffled, table_by
from helpers import undirected


def two_way_streets(points):
    """Returns edges that lead twice into each point, and twice out of it."""
    while True:
        edges = {(x, y) for _ in range(2) for x, y in enumerate(rng.sample(range(points), points))}
        if len(edges) == 2 * points and all(x != y for x, y in edges):
            return edges


def circulant(points):
    steps = rng.sample(range(1, points // 2), 3)
    return undirected((x, (x + step) % points) for x in range(points) for step in steps)


def latin_semigroup(n):
    """Returns the nilpotent semigroup of a Latin square's rows, columns and entries."""
    rows = []
    while len(rows) < n:
        row = rng.sample(range(n), n)
        if all(a != b for above in rows for a, b in zip(row, above)):
            rows.append(row)
    return table_by(3 * n + 1, lambda x, y: 2 * n + rows[x][y - n] if x < n <= y < 2 * n else 3 * n)


def expect_few_wasted(name, structures):
    """Some of the structures may be the same. Each is given twice."""
    tables = [shuffled(table) for table in structures * 2]
    classes, wasted = classify(tables)
    for positions in classes:
        kinds = {position % len(structures) for position in positions}
        assert len(positions) == 2 * len(kinds), f"{name}: two copies were split"
    assert len(classes) > 50, f"{name}: there are too few classes to show anything"
    assert wasted <= 20 * len(tables), f"{name}: {wasted // len(tables)} wasted for each table"


# Most kinds are tried both with up to 64 elements and with more. Circulants are quick to compare,
# and Latin squares slow.
for make_table, make_edges, sizes, count in [
    (semigroup, cubic, [20, 64], 70),
    (semigroup, two_way_streets, [12, 63], 70),
    (semilattice, cubic, [16, 26], 70),
    (graph, circulant, [59], 300),
]:
    for points in sizes:
        name = f"{make_table.__name__} of {make_edges.__name__}({points})"
        expect_few_wasted(name, [make_table(points, make_edges(points)) for _ in range(count)])

expect_few_wasted("Latin squares", [latin_semigroup(7) for _ in range(70)])
