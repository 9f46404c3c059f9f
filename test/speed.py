#!/usr/bin/env python3
"""Times an optimized build on tables that could lead its searches astray, and checks the answers."""
from helpers import build, classify, cubic, processor_seconds, semigroup, semilattice, shuffled
from helpers import table_by, undirected

optimized = build("optimized")


def expect_quick(name, tables, expected):
    """A busy machine stretches the clock, so this counts the time that all the cores spend."""
    classes, wasted = classify([shuffled(table) for table in tables], optimized)
    assert classes == expected, f"{name}: the classes are wrong"
    assert wasted <= 4 * len(tables), f"{name}: {wasted // len(tables)} wasted for each table"
    seconds = processor_seconds(optimized, ["tables.txt"], None)
    assert seconds < 10, f"{name}: {seconds} seconds"


# A graph's lone points are idle in its semigroup. They change no class.
for make_table, points, count, paddings in [
    (semigroup, 20, 500, [22, 50]),
    (semilattice, 12, 200, [20, 50]),
]:
    graphs = [cubic(points) for _ in range(count)]
    unpadded, _ = classify([make_table(points, edges) for edges in graphs], optimized)
    for lone in paddings:
        tables = [make_table(points + lone, edges) for edges in graphs]
        expect_quick(f"{make_table.__name__}s with {lone} lone points", tables, unpadded)

hexagon = undirected(enumerate([1, 2, 3, 4, 5, 0]))
triangles = undirected(enumerate([1, 2, 0, 4, 5, 3]))
for order in [200, 400, 500]:
    tables = [semigroup(order - 2, edges) for edges in [hexagon, triangles]]
    expect_quick(f"nearly constant tables of order {order}", tables, [[0], [1]])

lone_edges = undirected((x, x + 1) for x in range(6, 198, 2))
tables = [semigroup(198, edges | lone_edges) for edges in [hexagon, triangles]]
expect_quick("nearly constant tables with lone edges", tables, [[0], [1]])


def is_negative(a, b, half):
    """Gives the sign of e_a * e_b, in the Cayley-Dickson algebra that has twice `half` units."""
    if half == 0:
        return False
    low_a, low_b = a % half, b % half
    if a < half:
        return is_negative(*((low_a, low_b) if b < half else (low_b, low_a)), half // 2)
    if b < half:
        return is_negative(low_a, low_b, half // 2) != (low_b > 0)
    return is_negative(low_b, low_a, half // 2) != (low_b == 0)


for order, copies in [(64, 100), (128, 10), (256, 2), (512, 2)]:
    loop = table_by(order, lambda x, y: x ^ y ^ is_negative(x // 2, y // 2, order // 4))
    expect_quick(f"Cayley-Dickson loops of order {order}", [loop] * copies, [list(range(copies))])
