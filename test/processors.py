#!/usr/bin/env python3
"""Checks that the report doesn't depend on the processor. $PROGRAM uses the widest vectors that this
machine has. It's compared with a build that has no AVX-512, and with one that has no vectors."""
import pathlib

from helpers import abelian_group, build, outcome, rng, run, shuffled, table_by, text_of


def tables_of_order(n):
    """Returns tables with no ties, with ties that deep marks break, and with ties for the search."""
    turn = rng.sample(range(n), n)
    return [
        table_by(n, lambda x, y: rng.randrange(n)),
        table_by(n, lambda x, y: rng.randrange(min(n, 2))),
        table_by(n, lambda x, y: (x + y) % n),
        table_by(n, lambda x, y: x * y % n),
        table_by(n, lambda x, y: (3 * x - 2 * y) % n),
        table_by(n, lambda x, y: turn[(x + y) % n]),
        table_by(n, lambda x, y: x if turn[x] == y or turn[y] == x else y),
    ]


others = [build("no-avx512", "--no-avx512"), build("no-vectors", "--dev")]

# Fingerprints, comparisons and the choice among a symmetric table's renamings all have to agree.
kinds = [table for order in range(1, 67) for table in tables_of_order(order)]
kinds += [table for _ in range(100) for order in range(3, 10) for table in tables_of_order(order)]
kinds += [abelian_group(sizes) for sizes in [[2] * 3, [4, 4], [3] * 3, [2] * 6, [8, 4, 2]]]
pathlib.Path("tables.txt").write_text(text_of([shuffled(table) for table in kinds * 2]))
report = run(["tables.txt"])
assert report.startswith(f"{2 * len(kinds):,} tables in "), report[:100]
for program in others:
    assert run(["tables.txt"], program=program) == report, f"{program.name} gives another report"

# The reader uses vectors too, so one byte of a text is changed at a time.
text = text_of([tables_of_order(order)[0] for order in [2, 5, 8, 9, 12, 33, 4]]).encode()
exit_codes = set()
for _ in range(400):
    damaged = bytearray(text)
    damaged[rng.randrange(len(text))] = rng.choice([rng.randrange(256), *b"\n\t\r 019#"])
    expected = outcome([], damaged)
    exit_codes.add(expected[0])
    for program in others:
        assert outcome([], damaged, program) == expected, (program.name, damaged)
assert exit_codes == {0, 1}, exit_codes
