#!/usr/bin/env python3
"""Gives the built program, $PROGRAM, a large input with --width. Each report has to be the one without
that option, with its lines broken as Python's textwrap breaks them."""
import pathlib
import re
import textwrap

from helpers import headed_text, rng, run, shuffled, table_by, text_of

# Some look like the report's own words, and some have spaces that don't end a word.
odd_names = ["table", "class", "-", "ρ²", "𝔾", "e\u0301", "a\u00a0b", "a\u2003b", "r" * 30, "é" * 70]


def headed(table):
    names = rng.sample(odd_names + [str(x) for x in range(len(table))], len(table))
    return headed_text(table, rng.choice(["", *odd_names]), names)


def fitted(report, width):
    wrapper = textwrap.TextWrapper(
        width, subsequent_indent=" " * 6, break_long_words=False, break_on_hyphens=False
    )
    lines = []
    for line in report.split("\n"):
        is_representative = line and not re.match(r"[\d,]+ tables? in |class |  table ", line)
        lines.append(line if is_representative else wrapper.fill(line))
    return "\n".join(lines)


# Every size, on many pages. The last table's member has a line that's longer than any width.
orders = [*range(1, 12), 16, 24, 64, 65]
products = [lambda x, y: x + y, lambda x, y: x * y, lambda x, y: rng.randrange(200)]
kinds = [table_by(n, lambda x, y: f(x, y) % n) for n in orders for f in products] * 60
rng.shuffle(kinds)
texts = [headed(table) if rng.random() < 0.5 else text_of([table]) for table in map(shuffled, kinds)]
texts.append(text_of([table_by(1200, lambda x, y: rng.randrange(1200))]))
text = "\n".join(texts)
pathlib.Path("tables.txt").write_text(text, encoding="utf-8")

for options, widths in [([], [20, 61, 10_000]), (["--headings"], [37])]:
    report = run([*options, "tables.txt"])
    for width in widths:
        expected = fitted(report, width)
        assert expected != report and expected.split() == report.split(), width
        arguments = [*options, "--width", str(width)]
        assert run([*arguments, "tables.txt"]) == expected, f"a file is wrong at {width}"
        assert run(arguments, text) == expected, f"a pipe is wrong at {width}"
