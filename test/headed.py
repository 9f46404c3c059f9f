#!/usr/bin/env python3
"""Gives the built program, $PROGRAM, large inputs of headed tables. Each report has to be that of the
same tables in numbers, with only its wording changed."""
import pathlib
import re

from helpers import abelian_group, build, headed_text, processor_seconds, rng, run, shuffled
from helpers import table_by, text_of

odd_names = ["e", "a", "A", "-i", "(12)", "0", "1", "01", "-", "+", ">", "ρ²", "𝔾", "r" * 30]


def any_heading(order):
    """Returns a title, which may be empty, and the names."""
    names = rng.sample(odd_names + [str(x + 2) for x in range(order)], order)
    return rng.choice(["", "*", "ℤ₂×ℤ₂"]), names


def printed(table, title, names):
    width = max(map(len, names))
    return "".join(
        f"    {first:>{max(width, len(title))}} | {' '.join(names[z].rjust(width) for z in row)}\n"
        for first, row in [(title, range(len(table))), *zip(names, table)]
    )


def reworded(report, tables, headings, lines, heads_all):
    """Returns what the report of the numbered tables should become."""

    def heading_of(position):
        return headings[position] or ("", [str(x) for x in range(len(tables[position]))])

    summary, *paragraphs = report.split("\n\n")
    parts = [summary + "\n"]
    for paragraph in paragraphs:
        opening, *rest = paragraph.splitlines()
        members = [re.fullmatch(r"  table (\d+) .*: (.*)", line) for line in rest]
        members = [(int(member[1]) - 1, member[2]) for member in members if member]
        first = members[0][0]
        parts.append(f"\n{opening}\n")
        if headings[first] or heads_all:
            parts.append(printed(tables[first], *heading_of(first)))
        else:
            parts += [row + "\n" for row in rest[: len(tables[first])]]
        new_names = heading_of(first)[1]
        for position, renaming in members:
            title, names = heading_of(position)
            pairs = [map(int, pair.split("->")) for pair in renaming.split()]
            parts.append(f"  table {position + 1} (line {lines[position]}{title and ', ' + title}):")
            parts += [f" {names[x]}->{new_names[y]}" for x, y in pairs] + ["\n"]
    return "".join(parts)


def expect_only_wording_changes(tables, headings):
    """Returns the text, which is also left in tables.txt."""
    texts = [
        headed_text(table, *heading) if heading else text_of([table])
        for table, heading in zip(tables, headings)
    ]
    lines = [1]
    for text in texts:
        lines.append(lines[-1] + text.count("\n") + 1)
    text = "\n".join(texts)
    pathlib.Path("tables.txt").write_text(text, encoding="utf-8")
    numbered = run([], text_of(tables))
    expected = reworded(numbered, tables, headings, lines, False)
    assert run(["tables.txt"]) == expected, "a file gives the wrong report"
    assert run([], text) == expected, "a pipe gives the wrong report"
    assert run([], text.replace("\n", "\r\n")) == expected, "Windows endings give the wrong report"
    assert run(["tables.txt"], STET_CORES="1") == expected, "one core gives the wrong report"
    assert run(["--headings", "tables.txt"]) == reworded(numbered, tables, headings, lines, True)
    return text


# Every size, mixed with plain tables. The largest are longer than a piece of the file.
orders = [*range(1, 12), 16, 33, 64, 65, 101]
products = [lambda x, y: x + y, lambda x, y: x * y, lambda x, y: rng.randrange(200)]
kinds = [table_by(n, lambda x, y: f(x, y) % n) for n in orders for f in products] * 30
kinds += [table_by(300, max)] * 4
rng.shuffle(kinds)
headings = [any_heading(len(table)) if rng.random() < 0.6 else None for table in kinds]
expect_only_wording_changes([shuffled(table) for table in kinds], headings)

# 100,000 tables of order 8.
kinds = [abelian_group(sizes) for sizes in [[8], [4, 2], [2, 2, 2]]] * 100
kinds += [table_by(8, lambda x, y: rng.randrange(8)) for _ in range(700)]
tables = [shuffled(table) for table in kinds * 5] * 20
text = expect_only_wording_changes(tables, [any_heading(8) for _ in tables])

# They should take under a second. A busy machine stretches the clock, so this counts the time that
# all the cores spend, which is more. $PROGRAM may be a development build, which isn't optimized.
optimized = build("optimized")
for arguments, piped in [(["tables.txt"], None), ([], text)]:
    seconds = min(processor_seconds(optimized, arguments, piped) for _ in range(3))
    assert seconds < 1, seconds
