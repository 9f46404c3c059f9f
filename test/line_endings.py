#!/usr/bin/env python3
"""Gives the built program, $PROGRAM, a text of many pieces with several kinds of line ending, from a
file and from a pipe."""
import pathlib

from helpers import outcome, rng, shuffled, table_by, text_of


def file_and_pipe(text):
    """Returns the outcome, which a file and a pipe have to agree on."""
    pathlib.Path("tables.txt").write_bytes(text)
    from_file = outcome(["tables.txt"])
    assert outcome([], text) == from_file, "a pipe gives another answer"
    return from_file


def refusal(line):
    problem = "this line goes on after a carriage return, but lines must end in newlines"
    return 1, b"", f"classify: line {line}: {problem}\n".encode()


orders = [1, 2, 5, 8, 9, 33, 64, 101] + [4, 6, 7] * 100
kinds = [table_by(n, lambda x, y: rng.randrange(n)) for n in orders]
unix_text = ("# many tables\n" + text_of([shuffled(table) for table in kinds * 60])).encode()
report = file_and_pipe(unix_text)
assert report[0] == 0 and report[1].startswith(f"{60 * len(kinds):,} tables in ".encode())
for ending in [b"\r\n", b"\r\r\n", b"\r \t\n"]:
    assert file_and_pipe(unix_text.replace(b"\n", ending)) == report, ending

assert file_and_pipe(unix_text.replace(b"\n", b"\r")) == refusal(1)

# One carriage return goes before a digit: at the edge of a read or a piece, or else anywhere.
for text in [unix_text, unix_text.replace(b"\n", b"\r\n")]:
    edges = [edge + step for edge in [1 << 15, 1 << 18, 1 << 21] for step in range(-2, 2)]
    for start in edges + rng.sample(range(len(text) - 2), 20):
        at = next(at for at in range(start, len(text)) if text[at : at + 1].isdigit())
        line = text.count(b"\n", 0, at) + 1
        assert file_and_pipe(text[:at] + b"\r" + text[at:]) == refusal(line), at
