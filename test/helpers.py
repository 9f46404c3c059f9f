"""What the scripts share: ways to make tables, and to run the built program, $PROGRAM."""
import itertools
import os
import random
import subprocess

rng = random.Random(1)


def table_by(order, product):
    return [[product(x, y) for y in range(order)] for x in range(order)]


def renamed(table, names):
    result = [[None] * len(table) for _ in table]
    for x, row in enumerate(table):
        for y, product in enumerate(row):
            result[names[x]][names[y]] = names[product]
    return result


def shuffled(table):
    return renamed(table, rng.sample(range(len(table)), len(table)))


def abelian_group(sizes):
    elements = list(itertools.product(*map(range, sizes)))
    numbers = {element: i for i, element in enumerate(elements)}
    return [
        [numbers[tuple((a + b) % size for a, b, size in zip(x, y, sizes))] for y in elements]
        for x in elements
    ]


def text_of(tables):
    return "\n".join("".join(" ".join(map(str, row)) + "\n" for row in table) for table in tables)


def run(arguments, text=None, program=os.environ["PROGRAM"], **settings):
    return subprocess.run(
        [program, *arguments],
        input=text,
        env=os.environ | settings,
        stdout=subprocess.PIPE,
        text=True,
        check=True,
        timeout=60,
    ).stdout
