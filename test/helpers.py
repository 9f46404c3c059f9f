"""What the scripts share: ways to make tables, and to run the built program, $PROGRAM."""
import itertools
import os
import pathlib
import random
import resource
import subprocess

rng = random.Random(1)


def table_by(order, product):
    return [[product(x, y) for y in range(order)] for x in range(order)]


def renamed(table, names):
    result = [[None] * len(table) for _ in table]
    for x, row in enumerate(table):
        for y, product in enumerate(row):
            result[names[x]][names[y]] = names[product]
    return result


def shuffled(table):
    return renamed(table, rng.sample(range(len(table)), len(table)))


def abelian_group(sizes):
    elements = list(itertools.product(*map(range, sizes)))
    numbers = {element: i for i, element in enumerate(elements)}
    return [
        [numbers[tuple((a + b) % size for a, b, size in zip(x, y, sizes))] for y in elements]
        for x in elements
    ]


def graph(order, edges):
    return table_by(order, lambda x, y: x if (x, y) in edges or (y, x) in edges else y)


def undirected(edges):
    return {pair for x, y in edges for pair in [(x, y), (y, x)]}


def cubic(points):
    """Returns a ring's edges, and one more at each point."""
    ring = undirected((x, (x + 1) % points) for x in range(points))
    while True:
        ends = rng.sample(range(points), points)
        chords = undirected(zip(ends[::2], ends[1::2]))
        if not chords & ring:
            return ring | chords


def semigroup(points, edges):
    """Returns the nilpotent semigroup in which only the ends of an edge have a product."""
    return table_by(points + 2, lambda x, y: points + ((x, y) in edges))


def semilattice(points, edges):
    """Returns the table of what any two points or edges have in common."""
    parts = [(), *((x,) for x in range(points)), *sorted((x, y) for x, y in edges if x < y)]
    numbers = {frozenset(part): i for i, part in enumerate(parts)}
    return [[numbers[frozenset(a) & frozenset(b)] for b in parts] for a in parts]


def text_of(tables):
    return "\n".join("".join(" ".join(map(str, row)) + "\n" for row in table) for table in tables)


def headed_text(table, title, names):
    """The rows are shuffled, and there may be a ruling."""
    bar = rng.choice(["|", " | "])
    rows = [names[x] + bar + " ".join(names[z] for z in row) + "\n" for x, row in enumerate(table)]
    rng.shuffle(rows)
    return f"{title} | {' '.join(names)}\n" + rng.choice(["", "--+--\n"]) + "".join(rows)


def build(name, *options):
    main = pathlib.Path(__file__).resolve().parent.parent / "src" / "main.stet"
    program = pathlib.Path(name).resolve()
    subprocess.run(["stet", "build", main, *options, "-o", program], check=True)
    return program


def run(arguments, text=None, program=os.environ["PROGRAM"], **settings):
    return subprocess.run(
        [program, *arguments],
        input=text,
        env=os.environ | settings,
        stdout=subprocess.PIPE,
        text=True,
        check=True,
        timeout=60,
    ).stdout


def outcome(arguments, piped=b"", program=os.environ["PROGRAM"]):
    """Returns the exit code and all that's printed, as bytes, for input that may have a mistake."""
    result = subprocess.run([program, *arguments], input=piped, capture_output=True, timeout=60)
    return result.returncode, result.stdout, result.stderr


def processor_seconds(program, arguments, piped):
    before = resource.getrusage(resource.RUSAGE_CHILDREN)
    run(arguments, piped, program)
    after = resource.getrusage(resource.RUSAGE_CHILDREN)
    return after.ru_utime + after.ru_stime - before.ru_utime - before.ru_stime


def classify(tables, program=os.environ["PROGRAM"]):
    """Returns the positions in each class, and the number of comparisons that found no match. The
    text is left in tables.txt."""
    text = text_of(tables)
    with open("tables.txt", "w") as file:
        file.write(text)
    output = run(["tables.txt"], None, program)
    assert run([], text, program) == output, "a pipe gives another report"
    on_one_core = run(["tables.txt"], None, program, STET_CORES="1")
    assert on_one_core == output, "one core gives another report"
    summary, *paragraphs = output.replace(",", "").split("\n\n")
    classes = []
    for paragraph in paragraphs:
        heading, *lines = [line.split() for line in paragraph.splitlines()]
        size, order = int(heading[2]), int(heading[6])
        representative = [[int(word) for word in row] for row in lines[:order]]
        positions = []
        for words in lines[order:]:
            position = int(words[1]) - 1
            names = dict(map(int, pair.split("->")) for pair in words[4:])
            assert renamed(tables[position], names) == representative, words
            positions.append(position)
        assert len(positions) == size, heading
        classes.append(positions)
    assert sorted(itertools.chain(*classes)) == list(range(len(tables)))
    comparisons = int(summary.split()[6])
    return classes, comparisons - (len(tables) - len(classes))
