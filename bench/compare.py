"""Checks that two reports on one input agree, and applies every renaming in the second.

    python3 bench/compare.py INPUT OLD_REPORT NEW_REPORT

Fingerprints may differ between versions, and so may the count of comparisons and the choice among a
symmetric table's renamings. All else has to be the same, byte for byte.
"""
import itertools
import re
import sys

free_to_differ = re.compile(r"after .*|(?<=fingerprint )[0-9a-f]{16}|(?<=->)\d+")


def numbers(line):
    return [int(word) for word in line.partition("#")[0].split()]


def main(input_path, old_path, new_path):
    input_lines = open(input_path).readlines()
    count = 0
    for old, new in itertools.zip_longest(open(old_path), open(new_path), fillvalue=""):
        assert free_to_differ.sub("", old) == free_to_differ.sub("", new), (old, new)
        if new.startswith("class"):
            representative = []
        elif new.startswith("    "):
            representative.append(numbers(new))
        elif new.startswith("  table"):
            first_line = int(re.search(r"line (\d+)", new)[1])
            names = [int(name) for name in re.findall(r"->(\d+)", new)]
            assert sorted(names) == list(range(len(representative))), new
            rows = filter(None, (numbers(input_lines[i]) for i in itertools.count(first_line - 1)))
            for x, row in zip(names, rows):
                assert [names[z] for z in row] == [representative[x][y] for y in names], new
            count += 1
    print(f"The reports agree, and all {count:,} renamings work.")


main(*sys.argv[1:])
