# Multiplication Table Classifier

`classify` sorts operation tables into classes that differ only by relabeling. It prints one
representative for each class, the class's size, and a renaming for every member.

    stet build -o tmp/classify
    tmp/classify example.txt

It reads the file that you name, or else standard input. A table of order n is n lines of n numbers
from 0 to n - 1, and row x, column y has x * y. Blank lines separate the tables, and `#` starts a
comment. [example.txt](example.txt) has three groups, and the third is the first in disguise:

    3 tables in 2 classes, after 1 direct comparison

    class 1: 2 tables of order 4, fingerprint c00c5bf6e2df62b3
        0 1 2 3
        1 2 3 0
        2 3 0 1
        3 0 1 2
      table 1 (line 2): 0->0 1->1 2->2 3->3
      table 3 (line 14): 0->0 1->1 2->3 3->2

    class 2: 1 table of order 4, fingerprint d4a0a5e53e3cd1c7
        0 1 2 3
        1 0 3 2
        2 3 0 1
        3 2 1 0
      table 2 (line 8): 0->0 1->1 2->2 3->3

`2->3` says that the member's element 2 is the representative's element 3. Rename all of a member's
rows, columns and entries that way, and you get the representative.

The exit code is 1 for a mistake in a table, 2 for a wrong option or input that can't be read, and 3
if the output couldn't be written.

## How it works
Each table is colored, its fingerprint picks a bucket in a flat hash table, and a backtracking search
compares it with the representatives there. Those steps are written for three sizes of table.

| Order | Table, and the check of a renaming | Coloring | Buckets | Search |
|-|-|-|-|-|
| 1 to 8, in one vector | small.stet | small_coloring.stet | shelves.stet | small_search.stet |
| 9 to 64, a vector for each row | medium.stet | medium_coloring.stet | shelves.stet | medium_search.stet |
| Larger, in plain code | tables.stet | coloring.stet, marks.stet | buckets.stet, classes.stet | search.stet, orbits.stet |

The plain code works on any order, so the tests compare the other two with it, and it takes over a
medium search that goes on too long.

| Other files in src/ | What they do |
|-|-|
| pieces.stet, tokens.stet, input.stet | Cut the input into pieces for the cores, and parse them |
| census.stet, catalog.stet | Look up a batch of pieces among the classes so far, and then add its new ones |
| roster.stet | Keeps each table's class, line and renaming, and lists each class's members |
| report.stet, pen.stet | Write the classes |
| vectors.stet | Has the operations on 64 bytes |

## Speed
These are on four cores with AVX-512, from a file to a file.

| Input | Time | Memory |
|-|-|-|
| [The ticket's load](TICKET.md): 219 MB, with 1,022,904 tables in 35,264 classes | 0.11 s | 30 MB |
| The same, with only AVX2 | 0.21 s | 30 MB |
| All 161,280 Latin squares of order 5 | 12 ms | 11 MB |
| 2,000 groups of order 64 | 7 ms | 6 MB |

bench/make_load.py writes that load, and bench/compare.py checks two builds' reports against each
other. A pipe is slower than a file, since one core parses it.

A table of up to 64 elements is dropped once it has a class, unless it's the representative. What's
kept is 11 bytes, and above order 8 another for each element. Larger tables are all held in memory,
and their tied colors take cubic time, so six very symmetric tables of order 1,024 take 37 s.

A table that defeats coloring can take exponential time. Four strongly regular graphs in one table of
order 64 take about 0.1 s for each comparison. Thousands of Latin squares of up to order 7, each set in
a nilpotent semigroup so that its rows, columns and entries are different elements, are too slow to
wait for.

## What's proved, and what's tested
This is proved for every order, whenever a search finishes:
- A renaming that a search returns is one-to-one, and turns the table exactly into the representative
  that it was compared with. So no search matches different structures, whatever their fingerprints.
  The searches themselves aren't proved: each renaming that they propose is checked as the program
  runs, and that check is proved to pass no wrong one.

This is proved only of the classes that are worked out for tables of over 64 elements:
- Every table is in exactly one class, with a renaming into that class's representative.

These are only tested:
- The same for tables of up to 64 elements. For every order, so is storing a table or a
  representative in its packed form, and keeping each result until it's printed.
- Relabeling never changes a fingerprint. It's tried on every relabeling of every table up to order
  3, and on generated tables up to order 64.
- Relabeled copies are never split between classes. The classes are compared with those from trying
  every renaming, with the known counts of small tables, graphs and Latin squares, and on families
  that share a fingerprint. The vector code's classes are compared with the plain code's.
- The report is the same from a file or a pipe, on one core or several.
- Reading the tables, refusing mistakes, and printing the classes and their sizes. The reader is
  compared with a plain one, and the tests read the printed renamings back, and apply them.
