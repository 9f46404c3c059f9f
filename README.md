# Multiplication Table Classifier

`classify` sorts operation tables into classes that differ only by relabeling. It prints one
representative for each class, the class's size, and a renaming for every member.

    stet build -o tmp/classify
    tmp/classify example.txt

It reads the file that you name, or else standard input. A table of order n is n lines of n numbers
from 0 to n - 1, and row x, column y has x * y. Blank lines separate the tables, and `#` starts a
comment. [example.txt](example.txt) has three groups, and the third is the first in disguise:

    3 tables in 2 classes, after 1 direct comparison

    class 1: 2 tables of order 4, fingerprint 3c264735fa47c629
        0 1 2 3
        1 2 3 0
        2 3 0 1
        3 0 1 2
      table 1 (line 2): 0->0 1->1 2->2 3->3
      table 3 (line 14): 0->0 1->1 2->3 3->2

    class 2: 1 table of order 4, fingerprint 43106ac9e3aeeeda
        0 1 2 3
        1 0 3 2
        2 3 0 1
        3 2 1 0
      table 2 (line 8): 0->0 1->1 2->2 3->3

`2->3` says that the member's element 2 is the representative's element 3. Rename all of a member's
rows, columns and entries that way, and you get the representative.

The exit code is 1 for a mistake in a table, 2 for a wrong option or input that can't be read, and 3
if the output couldn't be written.

## How it works
| File in src/ | What it does |
|-|-|
| input.stet, report.stet | Read the tables, and write the classes |
| coloring.stet, marks.stet | Color each element by the equations it's in, again and again, and hash that into a fingerprint |
| buckets.stet | Groups equal fingerprints in a flat hash table |
| classes.stet | Compares each table with the representatives in its bucket, on all cores |
| search.stet, orbits.stet | Backtrack over the elements whose colors tie, skipping symmetric choices |
| tables.stet | Defines a renaming, and checks each one that the search proposes |

On four cores, all 161,280 Latin squares of order 5 take 0.2 s and 50 MB, and 2,000 groups of order
64 take 0.6 s. Every table is held in memory. Tied colors take cubic time, so six very symmetric
tables of order 1,024 take 37 s. A table that's built to defeat coloring can take exponential time,
and four strongly regular graphs in one table of order 64 take about 0.25 s for each comparison.

## What's proved, and what's tested
These are proved of the classes that are worked out, for any tables, whenever a run finishes:
- Every table is in exactly one class.
- Each member's renaming is one-to-one, and turns it exactly into its representative. So different
  structures never share a class, whatever their fingerprints. The search isn't proved: each
  renaming that it proposes is checked as the program runs, and that check is proved to be right.

These are only tested:
- Relabeling never changes a fingerprint. It's tried on every relabeling of every table up to order
  3, and on generated tables up to order 20.
- Relabeled copies are never split between classes. The classes are compared with those from trying
  every renaming, with the known counts of small tables, graphs and Latin squares, and on families
  that share a fingerprint.
- Reading the tables, refusing mistakes, and printing the classes and their sizes. The tests read
  the printed renamings back, and apply them.
