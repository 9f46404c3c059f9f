# Multiplication Table Classifier

`classify` sorts operation tables into classes that differ only by relabeling. It prints one
representative for each class, the class's size, and a renaming for every member.

    stet build -o tmp/classify
    tmp/classify example.txt

It reads the file that you name, or else standard input. A table of order n is n lines of n numbers
from 0 to n - 1, and row x, column y has x * y. Blank lines separate the tables, and `#` starts a
comment. [example.txt](example.txt) has three groups, and the third is the first in disguise:

    3 tables in 2 classes, after 1 direct comparison

    class 1: 2 tables of order 4, fingerprint c00c5bf6e2df62b3
        0 1 2 3
        1 2 3 0
        2 3 0 1
        3 0 1 2
      table 1 (line 2): 0->0 1->1 2->2 3->3
      table 3 (line 14): 0->0 1->1 2->3 3->2

    class 2: 1 table of order 4, fingerprint d4a0a5e53e3cd1c7
        0 1 2 3
        1 0 3 2
        2 3 0 1
        3 2 1 0
      table 2 (line 8): 0->0 1->1 2->2 3->3

`2->3` says that the member's element 2 is the representative's element 3. Rename all of a member's
rows, columns and entries that way, and you get the representative. That's the class's first table in
the input, and it's listed as a member too. A direct comparison is one search for a renaming of a table
into a representative. A run never gives up on one, and prints no sign of progress.

Tables of different orders, up to 65,536, may be mixed, and none has to be associative or obey any
other law. Letters, and numbers from 1, are only read under a heading. The first mistake ends the run,
and no classes are printed.

A table may instead have a heading that names its elements, and the two kinds can be mixed:

    U6 | 1 5
    ---+----
     1 | 1 5
     5 | 5 1

    1 0
    0 1

The report then uses those names, and a plain table's names are its numbers:

    2 tables in 1 class, after 1 direct comparison

    class 1: 2 tables of order 2, fingerprint 92250cbdd3a965f8
        U6 | 1 5
         1 | 1 5
         5 | 5 1
      table 1 (line 1, U6): 1->1 5->5
      table 2 (line 6): 0->5 1->1

- A heading is a first line that has a bar. It has an optional one-word title, the bar, and one or
  more different names.
- A row has its name, a bar, and an entry for each column. Each name has one row, in any order.
- One ruling, of hyphens, plus signs and white space, may come just below the heading.
- A name or title is any word of valid UTF-8 with no bar, `#`, `->` or control character. Names belong
  to their own table, and match byte for byte, so `a` isn't `A` and `01` isn't `1`.
- A heading is a mistake if only white space follows its first `#`, since that's how an element called
  `#` would look. Any other comment is allowed, even an empty one on a row, on a ruling or on its own
  line. So in a heading, `#1` still starts a comment, and an element called that can go unnoticed.
- A name that's repeated, or isn't in the heading, is a mistake, and the message quotes it.

`--headings` prints plain representatives with a heading too, which makes a large one easier to check.

`--width N` fits the report to a page, by breaking lines that are longer than N, which is from 20 to
10,000. With `--width 60`:

      table 1 (line 1): 0->0 1->1 2->2 3->3 4->4 5->5 6->6 7->7
          8->8 9->9 10->10 11->11 12->12 13->13 14->14 15->15

- Each line takes as many words as fit, and the rest go on in the next, which is indented six spaces.
  Lengths count Unicode code points, and include the indent.
- A word, such as `8->8`, is never split. Every line takes one, even if that makes it too long.
- A representative's rows and heading are never broken, so that it can still be pasted back in. A
  wide table therefore runs past N.
- Error messages and the help aren't broken.

Only a newline ends a line. A carriage return is fine if nothing but white space (spaces, tabs, form
feeds or more carriage returns) follows it before the next newline or the end of the input, so
Windows line endings are read. Any other carriage return is a mistake, even in a comment, and it's
the one that's reported if its line has others.

The exit code is 1 for a mistake in a table, 2 for a wrong option or input that can't be read, and 3
if the report couldn't be written. If its reader goes away, as after `| head`, the code is 141.

## How it works
Each table is colored, its fingerprint picks a bucket in a flat hash table, and a backtracking search
compares it with the representatives there. Those steps are written for three sizes of table.

| Order | Table, and the check of a renaming | Coloring | Buckets | Search |
|-|-|-|-|-|
| 1 to 8, in one vector | small.stet | small_coloring.stet | shelves.stet | small_search.stet |
| 9 to 64, a vector for each row | medium.stet | medium_coloring.stet | shelves.stet | medium_search.stet |
| Larger, in plain code | tables.stet | coloring.stet, marks.stet, twins.stet | buckets.stet, classes.stet | search.stet, orbits.stet, signatures.stet |

The plain code works on any order, so the tests compare the other two with it, and it takes over a
medium search that goes on too long.

Some families, such as those made from regular graphs or Latin squares, have thousands of structures
with one fingerprint. The vector code keeps at most 16 medium classes for a fingerprint, and leaves
the rest of its tables to the plain code. That splits a costly bucket by signatures, which hash what
happens as elements are singled out. Neither they nor the plain search spend anything on a tie among
twins, which are elements that can be swapped without changing the table, as idle ones can. When they
single out an element, they also look at how it associates with each pair, which sees into loops.

| Other files in src/ | What they do |
|-|-|
| pieces.stet and its parts, breaks.stet | Cut the input into pieces for the cores |
| tokens.stet, input.stet | Parse a piece |
| headed.stet | Numbers a headed table's names from 0, so the steps above never see them |
| headings.stet | Keeps the headings for the report |
| census.stet and its parts | Look up a batch of pieces among the classes so far, and then add its new ones |
| catalog.stet, ledger.stet | Keep the classes so far, and place tables in them |
| sheets.stet, roster.stet | Pack each table's class, line and renaming |
| listing.stet | Lists each class's members |
| report.stet, naming.stet, pen.stet | Write the classes |
| fitting.stet | Breaks long lines, for `--width` |
| vectors.stet | Has the operations on 64 bytes |
| spec/ | Says plainly what's right, for the claims to compare with |
| proofs/ | Has the longer proofs, each a part of the module that it's about |

## Speed
These are on four cores with AVX-512, from a file to a file.

| Input | Time | Memory |
|-|-|-|
| A mixed load of 219 MB, with 1,022,904 tables in 35,264 classes | 0.11 s | 30 MB |
| The same, with only AVX2 | 0.21 s | 30 MB |
| All 161,280 Latin squares of order 5 | 12 ms | 11 MB |
| 2,000 groups of order 64 | 7 ms | 6 MB |
| 100,000 headed tables of order 8 | 0.1 s | 23 MB |

bench/make_load.py writes that load, and bench/compare.py checks two builds' reports against each
other. A pipe is slower than a file, since one core parses it. Those headed tables take 0.3 s from one.
With `--width 20` the mixed load takes about 40% longer, and a wider page costs less.

A table of up to 64 elements is dropped once it has a class, unless it's the representative. What's
kept is 11 bytes, and above order 8 another for each element. A heading's line is kept too, with about
80 bytes more. Larger tables are all held in memory, and so are those that a crowded fingerprint
leaves to the plain code. Tied colors take cubic time, so six very symmetric tables of order 1,024 can
take 20 s.

Tables that defeat coloring are far slower than the rest:

| Input, all with one fingerprint | Time |
|-|-|
| 2,000 nilpotent semigroups of order 22, each made from a graph with three edges at every point | 0.7 s |
| 20,000 of those | 4 s |
| 500 of those, each with 50 idle elements | 0.7 s |
| 200 of those, each with 15 lone edges | 2 s |
| 2,000 nilpotent semigroups of order 22, each made from a Latin square of order 7 | 13 s |
| 200 of those, each with 20 idle elements | 8 s |
| 50 of those, each with 8 lone edges | 50 s |
| 100 copies of the Cayley–Dickson loop of order 64 | 0.3 s |
| 2 copies of the one of order 1,024 | 1.4 s |
| 2 semigroups of order 500, from a hexagon and from two triangles, filled out with idle elements | 0.1 s |
| The same, filled out with lone edges | 2 s |
| The same of order 200, filled out with more triangles | 8 s |
| 2 semigroups of order 55, each made from three Latin squares of order 6 | 6 to 45 s, or longer |

Idle elements add hardly any comparisons, but each costs more in a larger table. Many copies of a small
part, such as lone edges, can get every table compared with every other, unless singling out one
element tells the tables apart. It doesn't for Latin squares. As the last two rows show, one comparison
can take a high power of the order, or exponential time, if a table has several parts that each defeat
coloring.

## What's proved, and what's tested
    stet prove --thorough
    stet test --thorough --scripts

The proofs are about runs that finish. They don't show that a run ends, or that it never panics, as
it would if a page of the report had too little room. They take it that a file doesn't change while
it's read.

### Proved for every order
- **Reading.** The tables, their lines and their headings are exactly the text's, as
  [spec/format.stet](src/spec/format.stet) and [spec/grids.stet](src/spec/grids.stet) define them,
  from a file in pieces or from a stream. A headed table's names are numbered in its heading's order.
  A text with a mistake gives no classes, and the line that's found at fault is the first mistake's.
  Putting that line in the error message is only tested. A run that gets past its options and the
  help exits with 0 only after it has written the whole report. The claims are on `Census.of` and
  `main`.
- **Line endings.** A text is refused if anything but white space follows a carriage return in its
  line, so one never hides a row. Windows line endings give the same tables on the same lines, or a
  mistake on the same line. See [spec/line_endings.stet](src/spec/line_endings.stet).
- **Renamings.** Each table's renaming is one-to-one, and turns it exactly into the representative of
  its own class. So different structures never share a class, whatever their fingerprints. The
  searches aren't trusted for this: each renaming that they find is checked as the program runs, and
  that check is proved to pass no wrong one. The claims are on `Census`.
- **Names.** A renaming fits a headed table's rows as they were written, in whatever order they came:
  each entry is renamed to the product of its row's and its column's new names. Every heading that's
  read has a different name for each element. See [spec/written.stet](src/spec/written.stet).
- **Pasting.** A representative that's printed with a heading, as with `--headings`, reads back as
  just that table, with the same title and names. See [spec/pasting.stet](src/spec/pasting.stet).
- **Lists.** Every table is listed exactly once. Classes and members are in the input's order, the
  representative is the first member, and the sizes count the lists. The claims are on `Listing` and
  `Census`.
- **Printing.** The report is, byte for byte, what
  [spec/report_text.stet](src/spec/report_text.stet) and
  [spec/named_text.stet](src/spec/named_text.stet) make of those classes, with any line breaks that
  [spec/fitted_text.stet](src/spec/fitted_text.stet) adds for a width. Nothing but the help goes
  to standard output until all of the input has been read. The claim on `report.write` is about a
  record of the text, and each write is proved to print just what it adds to that record.
- **Line breaks.** At any width, the report has the same words in the same order, and each
  representative is printed just as it is with no width, even if it's too wide. Any other line is
  broken until each part fits or has only one word. That's proved of lines that don't start with four
  spaces, and it's only tested that no line but a representative's starts that way. See
  [spec/line_breaks.stet](src/spec/line_breaks.stet), and test/width.py, which compares a large report
  with what Python's textwrap makes of it.

### Proved for smaller tables
- **Up to 64 elements,** relabeling a table never changes its fingerprint. Above 8 elements, it's only
  tested that the report prints that fingerprint for the table's class. See
  `relabeling_keeps_fingerprint` in small_coloring.stet and medium_coloring.stet. Those proofs go
  through a plain version of each coloring in src/proofs/, so a change to a coloring has to be made
  there too.
- **Up to 8 elements,** two tables that differ only by relabeling are never put in different classes.
  See `small_copies_stay_together` in census.stet.

### Only tested
- **Above 8 elements,** that relabeled copies are never split between classes. Those searches skip
  tries by symmetry and among twins, and back out early from some failures. They aren't proved to find
  a renaming whenever there is one. Nor is it proved that relabeling keeps a signature, or that the
  plain code is only left tables that match no medium class. The plain code's classes are compared
  with known counts, and on small tables with those from trying every renaming. The vector code is
  compared with the plain code, also where a medium search runs out of budget. test/relabeling.py
  gives the built program copies of graphs, near-groups and others, up to order 66.
- **Above 64 elements,** that relabeling never changes a fingerprint. That code works on any order,
  so it's tried on every relabeling of every table up to order 3, and on generated tables.
- The count of comparisons. test/crowding.py checks that it stays small for families that have many
  structures with one fingerprint. test/speed.py does so with idle elements, and times those tables,
  nearly constant ones and Cayley–Dickson loops.
- That names change neither the fingerprints, the count of comparisons nor which renaming is printed,
  and above 8 elements that they don't change the classes. test/headed.py compares whole reports
  with those of the same tables in numbers, and times 100,000 of order 8.
- That a representative which is printed with no heading reads back.
- That the whole report is the same from a file or a pipe, on one core or several, and on any
  processor. test/processors.py compares builds with and without vectors, and tries AVX-512 only on a
  machine that has it.
- That the whole report is the same with Windows line endings. test/line_endings.py tries that on a
  large input.
- That input which can be read is never refused as unreadable.
- Reading the options and passing on `--headings` and `--width`, opening the right input, which of a
  line's mistakes is named, its wording, the name that it quotes, and the exit codes.
