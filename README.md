# Multiplication Table Classifier

Two multiplication tables can look different and still describe the same structure, with its elements
renamed. `classify` reads any number of tables and sorts them into classes that differ only by such a
relabeling. For each class it prints one table as the representative, the number of members, and a
renaming for every member, so that you can check the answer by hand.

## Running it
Build the program with Stet, and give it a file of tables:

    stet build -o tmp/classify
    tmp/classify example.txt

[example.txt](example.txt) has three groups, and the third is the first in disguise. The report is:

    3 tables in 2 classes, after 1 direct comparison

    class 1: 2 tables of order 4, fingerprint c00c5bf6e2df62b3
        0 1 2 3
        1 2 3 0
        2 3 0 1
        3 0 1 2
      table 1 (line 2): 0->0 1->1 2->2 3->3
      table 3 (line 14): 0->0 1->1 2->3 3->2

    class 2: 1 table of order 4, fingerprint d4a0a5e53e3cd1c7
        0 1 2 3
        1 0 3 2
        2 3 0 1
        3 2 1 0
      table 2 (line 8): 0->0 1->1 2->2 3->3

- A class's representative is its first table in the input, and is listed as a member too.
- `2->3` says that the member's element 2 is the representative's element 3. Rename all of a member's
  rows, columns and entries that way, and you get the representative.
- A table's order is its number of elements.
- A fingerprint is a number that's worked out from how a table's elements combine. Relabeling never
  changes it, so it picks out the few tables that are worth comparing. Different structures can share
  one, though.
- A direct comparison is one search for a renaming of a table into a representative.

If you name no file, or name `-`, the program reads standard input.

## Writing tables
A plain table of order n is n lines of n numbers from 0 to n - 1, and row x, column y has x * y. Blank
lines separate the tables, and `#` starts a comment. Tables of different orders, up to 65,536, may be
mixed, and none has to be associative or obey any other law.

To use letters, or numbers from 1, give a table a heading that names its elements. The two kinds can
be mixed:

    U6 | 1 5
    ---+----
     1 | 1 5
     5 | 5 1

    1 0
    0 1

The report then uses those names, and a plain table's names are its numbers:

    2 tables in 1 class, after 1 direct comparison

    class 1: 2 tables of order 2, fingerprint 92250cbdd3a965f8
        U6 | 1 5
         1 | 1 5
         5 | 5 1
      table 1 (line 1, U6): 1->1 5->5
      table 2 (line 6): 0->5 1->1

- A heading is a first line that has a bar. It has an optional one-word title, the bar, and one or
  more different names.
- A row has its name, a bar, and an entry for each column. Each name has one row, in any order.
- One ruling, of hyphens, plus signs and white space, may come just below the heading.
- A name or title is any word of valid UTF-8 with no bar, `#`, `->` or control character. Names belong
  to their own table, and match byte for byte, so `a` isn't `A` and `01` isn't `1`.
- A heading is a mistake if only white space follows its first `#`, since that's how an element called
  `#` would look. Any other comment is allowed, even an empty one on a row, on a ruling or on its own
  line. So in a heading, `#1` still starts a comment, and an element called that can go unnoticed.
- A name that's repeated, or isn't in the heading, is a mistake, and the message quotes it.

Only a newline ends a line. A carriage return is fine if nothing but white space (spaces, tabs, form
feeds or more carriage returns) follows it before the next newline or the end of the input, so
Windows line endings are read. Any other carriage return is a mistake, even in a comment, and it's
the one that's reported if its line has others.

## Options
`--headings` prints plain representatives with a heading too, which makes a large one easier to check.

`--width N` fits the report to a page, by breaking lines that are longer than N, which is from 20 to
10,000. With `--width 30`, the last line of the report on example.txt becomes:

      table 2 (line 8): 0->0 1->1
          2->2 3->3

- Each line takes as many words as fit, and the rest go on in the next, which is indented six spaces.
  Lengths count Unicode code points, and include the indent.
- A word, such as `2->2`, is never split. Every line takes one, even if that makes it too long.
- A representative's rows and heading are never broken, so that it can still be pasted back in. A
  wide table therefore runs past N.
- Error messages and the help aren't broken.

## Mistakes and exit codes
The first mistake in a table ends the run. The message gives its line, and no classes are printed.

The exit code is 1 for a mistake in a table, 2 for a wrong option or input that can't be read, and 3
if the report couldn't be written. If its reader goes away, as after `| head`, the code is 141.

## What's proved, and what's tested
In short, it's proved that tables in one class really are the same structure. That tables in different
classes really are different is proved up to order 8, and only tested above that.

A proof covers every input, and the compiler checks it. These proofs are about runs that finish. They
don't show that a run ends, or that it never crashes, as it would if it set aside too little memory for
a part of the report. They take it that a file doesn't change while it's read.

### Proved for every order
- **Reading.** The tables, their lines and their headings are exactly those in your text, whether it's
  a file or a pipe. A text with a mistake gives no classes, and the line that's found at fault is the
  first mistake's. Putting that line in the error message is only tested.
- **Line endings.** A text is refused if anything but white space follows a carriage return in its
  line, so one never hides a row. Windows line endings give the same tables on the same lines, or a
  mistake on the same line.
- **Renamings.** Each table's renaming is one-to-one, and turns it exactly into the representative of
  its own class. So different structures never share a class, whatever their fingerprints. The
  searches aren't trusted for this: each renaming that they find is checked as the program runs, and
  that check is proved to pass no wrong one.
- **Names.** A renaming fits a headed table's rows as they were written, in whatever order they came:
  each entry is renamed to the product of its row's and its column's new names. Every heading that's
  read has a different name for each element.
- **Pasting.** A representative that's printed with a heading, as with `--headings`, reads back as
  just that table, with the same title and names.
- **Lists.** Every table is listed exactly once. Classes and members are in the input's order, the
  representative is the first member, and the sizes count the lists.
- **Printing.** The report shows just those classes and renamings, in a layout that's specified byte
  for byte. Nothing but the help goes to standard output until all of the input has been read. A run
  that gets past its options and the help exits with 0 only after it has written the whole report.
- **Line breaks.** At any width, the report has the same words in the same order, and each
  representative is printed just as it is with no width, even if it's too wide. Any other line is
  broken until each part fits or has only one word. That's proved of lines that don't start with four
  spaces, and it's only tested that no line but a representative's starts that way.

### Proved for smaller tables
- **Up to order 8,** two tables that differ only by relabeling are never put in different classes.
- **Up to order 64,** relabeling a table never changes its fingerprint. Above order 8, it's only tested
  that the report prints that fingerprint for the table's class.

### Only tested
- **Above order 8,** it's only tested that relabeled copies are never split between classes. The
  program takes shortcuts there, and isn't proved to find a renaming whenever there is one. The tests
  compare its classes with known counts, and on small tables with those from trying every renaming.
  They also give it relabeled copies of graphs, groups and others, of every order up to 66 and a few
  that are larger.
- **Above order 64,** it's only tested that relabeling never changes a fingerprint. That code works on
  any order, so it's tried on every relabeling of every table up to order 3, and on generated tables.
- **The count of comparisons and the speed** are only tested, on families that have many structures
  with one fingerprint, on some of the slow tables below, and on 100,000 headed tables.
- **Names** are tested to change neither the fingerprints, the count of comparisons nor which renaming
  is printed. Above order 8, it's also only tested that they don't change the classes.
- **Pasting** is only tested for a representative that's printed with no heading.
- **The whole report** is tested to be the same from a file or a pipe, with Windows line endings, on
  one core or several, and with or without the processor's vector instructions. AVX-512 is only tried
  on a machine that has it.
- **The command itself** is only tested: that it reads and obeys its options, opens the right input,
  and never calls readable input unreadable. So are the exit codes, which of a line's mistakes is
  named, its wording, and the name that it quotes.

## Speed
These times are on four cores with AVX-512, from a file to a file.

| Input | Time | Memory |
|-|-|-|
| A mixed load of 219 MB, with 1,022,904 tables in 35,264 classes | 0.11 s | 30 MB |
| The same, with only AVX2 | 0.21 s | 30 MB |
| All 161,280 Latin squares of order 5 | 12 ms | 11 MB |
| 2,000 groups of order 64 | 7 ms | 6 MB |
| 100,000 headed tables of order 8 | 0.1 s | 23 MB |

A pipe is slower than a file, since one core reads it. Those headed tables take 0.3 s from one. With
`--width 20` the mixed load takes about 40% longer, and a wider page costs less.

A table of up to 64 elements is dropped once it has a class, unless it's the representative. What's
kept is 11 bytes, and above order 8 another for each element. A heading's line is kept too, with about
80 bytes more. Larger tables are all held in memory. So are those of order 9 to 64 that belong to later
classes, if many classes share one fingerprint.

### Which tables are slow
A table can be slow if its elements all look alike. A run never gives up on a comparison, and prints no
sign of progress. Very symmetric tables take cubic time, so six of order 1,024 can take 20 s.

Several of the examples below are nilpotent semigroups that are made from a graph. Two points have one
product if an edge joins them, and every other product is zero. An *idle element* is one whose products
are all zero, like a point with no edges. A *lone edge* joins two points that have no other edges.

| Input, all with one fingerprint | Time |
|-|-|
| 2,000 nilpotent semigroups of order 22, each made from a graph with three edges at every point | 0.7 s |
| 20,000 of those | 4 s |
| 500 of those, each with 50 idle elements | 0.7 s |
| 200 of those, each with 15 lone edges | 2 s |
| 2,000 nilpotent semigroups of order 22, each made from a Latin square of order 7 | 13 s |
| 200 of those, each with 20 idle elements | 8 s |
| 50 of those, each with 8 lone edges | 50 s |
| 100 copies of the Cayley–Dickson loop of order 64 | 0.3 s |
| 2 copies of the one of order 1,024 | 1.4 s |
| 2 semigroups of order 500, from a hexagon and from two triangles, filled out with idle elements | 0.1 s |
| The same, filled out with lone edges | 2 s |
| The same of order 200, filled out with more triangles | 8 s |
| 2 semigroups of order 55, each made from three Latin squares of order 6 | 6 to 45 s, or longer |

Idle elements add hardly any comparisons, but each comparison costs more in a larger table. Many copies
of a small part, such as lone edges, can get every table compared with every other. That's avoided if
the tables can be told apart by marking one element at a time and seeing how the rest combine with it,
but Latin squares can't. As the last two rows show, one comparison can take a high power of the order,
or exponential time, if a table has several parts whose elements all look alike.

## For programmers
[NOTES.md](NOTES.md) has the rules that a change has to keep. These commands check the proofs and run
the tests:

    stet prove --thorough
    stet test --thorough --scripts

### How it works
The program *colors* each element by how it combines with the others, until no color splits any further.
A hash of that process is the table's fingerprint, which picks a bucket in a flat hash table. A
backtracking search then compares the table with the representatives there. Elements that still share a
color are a *tie*, which the search breaks by *singling out* one of them and coloring again.

Those steps are written three times:

| Code | Table, and the check of a renaming | Coloring | Buckets | Search |
|-|-|-|-|-|
| Small: order 1 to 8, in one vector | small.stet | small_coloring.stet | shelves.stet | small_search.stet |
| Medium: 9 to 64, a vector for each row | medium.stet | medium_coloring.stet | shelves.stet | medium_search.stet |
| General: any order | tables.stet | coloring.stet, marks.stet, twins.stet | buckets.stet, classes.stet | search.stet, orbits.stet, signatures.stet |

The general code takes the tables above order 64, and any medium search that goes on too long. The tests
compare the other two with it. The top of search.stet lists its shortcuts, and says why each is safe.

Some families, such as those made from regular graphs or Latin squares, have thousands of structures
with one fingerprint. The medium code keeps at most 16 classes for a fingerprint, and the rest of its
tables are *crowded out* to the general code. That splits a costly bucket by *signatures*, which hash
what happens as elements are singled out. It isn't proved that relabeling keeps a signature, or that a
table is only crowded out if it matches no medium class.

| Other files in src/ | What they do |
|-|-|
| pieces.stet and its parts, breaks.stet | Cut the input into pieces for the cores |
| tokens.stet, parser.stet | Read a piece, a line at a time |
| whole_tables.stet | Reads most plain tables faster, with vectors |
| headed.stet | Numbers a headed table's names from 0, so the steps above never see them |
| mistakes.stet | Lists the input's mistakes and their messages |
| input.stet, headings.stet | Keep a piece's tables, and the headings for the report |
| census.stet and its parts, queues.stet | Look up a batch of pieces among the classes so far, and then add its new ones |
| catalog.stet, ledger.stet | Keep the classes so far, and place tables in them |
| sheets.stet, roster.stet | Pack each table's class, line and renaming |
| listing.stet | Lists each class's members |
| report.stet, naming.stet, pen.stet | Write the classes |
| fitting.stet | Breaks long lines, for `--width` |
| layout.stet | Has what the writers and the line breaker agree on |
| vectors.stet | Has the operations on 64 bytes |
| spec/ | Says simply what's right, for the claims to compare with |
| proofs/ | Has the longer proofs, each a part of the module that it's about |

### Where the claims are
| What's proved | Where |
|-|-|
| Reading | `Census.of` and `main`, against spec/format.stet and spec/grids.stet |
| Line endings | spec/line_endings.stet |
| Renamings and lists | `Census` and `Listing` |
| Names | spec/written.stet |
| Pasting | spec/pasting.stet |
| Printing | `main` and `report.write`, against spec/report_text.stet, spec/named_text.stet and spec/fitted_text.stet |
| Line breaks | spec/line_breaks.stet |
| Copies stay together, up to order 8 | `small_copies_stay_together` in census.stet |
| Fingerprints, up to order 64 | `relabeling_keeps_fingerprint` in small_coloring.stet and medium_coloring.stet |

The claim on `report.write` is about a record of the text, and each write is proved to print just what
it adds to that record. The fingerprints' proofs go through a simple version of each coloring in
src/proofs/, so a change to a coloring has to be made there too. Those versions, the spec functions and
the tests' slow models look like copies of the code. Keep them apart from it, or one slip would change
both.

### Where the tests are
- A module's tests are beside it. They share the tables in samples.tests, the setups in steps.tests and
  the slow model in slow_reader.tests.
- main.tests and the files in src/command/ run the whole command on a simulated machine.
- The scripts in test/ give the built program large inputs, and each says at its top what it checks.
- bench/make_load.py writes the mixed load that's timed above, and bench/compare.py checks two builds'
  reports against each other.
