# Reviews

## 2027-01-09, of 2bda621
One bug, in speed. I saw no wrong class, wrong renaming, lost table or panic.

### Bug: relabeled copies of a Cayley–Dickson loop take minutes
These are the tables of ±e₀, ±e₁, … in the algebras that follow the quaternions, octonions and
sedenions. `python3 loop.py K COPIES SEED > tables.txt` writes relabeled copies of the one of order
2^(K+1), where loop.py is:

    import random, sys
    k, copies, seed = map(int, sys.argv[1:])
    def sign(a, b, h):  # 1 if e_a * e_b is negative
        if h == 0: return 0
        A, B = a % h, b % h
        if a < h: return sign(A, B, h // 2) if b < h else sign(B, A, h // 2)
        return sign(A, B, h // 2) ^ (B > 0) if b < h else sign(B, A, h // 2) ^ (B == 0)
    n = 2 << k
    t = [[x ^ y ^ sign(x // 2, y // 2, n // 4) for y in range(n)] for x in range(n)]
    random.seed(seed)
    for _ in range(copies):
        p = random.sample(range(n), n)
        for x in p: print(*(p.index(t[x][y]) for y in p))
        print()

The right answer is one class, in seconds. The last column is a short Python search that found and
checked every renaming. It counts, for each x and y, the z that have ((xy)x)z = x(y(xz)), and then
tries images for a few generators.

| Arguments | Input | `classify tables.txt` | Python |
|-|-|-|-|
| `7 2 1` | 2 tables of order 256 | No answer when stopped at 7 minutes | 3 s |
| `6 10 1` | 10 tables of order 128 | One class, after 6 minutes | 2 s |
| `5 100 1` | 100 tables of order 64 | One class, after 70 s | 3 s |

The first two ran side by side, on four cores. README.md's slow tables are different structures with
one fingerprint, or have several parts, or are of order 1,024. These are copies of one well-known
table, so it doesn't warn of them, as NOTES.md says it must.

### For the owner to decide
- **`--width` leaves a representative's rows whole,** though its ticket breaks every long line. At
  `--width 60`, the rows of an order 24 table are 75 long, so a handout still cuts them off. This is
  the open question in NOTES.md.
- **An element called `#` can vanish without a word.** The lines `* | @ #`, `@ | @ #` and `# | # @`
  are read as a table of order 1, with exit code 0. That follows from the rule for comments. It's
  only silent if `#` is the last name and the other elements' products are never `#`.
- **One comparison can run for minutes with no sign of progress,** as README.md warns. Two pairs of
  semigroups of order 58, each made from three Latin squares, were still running at 70 s.

### What I tried
- Shuffled copies of over 20,000 tables, up to order 729: p-groups, metacyclic and symmetric groups,
  quandles, triple systems, Moufang and other loops, rings, Rees semigroups, graphs, and products and
  unions of small tables. No copies were split. A separate script checked the renamings, but for a
  few of the largest families.
- 300 mixes of plain and headed tables with odd names, at widths from 20 to 10,000, against a separate
  line breaker. A pipe, a file with Windows line endings and one core all agreed, and the
  representatives pasted back in. Damaged and cut-off copies were read, or refused with a line.
- Wrong widths, a link, a folder, partly read or closed standard input, a full disk, the report piped
  back in or appended to its own input, 5 million tables, and first rows of 65,536 entries and more.

## 2027-01-09, second review, of ad4e7de
Two bugs, both in speed. I saw no wrong class, wrong renaming, lost table or panic. The code is as it
was for the review above, so that one's bug and questions still stand.

### Bug: with enough idle elements, every table is compared with every other
Take README.md's nilpotent semigroups, each made from a graph with three edges at each of 20 points,
and add some idle elements, whose products are all 0. They're what a graph's lone points would give.
`python3 pad.py IDLE COUNT > tables.txt` writes them, where pad.py is:

    import random, sys
    idle, count = map(int, sys.argv[1:])
    random.seed(1)
    while count:
        ends = [2 + end // 3 for end in random.sample(range(60), 60)]
        edges = set(zip(ends[::2], ends[1::2])) | set(zip(ends[1::2], ends[::2]))
        if len(edges) < 60: continue  # It has a loop or a double edge.
        for x in range(22 + idle): print(*(int((x, y) in edges) for y in range(22 + idle)))
        print()
        count -= 1

The right answer is a class for each table, in seconds, after a few comparisons for each. SPEC.md
says that nearly all comparisons are avoided. NOTES.md says that a table isn't compared with all that
share its fingerprint, if singling out a few elements tells them apart. It does here, as the first two
rows show, since the graphs are the same whatever IDLE is. The program's classes were right, but in
the last two rows it compared every pair.

| Arguments | Input | Comparisons | `classify tables.txt` |
|-|-|-|-|
| `0 500` | 500 tables of order 22 | 619 | 0.3 s |
| `19 500` | 500 tables of order 41 | 619 | 0.7 s |
| `22 500` | 500 tables of order 44, in 2 MB | 124,750 | 224 s |
| `50 100` | 100 tables of order 72 | 4,950 | 153 s, beside another run |

The meet semilattices of such graphs do the same. With 12 points and 20 lone ones, 60 tables in 43
classes took 1,174 comparisons.

### Bug: one comparison of two nearly constant tables takes minutes
One is the semigroup of a hexagon, and the other that of two triangles. All their other elements are
idle, so just 12 entries of each aren't 0. `python3 pair.py ORDER > tables.txt` writes them:

    import sys
    n = int(sys.argv[1])
    for ring in [3, 4, 5, 6, 7, 2], [3, 4, 2, 6, 7, 5]:
        edges = set(zip(range(2, 8), ring)) | set(zip(ring, range(2, 8)))
        for x in range(n): print(*(int((x, y) in edges) for y in range(n)))
        print()

The right answer is two classes, in seconds, since singling out any one of the six points tells them
apart. The program gave it after 3 s at order 200, 51 s at order 400 and 134 s at order 500. The
hexagon given twice, at order 400, takes 0.08 s. README.md warns of cubic time, and of tables with
several parts that each defeat coloring. This grows as the fourth power, and has one such part. It
matters less than the first bug, since few users have tables this large.

### For the owner to decide
- **Up to order 8, wasted comparisons grow with the square of the input.** NOTES.md accepts about 3
  for each of 50,000 tables. Two copies each of 500,000 random tables with x * y = x + f(y - x),
  modulo 8, took 29 for each. That's still only 3 s.

### What I tried
- Known counts, which all came out: the 14, 51 and 267 groups of orders 16, 32 and 64, from central
  extensions, the 3,330 tables of order 3, and every ax + by modulo 11, 31, 61, 67 and 101.
- Shuffled copies, up to order 512, of 2,123 groups of order 128 and 1,072 of order 256, monoids of
  maps and matrices, bands, Boolean operations, the lattices of projective planes, trees, code and
  Steiner loops, bilinear maps, and operations on finite fields. No copies were split.
- 14,400 shuffled tables of all three sizes, with crowded fingerprints, in 25 MB. A file, a pipe, 1 and
  16 cores, and a build without AVX-512 gave one report. A separate script checked every renaming, and
  a smaller run with other labels gave the same fingerprints, which above order 8 isn't proved.
- A terminal, a named pipe with a late writer, pipes and sockets that don't block, odd file names,
  UTF-16, and odd numbers and white space.
- A file that's replaced, extended, rewritten or cut short during the run. Each gave the report of the
  file as it was opened, or exit code 2.
