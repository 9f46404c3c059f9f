# Reviews

## 2027-01-09, of 2bda621
One bug, in speed. I saw no wrong class, wrong renaming, lost table or panic.

### Bug: relabeled copies of a Cayley–Dickson loop take minutes
These are the tables of ±e₀, ±e₁, … in the algebras that follow the quaternions, octonions and
sedenions. `python3 loop.py K COPIES SEED > tables.txt` writes relabeled copies of the one of order
2^(K+1), where loop.py is:

    import random, sys
    k, copies, seed = map(int, sys.argv[1:])
    def sign(a, b, h):  # 1 if e_a * e_b is negative
        if h == 0: return 0
        A, B = a % h, b % h
        if a < h: return sign(A, B, h // 2) if b < h else sign(B, A, h // 2)
        return sign(A, B, h // 2) ^ (B > 0) if b < h else sign(B, A, h // 2) ^ (B == 0)
    n = 2 << k
    t = [[x ^ y ^ sign(x // 2, y // 2, n // 4) for y in range(n)] for x in range(n)]
    random.seed(seed)
    for _ in range(copies):
        p = random.sample(range(n), n)
        for x in p: print(*(p.index(t[x][y]) for y in p))
        print()

The right answer is one class, in seconds. The last column is a short Python search that found and
checked every renaming. It counts, for each x and y, the z that have ((xy)x)z = x(y(xz)), and then
tries images for a few generators.

| Arguments | Input | `classify tables.txt` | Python |
|-|-|-|-|
| `7 2 1` | 2 tables of order 256 | No answer when stopped at 7 minutes | 3 s |
| `6 10 1` | 10 tables of order 128 | One class, after 6 minutes | 2 s |
| `5 100 1` | 100 tables of order 64 | One class, after 70 s | 3 s |

The first two ran side by side, on four cores. README.md's slow tables are different structures with
one fingerprint, or have several parts, or are of order 1,024. These are copies of one well-known
table, so it doesn't warn of them, as NOTES.md says it must.

### For the owner to decide
- **`--width` leaves a representative's rows whole,** though its ticket breaks every long line. At
  `--width 60`, the rows of an order 24 table are 75 long, so a handout still cuts them off. This is
  the open question in NOTES.md.
- **An element called `#` can vanish without a word.** The lines `* | @ #`, `@ | @ #` and `# | # @`
  are read as a table of order 1, with exit code 0. That follows from the rule for comments. It's
  only silent if `#` is the last name and the other elements' products are never `#`.
- **One comparison can run for minutes with no sign of progress,** as README.md warns. Two pairs of
  semigroups of order 58, each made from three Latin squares, were still running at 70 s.

### What I tried
- Shuffled copies of over 20,000 tables, up to order 729: p-groups, metacyclic and symmetric groups,
  quandles, triple systems, Moufang and other loops, rings, Rees semigroups, graphs, and products and
  unions of small tables. No copies were split. A separate script checked the renamings, but for a
  few of the largest families.
- 300 mixes of plain and headed tables with odd names, at widths from 20 to 10,000, against a separate
  line breaker. A pipe, a file with Windows line endings and one core all agreed, and the
  representatives pasted back in. Damaged and cut-off copies were read, or refused with a line.
- Wrong widths, a link, a folder, partly read or closed standard input, a full disk, the report piped
  back in or appended to its own input, 5 million tables, and first rows of 65,536 entries and more.
