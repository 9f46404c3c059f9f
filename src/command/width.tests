// Fitting the report to a page, with --width.
import server/scenarios
import ../main { classify, printed, refused }
import ../samples { cyclic_group, table_text }

test "--width breaks a member's line between its pairs" with scenarios {
  expected = """
    1 table in 1 class, after 0 direct comparisons

    class 1: 1 table of order 16, fingerprint 0f8ef3adb8f780d5
         0  1  2  3  4  5  6  7  8  9 10 11 12 13 14 15
         1  2  3  4  5  6  7  8  9 10 11 12 13 14 15  0
         2  3  4  5  6  7  8  9 10 11 12 13 14 15  0  1
         3  4  5  6  7  8  9 10 11 12 13 14 15  0  1  2
         4  5  6  7  8  9 10 11 12 13 14 15  0  1  2  3
         5  6  7  8  9 10 11 12 13 14 15  0  1  2  3  4
         6  7  8  9 10 11 12 13 14 15  0  1  2  3  4  5
         7  8  9 10 11 12 13 14 15  0  1  2  3  4  5  6
         8  9 10 11 12 13 14 15  0  1  2  3  4  5  6  7
         9 10 11 12 13 14 15  0  1  2  3  4  5  6  7  8
        10 11 12 13 14 15  0  1  2  3  4  5  6  7  8  9
        11 12 13 14 15  0  1  2  3  4  5  6  7  8  9 10
        12 13 14 15  0  1  2  3  4  5  6  7  8  9 10 11
        13 14 15  0  1  2  3  4  5  6  7  8  9 10 11 12
        14 15  0  1  2  3  4  5  6  7  8  9 10 11 12 13
        15  0  1  2  3  4  5  6  7  8  9 10 11 12 13 14
      table 1 (line 1): 0->0 1->1 2->2 3->3 4->4 5->5 6->6 7->7
          8->8 9->9 10->10 11->11 12->12 13->13 14->14 15->15

    """
  expect classify(table_text(cyclic_group(16)), "--width 60") == printed(expected)
}

test "--width counts code points, and leaves a line that just fits" with scenarios {
  text = """
    U5 | 1 2 4 3
    1 | 1 2 4 3
    2 | 2 4 3 1
    4 | 4 3 1 2
    3 | 3 1 2 4

    turns | ρ⁰ ρ¹ ρ² ρ³
    ρ⁰ | ρ⁰ ρ¹ ρ² ρ³
    ρ¹ | ρ¹ ρ² ρ³ ρ⁰
    ρ² | ρ² ρ³ ρ⁰ ρ¹
    ρ³ | ρ³ ρ⁰ ρ¹ ρ²

    """
  (width, gap) = each((50, " "), (49, "\n      "))
  expected = """
    2 tables in 1 class, after 1 direct comparison

    class 1: 2 tables of order 4, fingerprint
          c00c5bf6e2df62b3
        U5 | 1 2 4 3
         1 | 1 2 4 3
         2 | 2 4 3 1
         4 | 4 3 1 2
         3 | 3 1 2 4
      table 1 (line 1, U5): 1->1 2->2 4->4 3->3
      table 2 (line 7, turns): ρ⁰->1 ρ¹->2 ρ²->4{gap}ρ³->3

    """
  expect classify(text, "--width {width}") == printed(expected)
}

test "--width never splits a word" with scenarios {
  text = """
     | e a
    e | e a
    a | a e

    flips | leave_the_coin_just_as_it_is_lying turn
    leave_the_coin_just_as_it_is_lying | leave_the_coin_just_as_it_is_lying turn
    turn | turn leave_the_coin_just_as_it_is_lying

    """
  expected = """
    2 tables in 1 class, after 1
          direct comparison

    class 1: 2 tables of order 2,
          fingerprint
          92250cbdd3a965f8
          | e a
        e | e a
        a | a e
      table 1 (line 1): e->e a->a
      table 2 (line 5, flips):
          leave_the_coin_just_as_it_is_lying->e
          turn->a

    """
  expect classify(text, "--width 30") == printed(expected)
}

test "--width never breaks a line at a no-break space" with scenarios {
  // Each ~ stands for one.
  text = """
    coin~flips | leave~it turn~it~over
    leave~it | leave~it turn~it~over
    turn~it~over | turn~it~over leave~it

    """
  expected = """
    1 table in 1 class,
          after 0 direct
          comparisons

    class 1: 1 table of
          order 2,
          fingerprint
          92250cbdd3a965f8
          coin~flips |     leave~it turn~it~over
            leave~it |     leave~it turn~it~over
        turn~it~over | turn~it~over     leave~it
      table 1 (line 1,
          coin~flips):
          leave~it->leave~it
          turn~it~over->turn~it~over

    """
  expect classify(text.replace("~", "\u{a0}"), "--width 24")
    == printed(expected.replace("~", "\u{a0}"))
}

test "--width works with --headings" with scenarios {
  expected = """
    2 tables in 2
          classes, after
          0 direct
          comparisons

    class 1: 1 table of
          order 3,
          fingerprint
          069ae00d4e3a73eb
          | 0 1 2
        0 | 0 1 2
        1 | 1 2 0
        2 | 2 0 1
      table 1 (line 1):
          0->0 1->1 2->2

    class 2: 1 table of
          order 1,
          fingerprint
          2c51f7e76c5b4777
          | 0
        0 | 0
      table 2 (line 5):
          0->0

    """
  expect classify("0 1 2\n1 2 0\n2 0 1\n\n0\n", "--width 20 --headings") == printed(expected)
}

test "--width changes nothing in a report that fits" with scenarios {
  expected = """
    1 table in 1 class, after 0 direct comparisons

    class 1: 1 table of order 2, fingerprint 92250cbdd3a965f8
        0 1
        1 0
      table 1 (line 1): 0->0 1->1

    """
  expect classify("0 1\n1 0\n", "--width {each(80, 10_000)}") == printed(expected)
}

test "--width leaves a wide heading and its rows whole" with scenarios {
  text = """
    turn | none quarter half back
    none | none quarter half back
    quarter | quarter half back none
    half | half back none quarter
    back | back none quarter half

    """
  expected = """
    1 table in 1 class,
          after 0 direct
          comparisons

    class 1: 1 table of
          order 4,
          fingerprint
          c00c5bf6e2df62b3
           turn |    none quarter    half    back
           none |    none quarter    half    back
        quarter | quarter    half    back    none
           half |    half    back    none quarter
           back |    back    none quarter    half
      table 1 (line 1,
          turn):
          none->none
          quarter->quarter
          half->half
          back->back

    """
  expect classify(text, "--width 20") == printed(expected)
}

test "a representative that's wider than --width can still be pasted back in" with scenarios {
  (options, text) = each(
    ("--width 20", table_text(cyclic_group(11))),
    ("--width 20 --headings", table_text(cyclic_group(11))),
    ("--width 20", "flips | leave turn\nleave | leave turn\nturn | turn leave\n"),
  )
  first = classify(text, options)
  below = first.stdout.cut_text("fingerprint\n").1 else panic("expected a broken line")
  pasted = below.cut_text("  table 1").0.lines()[1..]
  expect pasted.all(line => line.size > 20)
  expect classify(pasted.join("\n"), options) == first
}

test "--width breaks neither an error message nor the help" with scenarios {
  expect classify("* | 1 i\n1 | 1 i\ni | i -1\n", "--width 20")
    == refused("line 3: \"-1\" isn't in the heading")

  expect classify("", "--width 20 --help") == classify("", "--help")
}
