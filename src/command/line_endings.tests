// Carriage returns, at the end of a line and elsewhere.
import server/scenarios
import ../main { classify, printed, refused }
import ../samples { cyclic_group }
import ../steps { fingerprint_of }

test "a carriage return may have white space after it" with scenarios {
  (text, second_line) = each(
    ("# two tables\r\n0 1 # first row\r\n1 0\r\n\r\n1 0\r\n0 1\r", 5),
    ("# two tables\r \t\r\n0 1\r\r\n1 0\r\r\n\r\r\n# second\r\r\n1 0\r \n0 1\r\r\n# end\r", 6),
  )
  expected = """
    2 tables in 1 class, after 1 direct comparison

    class 1: 2 tables of order 2, fingerprint {fingerprint_of(cyclic_group(2)).hex(16)}
        0 1
        1 0
      table 1 (line 2): 0->0 1->1
      table 2 (line {second_line}): 0->1 1->0

    """
  expect classify(text) == printed(expected)
}

test "a line that goes on after a carriage return is refused" with scenarios {
  (text, line) = each(
    ("# two tables\r0 1\r1 0\r\r1 0\r0 1\r", 1),
    ("0 1\n1 0\n\n# second\r1 0\r0 1\r\n", 4),
    ("0 1\r1 0\r", 1),
    ("0 1\r\n1\r0\r\n", 2),
    ("0 1\n\r1 0\n", 2),
  )
  problem = "this line goes on after a carriage return, but lines must end in newlines"
  expect classify(text) == refused("line {line}: {problem}")
}

test "a mistake on a line before a carriage return comes first" with scenarios {
  expect classify("0 1\n1 2\n\n# second\r0\n")
    == refused("line 2: entry 2 isn't a number from 0 to 1")
}
