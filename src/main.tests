// These tests run the real main on a simulated machine. This file has the way to do that, and the
// tests of its arguments and exit codes. The rest are in command/, by subject.
import server/scenarios { CommandResult, run_command, start_command }

pub const two_element_tables = "# xor\n0 1\n1 0\n\n# and\n0 0\n0 1\n\n# xnor\n1 0\n0 1\n"

pub fn with_tool(scene: fn()) { scenarios.run(main, autostart: false, scene: scene) }

// Runs the tool on this text from a file and from a pipe, which have to give the same result.
pub fn classify(text: Str, options: Str = "") -> CommandResult {
  var result = CommandResult {}
  with_tool(() => {
    scenarios.write_file("in", text)
    result = run_command("{options} in")
    expect run_command(options, input: text) == result
  })

  result
}

pub fn printed(stdout: Str) -> CommandResult { CommandResult { stdout } }

pub fn refused(message: Str) -> CommandResult {
  CommandResult { exit_code: 1, stderr: "classify: {message}\n" }
}

// Reads a number in a report.
pub fn number(digits: Str?) -> u16 { u16(digits?.to_int() else panic("expected a number")) }

test "a mistake or a missing file is reported, and no classes are printed" with scenarios {
  expect classify("0\n\n1 2\n2 1\n") == refused("line 3: entry 2 isn't a number from 0 to 1")
  with_tool(() => {
    expect run_command("x")
      == CommandResult { exit_code: 2, stderr: "classify: \"x\": no such file or folder\n" }
    expect run_command("--help").stdout.contains("usage")
  })
}

test "standard input is no stand-in for a missing file" with scenarios {
  message = "classify: \"missing.txt\": no such file or folder\n"
  with_tool(() => {
    expect run_command("missing.txt", input: "0\n")
      == CommandResult { exit_code: 2, stderr: message }
  })
}

test "a reader that goes away ends the tool with 141" with scenarios {
  with_tool(() => {
    scenarios.write_file("in", two_element_tables)
    process = start_command("in")
    process.close_output()
    expect process.wait_for_exit(1m) == 141
  })
}

test "the help shows a headed table that can be read, and the options" with scenarios {
  help = classify("", "--help").stdout
  example = help.lines().filter(line => line.contains(" | ") or line.contains("-+-"))
  expect classify(example.join("\n")).stdout.ends_with("(line 1, *): e->e a->a\n")
  expect help.contains("--headings")
  expect help.contains("--width N")
}

test "a width that isn't a whole number from 20 to 10,000 is a wrong option" with scenarios {
  width = each("19", "10001", "0", "-60", "60.5", "6e1", "1,000", "wide", "9".repeat(30), "")
  with_tool(() => {
    run = run_command("--width {width}", input: "0\n")
    expect run.exit_code == 2 and run.stdout == "" and run.stderr.contains("--width")
  })
}
