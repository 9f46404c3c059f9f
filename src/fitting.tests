import random

fn fit_text(text: Str, width: Width) -> Text {
  break_lines(text, width).into_text() else panic("expected UTF-8")
}

test "a line is left as it is until it's longer than the width" {
  expect fit_text("", 20) == ""
  expect fit_text("\n  table 1 (line 12):\n\n", 20) == "\n  table 1 (line 12):\n\n"
  expect fit_text("  table 1 (line 123):\n", 20) == "  table 1 (line\n      123):\n"
}

test "a line that goes on counts its indent, and is broken again" {
  expect fit_text("  table 1 (line 1): 0->0 1->1 2->2 3->3 4->4 10->1\n", 20)
    == "  table 1 (line 1):\n      0->0 1->1 2->2\n      3->3 4->4\n      10->1\n"
}

test "every line takes a word, however long" {
  long = "x".repeat(30)
  expect fit_text("  {long}\n", 20) == "  {long}\n"
  expect fit_text("{long} {long} a b\n", 20) == "{long}\n      {long}\n      a b\n"
}

test "lengths count code points, and only an ASCII space ends a word" {
  word = each("a", "ρ", "⁰", "𝔾", "\u{301}", "\u{a0}", "\u{2003}", "\u{2028}").repeat(9)
  expect fit_text("{word} {word}x\n", 20) == "{word} {word}x\n"
  expect fit_text("{word} {word}xx\n", 20) == "{word}\n      {word}xx\n"
}

test "a representative's lines are left whole" {
  rows = "          |  leave   turn\n    leave |  leave   turn\n     turn |   turn  leave\n"
  expect fit_text(rows, 20) == rows
}

test "each line takes as many of the words as fit, and no more" (seed: u32) {
  var rng = random.new(seed)
  (width, indent) = (Width(rng.between(20, 50)), " ".repeat(2 * rng.below(2)))
  words = List.filled_by(rng.between(1, 30), _ => {
    letter = ["a", "ρ", "𝔾"][rng.below(3)]
    longest = if rng.below(8) == 0 { 60 } else { 8 }
    letter.repeat(rng.between(1, longest))
  })

  fitted = fit_text(indent + words.join(" ") + "\n", width)
  expect fitted.replace("\n      ", " ") == indent + words.join(" ") + "\n"
  lines = fitted.lines()
  for i, line in lines {
    count = line.words().count()
    expect count == 1 or (count > 1 and line.char_count() <= width)
    if lines.get(i + 1)?.words().first() is some(next) {
      expect "{line} {next}".char_count() > width
    }
  }
}
