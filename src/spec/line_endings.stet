// What line endings can't do to a reading. These are checks on the format itself, so they use none
// of its terms for a line.
import ./format { read_text }

// Whether an editor that ends lines at carriage returns would show text[hidden] on a later line
// than text[at], though no newline comes between them.
spec fn is_behind_return(text: [u8], at: Int, hidden: Int) -> Bool {
  0 <= at < hidden < text.size and text[at] == '\r' and every k in at..hidden { text[k] != '\n' }
}

// In a text that isn't refused, there's nothing behind a carriage return but white space.
pub proof fn returns_hide_nothing(text: [u8], at: Int, hidden: Int) {
  require is_behind_return(text, at, hidden)
  claim text[hidden].is_space() or read_text(text, true).mistake_line is not none
}
