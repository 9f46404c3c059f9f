// Why the pieces have the whole input's tables, or else its first mistake.
part of pieces

spec fn range_has_piece(text: [u8], from: Int, to: Int, piece_size: Int, size: Int) -> Bool {
  require 0 <= from <= to

  (start, end, piece) =
    (piece_start(text, from), next_cut(text, to), cuts.read_piece(text, from, from + piece_size))
  text.size != size
    or (start <= end
      and piece == read_text(text[start..end], from == 0)
      and (start < end or piece == Reading {}))
}

proof fn finds_piece(text: [u8], from: Int, to: Int, piece_size: Int) {
  require 0 <= from < text.size, piece_size > 0, to == min(from + piece_size, text.size)
  claim range_has_piece(text, from, to, piece_size, text.size)

  cuts.cuts_rise(text, from, to)
  unfold cuts.read_piece(text, from, from + piece_size)
  if piece_start(text, from) == next_cut(text, to) {
    cuts.empty_piece_has_nothing(text, from, from + piece_size)
  }
}

// Whether the text has any mistake that's in the whole lines of its prefix.
spec fn has_mistakes_of(text: [u8], prefix: [u8], is_at_start: Bool) -> Bool {
  line = format.read_on(Reading {}, words.words_of(prefix, is_at_start)).mistake_line
  line is none or read_text(text, is_at_start).mistake_line == line
}
