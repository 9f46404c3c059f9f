// Parses a stream as it arrives, on one core.
part of pieces

fn StreamSource.read_pieces(edit self, sizes: Sizes, count: Int) -> List<Input> {
  claim @reader.name == old @reader.name
  claim if succeeds {
    @parser.taken == old @parser.taken + result.flat_map(input => input.entries())
  }

  claim every contents: List<u8> {
    if (old self).has_read(contents) and io.holds(@reader.name, contents) and succeeds {
      @has_read(contents)
    }
  }

  claim every contents: List<u8> {
    if (old self).has_read(contents)
        and io.holds(@reader.name, contents)
        and fails Mistake(mistake) {
      read_text(contents, true).mistake_line == mistake.line
    }
  }

  var inputs = List<Input>()
  while inputs.size < count and not @has_ended {
    invariant every contents: List<u8> {
      if (old self).has_read(contents) and io.holds(@reader.name, contents) { @has_read(contents) }
    }

    inputs.push(@read_piece(sizes))
  }

  inputs
}

fn StreamSource.read_piece(edit self, sizes: Sizes) -> Input {
  require not @has_ended
  claim @reader.name == old @reader.name
  claim if succeeds { @parser.taken == old @parser.taken + result.entries() }
  claim every contents: List<u8> {
    if (old self).has_read(contents) and io.holds(@reader.name, contents) and succeeds {
      @has_read(contents)
    }
  }

  claim every contents: List<u8> {
    if (old self).has_read(contents)
        and io.holds(@reader.name, contents)
        and fails Mistake(mistake) {
      read_text(contents, true).mistake_line == mistake.line
    }
  }

  var bytes_read = 0
  while bytes_read < sizes.piece and not @has_ended {
    invariant @reader.name == old @reader.name and @parser.taken == old @parser.taken
    invariant every contents: List<u8> {
      if (old self).has_read(contents) and io.holds(@reader.name, contents) {
        @is_reading(contents) and (not @has_ended or @parser.text == contents)
      }
    }

    size = min(@reader.fill(1), sizes.read)
    spec so_far = @parser.text + @reader.buffered()[..size]
    prove every contents: List<u8> {
      if (old self).has_read(contents) and io.holds(@reader.name, contents) {
        so_far.size <= contents.size
          and so_far == contents[..so_far.size]
          and has_mistakes_of(contents, so_far, true)
          and (size > 0 or so_far == contents)
      }
    } by {
      if so_far.size <= contents.size { cuts.mistake_stays(contents, so_far.size, true) }
    }

    // A short read may be from a person, who should hear of a mistake at once.
    @parser.add(@reader.buffered()[..size], size > sizes.read / 32)
    @reader.skip(size)
    bytes_read += size
    @has_ended = size == 0
  }

  if @has_ended { _ = @parser.finish() }
  @parser.take_input()
}
