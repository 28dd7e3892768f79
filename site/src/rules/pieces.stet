// Splits a text so that the grid can point out its placeholders, and the spaces and other
// characters that would otherwise go unseen. No character is added, dropped or replaced.
import unicode
import ./placeholders

// A piece that's `hard_to_see` is one character: a space that's easy to miss, a line break, or
// something with no width.
pub type Kind = plain | placeholder | hard_to_see
pub data Piece { kind: Kind, text: Str }

// A placeholder can hold such characters too, so it's split again with `is_in_placeholder`.
pub fn split(text: Str, is_in_placeholder: Bool = false) -> List<Piece> {
  claim result.flat_map(piece => piece.text.bytes) == text.bytes

  var pieces = List<Piece>(), done = 0
  while done < text.size {
    (kind, end) = piece_at(text, done, is_in_placeholder)
    pieces.push(Piece { kind, text: text[done..end] })
    done = end
  }

  pieces
}

// The kind of the piece that begins at `start`, and where it ends.
fn piece_at(text: Str, start: Int, is_in_placeholder: Bool) -> (Kind, Int) {
  for (offset, c) in unicode.char_indices(text[start..]) {
    marked = marked_at(text, start + offset, c, is_in_placeholder) else continue
    return if offset == 0 { marked } else { (:plain, start + offset) }
  }

  (:plain, text.size)
}

fn marked_at(text: Str, at: Int, c: Char, is_in_placeholder: Bool) -> (Kind, Int)? {
  if not is_in_placeholder and placeholders.size_at_start(text[at..]) is some(size) {
    return (:placeholder, at + size)
  }

  is_hard_to_see = if c == ' ' {
    at == 0 or text[at - 1] is ' ' | '\n' or at + 1 == text.size or text[at + 1] == '\n'
  } else {
    is_unseen(c)
  }

  if is_hard_to_see { (:hard_to_see, at + c.utf8_size()) } else { none }
}

fn is_unseen(c: Char) -> Bool {
  // Joiners, variation selectors and a flag's tags show in the shapes of their neighbors, which a
  // mark would break.
  shapes_others = c is '\u{200c}' | '\u{200d}' | '\u{180e}' | '\u{e0020}'..='\u{e007f}'
    or unicode.mark_category(c) is not none
  unicode.category(c) is :space_separator | :line_separator | :paragraph_separator | :control
    or (unicode.is_default_ignorable(c) and not shapes_others)
}

// What to call a character that could pass for an ordinary space, or for nothing at all.
pub fn Piece.label(self) -> Text? {
  if @kind != :hard_to_see { return none }
  match try @text.chars.first() {
    ' ' | '\n' => none
    '\u{a0}' => "no-break space"
    '\u{202f}' => "narrow no-break space"
    other => "U+{Int(other).hex(4).upper_ascii()}"
  }
}
