// Splits a text so that the grid can point out its placeholders, and the spaces and other
// characters that would otherwise go unseen. No character is added, dropped or replaced.
import unicode

pub type Kind = plain | placeholder | odd_space
pub data Piece { kind: Kind, text: Str }

// A placeholder can hold such characters too, so it's split again with `is_in_placeholder`.
pub fn split(text: Str, is_in_placeholder: Bool = false) -> List<Piece> {
  claim result.flat_map(piece => piece.text.bytes) == text.bytes

  var pieces = List<Piece>(), done = 0
  while done < text.size {
    (kind, end) = piece_at(text, done, is_in_placeholder)
    pieces.push(Piece { kind, text: text[done..end] })
    done = end
  }

  pieces
}

// The kind of the piece that begins at `start`, and where it ends.
fn piece_at(text: Str, start: Int, is_in_placeholder: Bool) -> (Kind, Int) {
  for (offset, c) in unicode.char_indices(text[start..]) {
    marked = marked_at(text, start + offset, c, is_in_placeholder) else continue
    return if offset == 0 { marked } else { (:plain, start + offset) }
  }

  (:plain, text.size)
}

fn marked_at(text: Str, at: Int, c: Char, is_in_placeholder: Bool) -> (Kind, Int)? {
  if not is_in_placeholder and placeholder_size(text[at..]) is some(size) {
    return (:placeholder, at + size)
  }

  is_odd = if c == ' ' {
    at == 0 or text[at - 1] is ' ' | '\n' or at + 1 == text.size or text[at + 1] == '\n'
  } else {
    is_unseen(c)
  }

  if is_odd { (:odd_space, at + c.utf8_size()) } else { none }
}

fn is_unseen(c: Char) -> Bool {
  // Joiners, variation selectors and a flag's tags show in the shapes of their neighbors, which a
  // mark would break.
  shapes_others = c is '\u{200c}' | '\u{200d}' | '\u{180e}' | '\u{e0020}'..='\u{e007f}'
    or unicode.mark_category(c) is not none
  unicode.category(c) is :space_separator | :line_separator | :paragraph_separator | :control
    or (unicode.is_default_ignorable(c) and not shapes_others)
}

// What to call a character that could pass for an ordinary space, or for nothing at all.
pub fn Piece.label(self) -> Text? {
  if @kind != :odd_space { return none }
  match try @text.chars.first() {
    ' ' | '\n' => none
    '\u{a0}' => "no-break space"
    '\u{202f}' => "narrow no-break space"
    other => "U+{Int(other).hex(4).upper_ascii()}"
  }
}

// A placeholder is a name in single braces, as in {user.name}, or anything on one line in double
// ones, as in {{ price, currency }}.
fn placeholder_size(text: Str) -> Int? {
  if text.strip_prefix(`{{`) is some(opened) {
    (inside, rest) =
      unicode.split_prefix_where(opened, c => c is not '{' | '}' and not is_line_break(c))
    return if inside.chars.any(c => not c.is_space()) and rest.starts_with(`}}`) {
      inside.size + 4
    } else {
      none
    }
  }

  (name, after) = unicode.split_prefix_where(
    try text.strip_prefix(`{`),
    c => unicode.is_word_char(c) or c is '_' | '.',
  )
  if not name.is_empty() and after.starts_with(`}`) { name.size + 2 } else { none }
}

fn is_line_break(c: Char) -> Bool { c is '\n'..='\r' | '\u{85}' | '\u{2028}' | '\u{2029}' }

// Two placeholders are the same if this is.
pub fn without_spaces(placeholder: Str) -> Text {
  unicode.split_where(placeholder, c => c.is_space()).join("")
}

// Each placeholder as it's first written, by what it is without its spaces.
pub fn placeholders(text: Str) -> Map<Text, Text> {
  var found = Map<Text, Text>()
  for piece in split(text) {
    if piece.kind == :placeholder {
      _ = found.get_or_insert(without_spaces(piece.text), piece.text)
    }
  }

  found
}
