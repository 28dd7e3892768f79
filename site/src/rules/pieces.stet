// Splits a text so that the grid can point out its placeholders, and the spaces and other
// characters that would otherwise go unseen. No character is added, dropped or replaced.
import unicode

pub type Kind = plain | placeholder | odd_space
pub data Piece { kind: Kind, text: Str }

pub fn split(text: Str) -> List<Piece> {
  claim result.flat_map(piece => piece.text.bytes) == text.bytes

  var pieces = List<Piece>(), done = 0
  while done < text.size {
    (kind, end) = piece_at(text, done)
    pieces.push(Piece { kind, text: text[done..end] })
    done = end
  }

  pieces
}

// The kind of the piece that begins at `start`, and where it ends.
fn piece_at(text: Str, start: Int) -> (Kind, Int) {
  for (offset, c) in unicode.char_indices(text[start..]) {
    marked = marked_at(text.bytes, start + offset, c) else continue
    return if offset == 0 { marked } else { (:plain, start + offset) }
  }

  (:plain, text.size)
}

fn marked_at(text: [u8], at: Int, c: Char) -> (Kind, Int)? {
  if placeholder_size(text[at..]) is some(size) { return (:placeholder, at + size) }
  is_odd = if c == ' ' {
    at == 0 or text[at - 1] is ' ' | '\n' or at + 1 == text.size or text[at + 1] == '\n'
  } else {
    is_unseen(c)
  }

  if is_odd { (:odd_space, at + c.utf8_size()) } else { none }
}

fn is_unseen(c: Char) -> Bool {
  // Joiners, variation selectors and a flag's tags show in the shapes of their neighbors, which a
  // mark would break.
  shapes_others = c is '\u{200c}' | '\u{200d}' | '\u{180e}' | '\u{e0020}'..='\u{e007f}'
    or unicode.mark_category(c) is not none
  unicode.category(c) is :space_separator | :line_separator | :paragraph_separator | :control
    or (unicode.is_default_ignorable(c) and not shapes_others)
}

// What to call a character that could pass for an ordinary space, or for nothing at all.
pub fn Piece.label(self) -> Text? {
  if @kind != :odd_space { return none }
  match try @text.chars.first() {
    ' ' | '\n' => none
    '\u{a0}' => "no-break space"
    '\u{202f}' => "narrow no-break space"
    other => "U+{Int(other).hex(4).upper_ascii()}"
  }
}

// A placeholder is a name in single or double braces, as in {name} or {{name}}.
fn placeholder_size(text: [u8]) -> Int? {
  if not text.starts_with(`{`) { return none }
  (open, close) = if text.starts_with(`{{`) { (2, `}}`) } else { (1, `}`) }
  end = text.skip(open, name_characters)
  if end > open and text[end..].starts_with(close) { end + close.size } else { none }
}

const name_characters = ascii_set_where(c => c is 'a'..='z' | 'A'..='Z' | '0'..='9' | '_')

pub fn placeholders(text: Str) -> Set<Text> {
  Set.of(split(text).filter(piece => piece.kind == :placeholder).map(piece => Text(piece.text)))
}
