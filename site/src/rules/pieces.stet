// Splits a text so that the grid can point out its placeholders, and the spaces that would
// otherwise go unseen. No character is added, dropped or replaced.

pub type Kind = plain | placeholder | odd_space
pub data Piece { kind: Kind, text: Str }

const no_break_spaces: List<Text> = ["\u{a0}", "\u{202f}"]

pub fn split(text: Str) -> List<Piece> {
  claim result.flat_map(piece => piece.text.bytes) == text.bytes

  var pieces = List<Piece>(), done = 0
  while done < text.size {
    (kind, end) = piece_at(text.bytes, done)
    pieces.push(Piece { kind, text: text[done..end] })
    done = end
  }

  pieces
}

// The kind of the piece that begins at `start`, and where it ends.
fn piece_at(text: [u8], start: Int) -> (Kind, Int) {
  if marked_at(text, start) is some(marked) { return marked }
  var end = start + 1
  while end < text.size and marked_at(text, end) is none { end += 1 }
  (:plain, end)
}

fn marked_at(text: [u8], at: Int) -> (Kind, Int)? {
  if placeholder_size(text[at..]) is some(size) { return (:placeholder, at + size) }
  is_extra = at == 0 or at + 1 == text.size or text[at - 1] == ' '
  if text[at] == '\t' or (text[at] is ' ' | '\n' and is_extra) { return (:odd_space, at + 1) }
  space = try no_break_spaces.first_where(space => text[at..].starts_with(space))
  (:odd_space, at + space.size)
}

// A placeholder is a name in single or double braces, as in {name} or {{name}}.
fn placeholder_size(text: [u8]) -> Int? {
  if not text.starts_with(`{`) { return none }
  (open, close) = if text.starts_with(`{{`) { (2, `}}`) } else { (1, `}`) }
  end = text.skip(open, name_characters)
  if end > open and text[end..].starts_with(close) { end + close.size } else { none }
}

const name_characters = ascii_set_where(c => c is 'a'..='z' | 'A'..='Z' | '0'..='9' | '_')

pub fn placeholders(text: Str) -> Set<Text> {
  Set.of(split(text).filter(piece => piece.kind == :placeholder).map(piece => Text(piece.text)))
}
