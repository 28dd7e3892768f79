fn marked(text: Str) -> Text {
  split(text)
    .map(piece => if piece.kind == :plain { "{piece.text}" } else { "[{piece.text}]" })
    .join("")
}

test "placeholders are names in braces, and other braces are plain text" {
  expect marked(`é {a}{{b_1}} {} {a b} {`) == `é [{a}][{{b_1}}] {} {a b} {`
}

test "spaces are marked at the ends, when doubled, and when they don't break" {
  expect marked(" a b  c\u{a0}? ") == "[ ]a b [ ]c[\u{a0}]?[ ]"
}

test "any text splits without loss" (text: Text) {
  expect split(text).map(piece => Text(piece.text)).join("") == text
}

test "every character that Unicode calls a space, a break or a control is marked" {
  for code in 0..0x10000 {
    c = Char.of(code) else continue
    if c != ' ' and ["Zs", "Zl", "Zp", "Cc"].has(unicode.category(c).label) {
      expect marked("a{c}b") == "a[{c}]b"
    }
  }

  expect marked("a \n b") == "a[ ][\n][ ]b"
}

test "so is one that has no width, unless it shapes its neighbors" {
  for c in "\u{ad}\u{61c}\u{200b}\u{200e}\u{200f}\u{202e}\u{2060}\u{2066}\u{feff}".chars {
    expect marked("a{c}b") == "a[{c}]b"
  }

  for shaped in ["می\u{200c}روم", "👩\u{200d}🚒", "❤\u{fe0f}", "🏴\u{e0067}\u{e007f}", "e\u{301}"] {
    expect marked(shaped) == shaped
  }
}

test "each unseen character has a label of its own, but an ordinary space or a line break has none" {
  expect split(" a\u{a0}\u{202f}\u{200b}\t\n\{b} ").filter_map(piece => piece.label())
    == ["no-break space", "narrow no-break space", "U+200B", "U+0009"]
}

table Symbol         | text: Str | is_in_names: Bool {
  open               | `{`       | false
  close              | `}`       | false
  open_twice         | `{{`      | false
  close_twice        | `}}`      | false
  latin              | "é"       | true
  hindi              | "ना"      | true
  digit              | "٣"       | true
  dot_and_underscore | "._"      | true
  comma              | ","       | false
  space              | " "       | false
  no_break_space     | "\u{a0}"  | false
  line_feed          | "\n"      | false
  carriage_return    | "\r"      | false
}

// The rule in README.md, put to one whole text.
fn is_placeholder(text: Str) -> Bool {
  if text.strip_prefix(`{{`)?.strip_suffix(`}}`) is some(inside) {
    return inside.chars.all(c => not "\{}\n\r".chars.has(c))
      and inside.chars.any(c => not " \u{a0}".chars.has(c))
  }

  name = text.strip_prefix(`{`)?.strip_suffix(`}`) else return false
  allowed = Symbol.all.filter(symbol => symbol.is_in_names).map(symbol => symbol.text).join("")
  name != "" and name.chars.all(c => allowed.contains("{c}"))
}

fn colored(text: Str) -> List<Text> {
  split(text).filter(piece => piece.kind == :placeholder).map(piece => Text(piece.text))
}

// Tries every stretch of the text, from the left.
fn slow_placeholders(text: Str) -> List<Text> {
  var found = List<Text>(), done = 0
  for start in 0..text.size {
    for end in start..text.size {
      if start >= done
          and text[start] == '{'
          and text[end] == '}'
          and is_placeholder(text[start..=end]) {
        found.push(text[start..=end])
        done = end + 1
      }
    }
  }

  found
}

test "the placeholders in any four symbols are just the stretches that the rule allows" {
  for n in 0..Symbol.all.size.pow(4) {
    text =
      List.filled_by(4, i => Symbol.all[n / Symbol.all.size.pow(i) % Symbol.all.size].text).join("")
    expect colored(text) == slow_placeholders(text)
  }
}

test "and likewise in a longer text" (symbols: List<Symbol>) {
  text = symbols.map(symbol => symbol.text).join("")
  expect colored(text) == slow_placeholders(text)
}
