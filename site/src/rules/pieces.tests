fn marked(text: Str) -> Text {
  split(text)
    .map(piece => if piece.kind == :plain { "{piece.text}" } else { "[{piece.text}]" })
    .join("")
}

test "placeholders are names in braces, and other braces are plain text" {
  expect marked(`é {a}{{b_1}} {} {a b} {`) == `é [{a}][{{b_1}}] {} {a b} {`
}

test "spaces are marked at the ends, when doubled, and when they don't break" {
  expect marked(" a b  c\u{a0}? ") == "[ ]a b [ ]c[\u{a0}]?[ ]"
}

test "any text splits without loss" (text: Text) {
  expect split(text).map(piece => Text(piece.text)).join("") == text
}

test "every character that Unicode calls a space, a break or a control is marked" {
  for code in 0..0x10000 {
    c = Char.of(code) else continue
    if c != ' ' and ["Zs", "Zl", "Zp", "Cc"].has(unicode.category(c).label) {
      expect marked("a{c}b") == "a[{c}]b"
    }
  }

  expect marked("a \n b") == "a[ ][\n][ ]b"
}

test "so is one that has no width, unless it shapes its neighbors" {
  for c in "\u{ad}\u{61c}\u{200b}\u{200e}\u{200f}\u{202e}\u{2060}\u{2066}\u{feff}".chars {
    expect marked("a{c}b") == "a[{c}]b"
  }

  for shaped in ["می\u{200c}روم", "👩\u{200d}🚒", "❤\u{fe0f}", "🏴\u{e0067}\u{e007f}", "e\u{301}"] {
    expect marked(shaped) == shaped
  }
}

test "each unseen character has a label of its own, but an ordinary space or a line break has none" {
  expect split(" a\u{a0}\u{202f}\u{200b}\t\n\{b} ").filter_map(piece => piece.label())
    == ["no-break space", "narrow no-break space", "U+200B", "U+0009"]
}
