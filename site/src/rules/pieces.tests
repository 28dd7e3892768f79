fn marked(text: Str) -> Text {
  split(text)
    .map(piece => if piece.kind == :plain { "{piece.text}" } else { "[{piece.text}]" })
    .join("")
}

test "placeholders are names in braces, and other braces are plain text" {
  expect marked(`é {a}{{b_1}} {} {a b} {`) == `é [{a}][{{b_1}}] {} {a b} {`
}

test "spaces are marked at the ends, when doubled, and when they don't break" {
  expect marked(" a b  c\u{a0}? ") == "[ ]a b [ ]c[\u{a0}]?[ ]"
}

test "any text splits without loss" (text: Text) {
  expect split(text).map(piece => Text(piece.text)).join("") == text
}
